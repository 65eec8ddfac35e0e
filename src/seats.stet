// Who a player is in a ballroom: one of a couple's two dancers.

pub table Team | letter: Str {
  a            | "A"
  b            | "B"
  c            | "C"
}

pub type Tool = broom | mop

pub fn Tool.other(self) -> Tool {
  claim result != self

  match self {
    :broom => :mop
    :mop => :broom
  }
}

pub data Seat { team: Team, tool: Tool }

pub fn Seat.partner(self) -> Seat { Seat { team: @team, tool: @tool.other() } }

pub fn Seat.title(self) -> Text { "{@team.letter}'s {@tool.name}" }

// How the dancer appears in a picture of the floor.
pub fn Seat.symbol(self) -> Text {
  if @tool is :broom { @team.letter } else { @team.letter.lower_ascii() }
}

pub fn all_seats() -> List<Seat> {
  claim every seat: Seat { result.has(seat) }

  var seats = List<Seat>()
  for team in Team.all {
    for tool in Tool.all { seats.push(Seat { team, tool }) }
  }

  seats
}

// What a player asks for when joining. A part that's left out can be anything.
pub data Wish { team: Team? = none, tool: Tool? = none }

pub fn Wish.allows(self, seat: Seat) -> Bool {
  (@team is none or @team == seat.team) and (@tool is none or @tool == seat.tool)
}
