// The dirt on one square, and what each dancer sees of it.
import ./seats { Seat, Team, Tool }

type Dust = absent | lying | swept | muddied

// `mopped_by` is the couple whose mop first met dirt here. That stroke settles the square for good.
pub type Square { dust: Dust, has_spill: Bool, mopped_by: Team? = none }

pub fn Square.new(has_dust: Bool, has_spill: Bool) -> Square {
  Square { dust: if has_dust { :lying } else { :absent }, has_spill }
}

pub fn Square.is_clean(self) -> Bool { @dust is :absent and not @has_spill }

pub fn Square.is_cleaned_by(self, team: Team) -> Bool { @mopped_by == team and @is_clean() }

pub fn Square.is_muddied_by(self, team: Team) -> Bool { @mopped_by == team and @dust is :muddied }

pub fn Square.swept(self) -> Square {
  if @dust is :lying { Square { ..self, dust: :swept } } else { self }
}

pub fn Square.mopped(self, team: Team) -> Square {
  if @is_clean() { return self }

  dust: Dust = match @dust {
    :absent | :swept => :absent
    :lying | :muddied => :muddied
  }

  Square { dust, has_spill: false, mopped_by: @mopped_by else team }
}

pub table Mark | symbol: Str {
  bare         | "."
  dust         | "*"
  swept        | "-"
  mud          | "#"
  spill        | "~"
}

// Mud and swept squares show where dust was, so they count as the broom's kind of dirt.
pub fn Square.seen_by(self, tool: Tool) -> Mark {
  claim if tool is :broom { result is not :spill } else { result is :bare | :spill }

  match tool {
    :mop => if @has_spill { :spill } else { :bare }
    :broom => match @dust {
      :absent => :bare
      :lying => :dust
      :swept => :swept
      :muddied => :mud
    }
  }
}

// Each stroke is a visit to the square by that seat's tool.
spec fn is_swept_then_mopped(strokes: [Seat]) -> Bool {
  strokes.size > 0 and strokes[0].tool is :broom and strokes.any(stroke => stroke.tool is :mop)
}

// The whole life of a square. This is here for its claims, which cover any order of visits.
pub fn after_strokes(has_dust: Bool, has_spill: Bool, strokes: [Seat]) -> Square {
  claim if has_dust { result.is_clean() == is_swept_then_mopped(strokes) }
  claim if not has_dust {
    result.is_clean() == (not has_spill or strokes.any(stroke => stroke.tool is :mop))
  }

  claim every team: Team {
    result.is_muddied_by(team)
      == (has_dust and strokes.size > 0 and strokes[0] == Seat { team, tool: :mop })
  }

  // A square that had dirt and is clean counts for the first couple that mopped it, and no other.
  claim every team: Team {
    result.is_cleaned_by(team)
      == ((has_dust or has_spill) and result.is_clean() and first_mop(strokes) == team)
  }

  var square = Square.new(has_dust, has_spill)
  for at, stroke in strokes {
    invariant square.has_spill == (has_spill and first_mop(strokes[..at]) is none)
    invariant square.mopped_by
      == if has_dust or has_spill { first_mop(strokes[..at]) } else { none }
    invariant square.dust
      == if not has_dust {
        :absent
      } else if at == 0 {
        :lying
      } else if strokes[0].tool is :mop {
        :muddied
      } else if first_mop(strokes[..at]) is none {
        :swept
      } else {
        :absent
      }

    square = if stroke.tool is :broom { square.swept() } else { square.mopped(stroke.team) }
  }

  square
}

spec fn first_mop(strokes: [Seat]) -> Team? {
  claim (result is not none) == strokes.any(stroke => stroke.tool is :mop)
  claim if strokes.size > 0 and strokes[0].tool is :mop { result == strokes[0].team }

  last = strokes.last() else return none
  first_mop(strokes[..strokes.size - 1]) else if last.tool is :mop { last.team } else { none }
}

test "a broom watches dust turn to clean floor or to mud" {
  dusty = Square.new(true, each(false, true))
  expect dusty.seen_by(:broom) == :dust
  expect dusty.swept().seen_by(:broom) == :swept
  expect dusty.swept().mopped(:a).seen_by(:broom) == :bare
  expect dusty.mopped(:a).swept().mopped(:a).seen_by(:broom) == :mud
}

test "a mop watches a spill vanish, whatever was under it" {
  wet = Square.new(each(false, true), true)
  expect wet.swept().seen_by(:mop) == :spill
  expect wet.mopped(:a).seen_by(:mop) == :bare
}
