// Proves that a house dancer doesn't cheat, and changes a game only by the step that it chooses.
part of game

// Whether a person with this tool would know the same in both games, from their picture and the
// news. The other dirt may differ, and so may who has chosen which step.
spec fn Game.shows_the_same(self, other: Game, tool: Tool) -> Bool {
  @floor.looks_like(other.floor, tool)
    and @dance.beats_played == other.dance.beats_played
    and @dance.couples.size == other.dance.couples.size
    and every at, couple in @dance.couples {
      twin = other.dance.couples[at]
      couple.team == twin.team
        and couple.pose == twin.pose
        and couple.card == twin.card
        and couple.bumps == twin.bumps
    }
}

pub proof fn house_never_cheats(a: Game, b: Game, seat: Seat, chance: u64) {
  require a.shows_the_same(b, seat.tool), a.dance.has(seat.team)

  claim a.house_step(seat, chance) == b.house_step(seat, chance)

  prove a.outlook(seat) == b.outlook(seat)
}

// `choose_for_house`, in a form that a claim can call. To a proof it's none if the call panics.
pub fn Game.after_house(self, seats: Set<Seat>, chance: u64) -> Game? {
  var game = self
  game.choose_for_house(seats, chance)
  game
}

// `house_steps`, as an optional that a proof sees as none if the call panics. A spec function can't
// suppose that its calls return, as a claim can.
fn Game.steps_of(self, seats: Set<Seat>, chance: u64) -> List<(Seat, Step)>? {
  @house_steps(seats, chance)
}

pub spec fn Game.has_same_house_steps(self, other: Game, seats: Set<Seat>, chance: u64) -> Bool {
  (some(a), some(b)) = (@steps_of(seats, chance), other.steps_of(seats, chance)) else return true
  a == b
}

pub proof fn house_tells_only_steps(a: Game, b: Game, seats: Set<Seat>, chance: u64, tool: Tool) {
  require a.looks_like(b, tool), a.has_same_house_steps(b, seats, chance)

  claim if a.after_house(seats, chance) is some(one)
      and b.after_house(seats, chance) is some(another) {
    one.looks_like(another, tool)
  }
}

// House dancers choose the same steps in two games that differ only in the other tool's dirt.
pub proof fn own_kind_steps_alike(a: Game, b: Game, seats: Set<Seat>, chance: u64, tool: Tool) {
  require a.looks_like(b, tool)
  require every seat in seats { seat.tool == tool }

  claim a.has_same_house_steps(b, seats, chance)

  prove a.dance.awaited_of(seats) == b.dance.awaited_of(seats)
  prove every seat in a.dance.awaited_of(seats) {
    a.house_step(seat, chance) == b.house_step(seat, chance)
  } by {
    house_never_cheats(a, b, seat, chance)
  }
}
