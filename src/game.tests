import ./seats { all_seats }
import ./steps { Spot }

// Both partners of A and of B call their couple's step, whoever's turn it is.
fn Game.dance_beat(edit self, a: Step, b: Step) -> Text {
  for tool in Tool.all {
    _ = @choose(Seat { team: :a, tool }, a)
    _ = @choose(Seat { team: :b, tool }, b)
  }

  @play_beat()
}

test "a whole dance is narrated and scored" {
  dusty = [Spot { x: 2, y: 2 }, Spot { x: 4, y: 2 }, Spot { x: 7, y: 4 }]
  wet = [Spot { x: 3, y: 2 }, Spot { x: 7, y: 4 }]
  var game = Game { dance: Dance.new([:a, :b], :broom), floor: Floor.new(dusty, wet) }
  expect game.dance_beat(:e, :e) == "A glides east.\nB tries e, but the wall is in the way.\n"
  expect game.dance_beat(:e, :n) == "A glides east.\nB glides north.\n"
  expect game.screen(Seat { team: :b, tool: :mop }).contains("> After (missed) n, choose in secret")
  expect game.dance_beat(:e, :n) == "A glides east. That's a promenade!\nB glides north.\n"

  for step in [Step.n, Step.w] { _ = game.dance_beat(:hold, step) }
  expect game.dance_beat(:hold, :w) == "A holds still.\nB tries w, but bumps into another couple.\n"

  for _ in 0..29 {
    expect game.play_beat() == "A misses the beat.\nB misses the beat.\n"
  }

  expect game.play_beat().lines()[2..] == [
    "The music ends.",
    "A scores 9: 2 cleaned, 0 muddied, 1 figure and 0 repeats.",
    "B scores -2: 0 cleaned, 1 muddied, 0 figures and 0 repeats.",
    "A wins!",
  ]
}

test "a third step is secret until the beat is played" {
  chooser = Seat { team: :a, tool: each(Tool.all) }
  var game = Game.new(Team.all, chooser.tool, Seeds { dust: 1, spills: 2 })
  for _ in 0..2 { _ = game.play_beat() }

  others = all_seats().filter(seat => seat != chooser)
  before = others.map(seat => game.screen(seat))
  expect game.choose(chooser, :cw)
  expect others.map(seat => game.screen(seat)) == before

  expect game.choose(chooser.partner(), :e)
  expect game.play_beat().starts_with("A stumbles: the leader chose cw, the follower e.\n")
}

test "the news names each step for what it is" {
  var game = Game.new([:a, :b], :broom, Seeds { dust: 1, spills: 2 })
  for (step, words) in [
    (Step.e, "glides east"),
    (Step.n, "glides north"),
    (Step.s, "glides south"),
    (Step.w, "glides west"),
    (Step.cw, "turns clockwise"),
    (Step.ccw, "turns counterclockwise"),
    (Step.swap, "swaps places"),
  ] {
    expect game.dance_beat(step, :hold) == "A {words}.\nB holds still.\n"
  }
}

const a_broom = Seat { team: :a, tool: :broom }
const a_mop = Seat { team: :a, tool: :mop }

fn game_on(dusty: [Spot], wet: [Spot]) -> Game {
  Game { dance: Dance.new([:a, :b], :broom), floor: Floor.new(dusty, wet) }
}

// A person calls `step` if it's their turn, and has a house partner. Returns the news of A.
fn Game.partnered(edit self, person: Seat, step: Step, chance: u64) -> Text {
  _ = @choose(person, step)
  @choose_for_house(Set.of([person.partner()]), chance)
  @play_beat().cut('\n').0
}

test "a house mop goes for the spills, even through dust, and ends with the earlier figure" (
  chance: u64,
) {
  wet = [Spot { x: 0, y: 3 }, Spot { x: 1, y: 3 }]
  is_dusty = each(false, true)
  var game = game_on(if is_dusty { wet[1..] } else { [] }, wet)
  expect game.partnered(a_broom, :e, chance) == "A glides east."
  expect game.partnered(a_broom, :hold, chance) == "A glides south."
  expect (game.floor.seen_by(:broom, wet[1]) is :mud) == is_dusty

  (third, heard) = each(
    (Step.e, "A glides east. That's a chasse!"),
    (Step.w, "A stumbles: the leader chose w, the follower e."),
  )
  expect game.partnered(a_broom, third, chance) == heard
}

test "a house broom opens toward the only dust, whatever the spills" (
  wet: List<Spot>,
  chance: u64,
) {
  var game = game_on([Spot { x: 2, y: 2 }], wet)
  expect game.partnered(a_mop, :hold, chance) == "A glides east."
}

test "with no dust, a house broom opens with n, e or s, each about as often" {
  game = game_on([], [])
  openings = List.filled_by(300, chance => game.house_step(a_broom, u64(chance)))
  expect openings.all(step => step is :n | :e | :s)
  for step in [Step.n, :e, :s] { expect 70 <= openings.count(each => each == step) <= 130 }
}

test "a house dancer doesn't repeat a step that bumped, even before it stood in" {
  wet = [Spot { x: 3, y: 2 }, Spot { x: 4, y: 2 }]
  var game = game_on([], wet)
  for (a, b) in [(Step.e, Step.n), (:e, :n), (:hold, :w), (:hold, :w), (:hold, :hold)] {
    _ = game.dance_beat(a, b)
  }

  has_bumped = each(false, true)
  news = if has_bumped { game.dance_beat(:e, :n) } else { game.dance_beat(:hold, :hold) }
  expect news.contains("A tries e, but bumps") == has_bumped
  _ = game.dance_beat(:hold, :hold)

  // Both `e e` and `swap e` would mop the two spills.
  follows = Set.of(List.filled_by(40, chance => game.house_step(a_mop, u64(chance))))
  expect follows == if has_bumped { Set.of([Step.swap]) } else { Set.of([Step.e, :swap]) }
}
