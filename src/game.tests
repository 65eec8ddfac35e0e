import ./seats { all_seats }
import ./steps { Spot }

// Both partners of A and of B call their couple's step, whoever's turn it is.
fn Game.dance_beat(edit self, a: Step, b: Step) -> Text {
  for tool in Tool.all {
    _ = @choose(Seat { team: :a, tool }, a)
    _ = @choose(Seat { team: :b, tool }, b)
  }

  @play_beat()
}

test "a whole dance is narrated and scored" {
  dusty = [Spot { x: 2, y: 2 }, Spot { x: 4, y: 2 }, Spot { x: 7, y: 4 }]
  wet = [Spot { x: 3, y: 2 }, Spot { x: 7, y: 4 }]
  var game = Game { dance: Dance.new([:a, :b], :broom), floor: Floor.new(dusty, wet) }
  expect game.dance_beat(:e, :e) == "A glides east.\nB tries e, but the wall is in the way.\n"
  expect game.dance_beat(:e, :n) == "A glides east.\nB glides north.\n"
  expect game.screen(Seat { team: :b, tool: :mop }).contains("> After (missed) n, choose in secret")
  expect game.dance_beat(:e, :n) == "A glides east. That's a promenade!\nB glides north.\n"

  for step in [Step.n, Step.w] { _ = game.dance_beat(:hold, step) }
  expect game.dance_beat(:hold, :w) == "A holds still.\nB tries w, but bumps into another couple.\n"

  for _ in 0..29 {
    expect game.play_beat() == "A misses the beat.\nB misses the beat.\n"
  }

  expect game.play_beat().lines()[2..] == [
    "The music ends.",
    "A scores 9: 2 cleaned, 0 muddied, 1 figure and 0 repeats.",
    "B scores -2: 0 cleaned, 1 muddied, 0 figures and 0 repeats.",
    "A wins!",
  ]
}

test "a third step is secret until the beat is played" {
  chooser = Seat { team: :a, tool: each(Tool.all) }
  var game = Game.new(Team.all, chooser.tool, Seeds { dust: 1, spills: 2 })
  for _ in 0..2 { _ = game.play_beat() }

  others = all_seats().filter(seat => seat != chooser)
  before = others.map(seat => game.screen(seat))
  expect game.choose(chooser, :cw)
  expect others.map(seat => game.screen(seat)) == before

  expect game.choose(chooser.partner(), :e)
  expect game.play_beat().starts_with("A stumbles: the leader chose cw, the follower e.\n")
}

test "the news names each step for what it is" {
  var game = Game.new([:a, :b], :broom, Seeds { dust: 1, spills: 2 })
  for (step, words) in [
    (Step.e, "glides east"),
    (Step.n, "glides north"),
    (Step.s, "glides south"),
    (Step.w, "glides west"),
    (Step.cw, "turns clockwise"),
    (Step.ccw, "turns counterclockwise"),
    (Step.swap, "swaps places"),
  ] {
    expect game.dance_beat(step, :hold) == "A {words}.\nB holds still.\n"
  }
}
