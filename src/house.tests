import ./figures { card_of }
import ./floor { Floor }
import ./picture { sight }
import ./scores { Score }
import ./seats { Tool }
import ./steps { Spot, pose }

fn mid_floor(steps: Str) -> Outlook {
  Outlook {
    marks: List.filled(64, Mark.bare),
    pose: pose((4, 3), (3, 3)),
    others: [],
    card: card_of(steps),
    bumps: [none; 3],
  }
}

fn Outlook.choice(self) -> Step { @choose(random.new(1)) }

fn third_after(steps: Str) -> Step { mid_floor(steps).choice() }

test third_after {
  "e e"               => :e
  "e swap"            => :w
  "e hold"            => :e
  "e cw"              => :s
  "cw cw"             => :cw
  "ccw ccw"           => :ccw
  "e s"               => :e
  "w s"               => :e
  "s e"               => :n
  "n e n  e s"        => :w
  "n e s  w s"        => :w
  "n e n  n e s  e s" => :e
  "w w w  e e"        => :e
  "swap e"            => :hold
  "missed e"          => :hold
  "e missed"          => :hold
}

test "a house dancer holds if the wall is in the way of its figure" {
  by_wall = Outlook { ..mid_floor("n n"), pose: pose((1, 0), (0, 0)) }
  expect by_wall.choice() == :hold
}

test "a house dancer repeats a figure if another couple is in the way of the new one" {
  crowded = Outlook { ..mid_floor("n e n  e s"), others: [pose((2, 3), (2, 4))] }
  expect crowded.choice() == :e
}

test "a third step ignores dirt, bumps and chance" (marks: [Mark; 64], seed: u64) {
  outlook = Outlook { ..mid_floor("e s"), marks: marks[..], bumps: [:e, none, none] }
  expect outlook.choose(random.new(seed)) == :e
}

test "a mop goes for two spills and a half box, which are worth 9" {
  floor = Floor.new([], [Spot { x: 0, y: 3 }, Spot { x: 1, y: 3 }])
  mop = Outlook { ..mid_floor("e"), marks: sight(floor, :mop), pose: pose((2, 2), (1, 2)) }
  expect mop.best_steps() == [:s]
  for step in Step.all {
    worth = mop.best_worth(mop.way_so_far(), step, []) else panic("every step is clear")
    expect if step is :s { worth == 9 } else { worth <= 6 }
  }
}

test "a broom goes for the only dust, unless that step has just bumped" {
  floor = Floor.new([Spot { x: 2, y: 2 }], [])
  broom = Outlook { ..mid_floor(""), marks: sight(floor, :broom), pose: pose((1, 2), (0, 2)) }
  expect broom.best_steps() == [:e]
  expect not Outlook { ..broom, bumps: [:e, none, none] }.best_steps().has(:e)
}

// The slow model dances a way on a real floor that has one kind of dirt, and asks the judges.
fn model_worth(outlook: Outlook, floor: Floor, steps: [Step]) -> Int? {
  var after = floor, at = outlook.pose, card = outlook.card
  for step in steps {
    at = try at.after(step)
    if outlook.others.any(other => other.covers(at.broom) or other.covers(at.mop)) { return none }
    after.work(:a, at)
    card.steps.push(step)
  }

  was = Score { team: :a, tally: floor.tally(:a), figures: outlook.card.figures() }
  now = Score { team: :a, tally: after.tally(:a), figures: card.figures() }
  sweeps = dust_on(floor) - dust_on(after) - (now.tally.muddied - was.tally.muddied)
  now.total() - was.total() + sweeps
}

fn dust_on(floor: Floor) -> Int { sight(floor, :broom).count(mark => mark is :dust) }

fn model_steps(outlook: Outlook, floor: Floor) -> List<Step> {
  var ways = Step.all.filter(step => not outlook.bumps.has(step)).map(step => List.filled(1, step))
  for _ in outlook.card.steps.size % 3..2 {
    ways = ways.flat_map(way => Step.all.map(step => way + [step]))
  }

  worths = ways.map(way => model_worth(outlook, floor, way))
  best = worths.filter_map(worth => worth).max()
  var steps = List<Step>()
  for at, way in ways {
    if worths[at] == best { steps.push_unique(way[0]) }
  }

  steps
}

// Another couple has been round, so there's mud and there are swept squares.
fn trodden_floor(edit rng: random.Rng, tool: Tool) -> (Floor, Pose) {
  dirt = rng.sample(steps.all_spots(), 32)
  var floor = if tool is :broom { Floor.new(dirt, []) } else { Floor.new([], dirt) }
  var at = pose((4, 3), (3, 3))
  for _ in 0..rng.below(20) {
    at = at.after(Step.all[rng.below(8)]) else at
    floor.work(:b, at)
  }

  (floor, at)
}

test "the best first and second steps agree with a slow model" (
  seed: u64,
  others: [Pose; 2],
  bumps: Bumps,
  lead: Step?,
) {
  var rng = random.new(seed)
  tool = each(Tool.all)
  (floor, at) = trodden_floor(edit rng, tool)
  var card = card_of(rng.sample(Figure.all, rng.below(9)).map(figure => figure.example).join(" "))
  if each("lead", "follow") == "follow" { card.steps.push(lead) }
  outlook = Outlook {
    marks: sight(floor, tool),
    pose: at,
    others: others.filter(other => not other.overlaps(at)),
    card,
    bumps,
  }

  expect outlook.best_steps() == model_steps(outlook, floor)
}
