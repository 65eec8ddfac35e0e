import ./steps { pose }

// Any word that isn't a step stands for a missed beat.
fn card_of(steps: Str) -> Card {
  Card { steps: steps.words().map(word => Step.from_name(word)) }
}

fn mid_floor(steps: Str) -> Outlook {
  Outlook { pose: pose((4, 3), (3, 3)), others: [], card: card_of(steps) }
}

fn third_after(steps: Str) -> Step { mid_floor(steps).choose() }

test third_after {
  "e e"               => :e
  "e swap"            => :w
  "e hold"            => :e
  "e cw"              => :s
  "cw cw"             => :cw
  "ccw ccw"           => :ccw
  "e s"               => :e
  "w s"               => :e
  "s e"               => :n
  "n e n  e s"        => :w
  "n e s  w s"        => :w
  "n e n  n e s  e s" => :e
  "w w w  e e"        => :e
  "swap e"            => :hold
  "missed e"          => :hold
  "e missed"          => :hold
}

test "a house dancer holds if the wall is in the way of its figure" {
  by_wall = Outlook { ..mid_floor("n n"), pose: pose((1, 0), (0, 0)) }
  expect by_wall.choose() == :hold
}

test "a house dancer repeats a figure if another couple is in the way of the new one" {
  crowded = Outlook { ..mid_floor("n e n  e s"), others: [pose((2, 3), (2, 4))] }
  expect crowded.choose() == :e
}
