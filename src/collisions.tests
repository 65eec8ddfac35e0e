import ./steps { pose }

test "couples that reach for one square both stay, and a third dances on" {
  attempts = [
    Attempt { from: pose((2, 3), (1, 3)), step: :e },
    Attempt { from: pose((4, 3), (5, 3)), step: :w },
    Attempt { from: pose((3, 5), (3, 6)), step: :n },
  ]
  expect resolve_all(attempts) == [:bumped, :bumped, :danced(pose((3, 4), (3, 5)))]
}

test "couples can't pass through each other" {
  attempts = [
    Attempt { from: pose((2, 3), (2, 4)), step: :e },
    Attempt { from: pose((3, 3), (3, 4)), step: :w },
  ]
  expect resolve_all(attempts) == [:bumped, :bumped]
}

test "a square that's being left isn't free until the next beat" {
  attempts = [
    Attempt { from: pose((2, 3), (1, 3)), step: :e },
    Attempt { from: pose((4, 3), (3, 3)), step: :e },
  ]
  expect resolve_all(attempts) == [:bumped, :danced(pose((5, 3), (4, 3)))]
}

test "a couple that holds isn't bumped by one that walks into it" {
  attempts = [
    Attempt { from: pose((1, 0), (0, 0)), step: :hold },
    Attempt { from: pose((1, 1), (1, 2)), step: :n },
    Attempt { from: pose((7, 7), (7, 6)), step: :s },
  ]
  expect resolve_all(attempts) == [:danced(pose((1, 0), (0, 0))), :bumped, :hit_wall]
}

test "the order of the couples makes no difference" (a: Attempt, b: Attempt, c: Attempt) {
  expect resolve_all([a, b, c]) == resolve_all([c, b, a]).reversed()
}
