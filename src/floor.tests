import ./steps { pose }

fn Floor.marks(self, tool: Tool) -> List<Mark> {
  List.filled_by(64, index => @seen_by(tool, Spot { x: index % 8, y: index / 8 }))
}

test "a deal has 20 dusty squares and 14 spills, and none under a couple" (
  dust_seed: u64,
  spill_seed: u64,
  start: Pose,
) {
  floor = deal(dust_seed, spill_seed, [start])
  expect floor.marks(:broom).count(mark => mark is :dust) == 20
  expect floor.marks(:mop).count(mark => mark is :spill) == 14
  for tool in Tool.all {
    expect floor.seen_by(tool, start.broom) == :bare and floor.seen_by(tool, start.mop) == :bare
  }
}

test "neither kind of dirt depends on the other" (own: u64, one: u64, another: u64) {
  expect deal(own, one, []).marks(:broom) == deal(own, another, []).marks(:broom)
  expect deal(one, own, []).marks(:mop) == deal(another, own, []).marks(:mop)
}

test "the couple that mops a square gets the credit or the blame" {
  var floor = Floor.new(
    [Spot { x: 1, y: 0 }, Spot { x: 2, y: 0 }],
    [Spot { x: 0, y: 0 }, Spot { x: 2, y: 0 }],
  )
  floor.work(:a, pose((1, 0), (0, 0)))
  expect floor.tally(:a) == Tally { cleaned: 1, muddied: 0 }

  floor.work(:b, pose((1, 1), (1, 0)))
  floor.work(:b, pose((2, 1), (2, 0)))
  floor.work(:a, pose((2, 0), (1, 0)))
  floor.work(:a, pose((3, 0), (2, 0)))
  expect floor.tally(:a) == Tally { cleaned: 1, muddied: 0 }
  expect floor.tally(:b) == Tally { cleaned: 1, muddied: 1 }
}
