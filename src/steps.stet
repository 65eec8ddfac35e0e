// The ballroom's squares, and what each step does to one couple.
import ./seats { Tool }

pub const side = 8

pub type Coordinate = Int where 0 <= it < side

// A square of the floor. x grows to the east, and y to the south.
pub data Spot { x: Coordinate, y: Coordinate }

// Every square, row by row.
pub fn all_spots() -> List<Spot> {
  claim result.size == 64
  claim every spot: Spot { result[8 * spot.y + spot.x] == spot }

  List.filled_by(side * side, index => Spot { x: index % side, y: index / side })
}

fn Spot.shifted(self, dx: Int, dy: Int) -> Spot? {
  Spot { x: try Coordinate.of(@x + dx), y: try Coordinate.of(@y + dy) }
}

// In a glide, both partners move by (dx, dy).
pub table Step | dx: Int | dy: Int {
  n            | 0       | -1
  e            | 1       | 0
  s            | 0       | 1
  w            | -1      | 0
  cw           | 0       | 0
  ccw          | 0       | 0
  swap         | 0       | 0
  hold         | 0       | 0
}

// Where a couple stands.
pub type Pose { pub readonly broom: Spot, pub readonly mop: Spot }
  // Partners are always on squares that share a side.
  claim (@broom.x - @mop.x).abs() + (@broom.y - @mop.y).abs() == 1

pub fn Pose.of(broom: Spot, mop: Spot) -> Pose? {
  if (broom.x - mop.x).abs() + (broom.y - mop.y).abs() == 1 { Pose { broom, mop } } else { none }
}

pub fn Pose.spot_of(self, tool: Tool) -> Spot {
  match tool {
    :broom => @broom
    :mop => @mop
  }
}

pub fn Pose.covers(self, spot: Spot) -> Bool { @broom == spot or @mop == spot }

pub fn Pose.overlaps(self, other: Pose) -> Bool {
  // The claims about collisions rest on this function, so it has one of its own.
  claim result
    == Tool.all.any(mine => Tool.all.any(theirs => @spot_of(mine) == other.spot_of(theirs)))

  @covers(other.broom) or @covers(other.mop)
}

spec fn is_within_reach(from: Spot, to: Spot) -> Bool {
  (from.x - to.x).abs() <= 1 and (from.y - to.y).abs() <= 1
}

spec fn is_by_wall(spot: Spot) -> Bool { spot.x is 0 | 7 or spot.y is 0 | 7 }

// The compass bearing from the mop to the broom.
spec fn Pose.bearing(self) -> Int {
  match (@broom.x - @mop.x, @broom.y - @mop.y) {
    (0, -1) => 0
    (1, 0) => 90
    (0, 1) => 180
    else => 270
  }
}

spec fn Pose.glides_to(self, next: Pose, east: Int, south: Int) -> Bool {
  next.mop.x == @mop.x + east and next.mop.y == @mop.y + south and next.bearing() == @bearing()
}

// Where the step would take the couple on an empty floor, or none if a wall is in the way.
pub fn Pose.after(self, step: Step) -> Pose? {
  // Nobody leaps over a square.
  claim if result is some(next) {
    is_within_reach(@broom, next.broom) and is_within_reach(@mop, next.mop)
  }

  claim if result is none { is_by_wall(@broom) or is_by_wall(@mop) }
  claim (result == self) == (step is :hold)

  // Each step does what the rules say. Going clockwise takes the broom from north to east.
  claim every next: Pose {
    (result == next) == match step {
      :n => @glides_to(next, 0, -1)
      :e => @glides_to(next, 1, 0)
      :s => @glides_to(next, 0, 1)
      :w => @glides_to(next, -1, 0)
      :cw => next.mop == @mop and next.bearing() == (@bearing() + 90) % 360
      :ccw => next.mop == @mop and next.bearing() == (@bearing() + 270) % 360
      :swap => next.broom == @mop and next.mop == @broom
      :hold => next == self
    }
  }

  arm_x = @broom.x - @mop.x
  arm_y = @broom.y - @mop.y
  match step {
    :n | :e | :s | :w => Pose {
      broom: try @broom.shifted(step.dx, step.dy),
      mop: try @mop.shifted(step.dx, step.dy),
    }
    :cw => Pose { broom: try @mop.shifted(-arm_y, arm_x), mop: @mop }
    :ccw => Pose { broom: try @mop.shifted(arm_y, -arm_x), mop: @mop }
    :swap => Pose { broom: @mop, mop: @broom }
    :hold => self
  }
}

// Makes a pose from coordinates that are written out in the source.
pub fn pose(broom: (Coordinate, Coordinate), mop: (Coordinate, Coordinate)) -> Pose {
  Pose.of(Spot { x: broom.0, y: broom.1 }, Spot { x: mop.0, y: mop.1 })
    else panic("partners have to be neighbors")
}

test "each step moves a couple that faces east" {
  start = pose((4, 3), (3, 3))
  expect start.after(:n) == pose((4, 2), (3, 2))
  expect start.after(:e) == pose((5, 3), (4, 3))
  expect start.after(:s) == pose((4, 4), (3, 4))
  expect start.after(:w) == pose((3, 3), (2, 3))
  expect start.after(:cw) == pose((3, 4), (3, 3))
  expect start.after(:ccw) == pose((3, 2), (3, 3))
  expect start.after(:swap) == pose((3, 3), (4, 3))
}

test "a turn goes the same way round from the north" {
  expect pose((3, 2), (3, 3)).after(:cw) == pose((4, 3), (3, 3))
  expect pose((3, 2), (3, 3)).after(:ccw) == pose((2, 3), (3, 3))
}

expect pose((1, 0), (0, 0)).after(each(Step.n, Step.w, Step.ccw)) is none
expect pose((7, 7), (6, 7)).after(each(Step.e, Step.s, Step.cw)) is none
