import ./seats { Team }
import ./steps { pose }

test "partners see the same dancers, and different dirt" {
  dance = Dance.new(Team.all, :broom)
  var floor = Floor.new(
    [Spot { x: 0, y: 7 }, Spot { x: 1, y: 7 }, Spot { x: 3, y: 2 }, Spot { x: 7, y: 0 }],
    [Spot { x: 3, y: 2 }, Spot { x: 2, y: 4 }, Spot { x: 1, y: 2 }],
  )
  floor.work(:a, pose((1, 7), (0, 7)))

  expect draw(dance, floor, :broom) == """
    +------------------------+
    | .  .  .  .  . c.  .  * |
    | .  .  .  .  . C.  .  . |
    |a. A.  .  *  .  .  .  . |
    | .  .  .  .  .  .  .  . |
    | .  .  .  .  .  .  .  . |
    | .  .  .  .  .  . B. b. |
    | .  .  .  .  .  .  .  . |
    | #  -  .  .  .  .  .  . |
    +------------------------+

    """
  expect draw(dance, floor, :mop) == """
    +------------------------+
    | .  .  .  .  . c.  .  . |
    | .  .  .  .  . C.  .  . |
    |a. A~  .  ~  .  .  .  . |
    | .  .  .  .  .  .  .  . |
    | .  .  ~  .  .  .  .  . |
    | .  .  .  .  .  . B. b. |
    | .  .  .  .  .  .  .  . |
    | .  .  .  .  .  .  .  . |
    +------------------------+

    """
}
