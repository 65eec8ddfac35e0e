// Moves all the couples at once. A couple is stopped by a wall, by a square that another couple
// began the beat on, or by a square that another couple reaches for too. No outcome depends on
// another, so the order of the couples makes no difference.
import ./steps { Pose, Step }

pub data Attempt { from: Pose, step: Step }

pub type Outcome = danced(Pose) | hit_wall | bumped

pub fn Outcome.landing(self, from: Pose) -> Pose {
  if self is :danced(to) { to } else { from }
}

fn Attempt.needs(self, squares: Pose) -> Bool {
  @from.overlaps(squares) or (@from.after(@step) is some(target) and target.overlaps(squares))
}

// What becomes of the attempt at position `own`.
fn resolve(attempts: [Attempt], own: Size) -> Outcome {
  require own < attempts.size

  spec mine = attempts[own]
  claim (result is :hit_wall) == (mine.from.after(mine.step) is none)
  claim if result is :danced(to) { mine.from.after(mine.step) == to }
  claim (result is :bumped)
    == (mine.step is not :hold
      and mine.from.after(mine.step) is some(to)
      and any other in 0..attempts.size { other != own and attempts[other].needs(to) })

  attempt = attempts[own]
  target = attempt.from.after(attempt.step) else return :hit_wall
  if attempt.step is :hold { return :danced(target) }

  for index, other in attempts {
    if index != own and other.needs(target) { return :bumped }
  }

  :danced(target)
}

pub fn resolve_all(attempts: [Attempt]) -> List<Outcome> {
  claim result.size == attempts.size
  claim every at, outcome in result { outcome == resolve(attempts, at) }
  claim every at, attempt in attempts {
    if result[at] is :danced(to) { attempt.from.after(attempt.step) == to }
  }

  // Two couples that begin a beat apart finish it apart.
  claim every i, one in attempts {
    every j, other in attempts {
      if i != j and not one.from.overlaps(other.from) {
        not result[i].landing(one.from).overlaps(result[j].landing(other.from))
      }
    }
  }

  List.filled_by(attempts.size, own => resolve(attempts, own))
}
