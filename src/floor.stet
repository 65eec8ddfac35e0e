// All the ballroom's dirt. The squares are private, so the only ways to learn of them are
// `seen_by`, which shows one tool's kind, and `tally`, which is for the end of the dance.
import random
import ./history { History }
import ./seats { Seat, Team, Tool }
import ./square { Mark, Square }
import ./steps { Pose, Spot, all_spots, side }

const dusty_squares = 20
const spills = 14

pub type Floor { squares: [Square; 64] }

pub fn index_of(spot: Spot) -> Int { spot.y * side + spot.x }

pub spec fn Floor.history_at(self, spot: Spot) -> History { @squares[index_of(spot)].history }

pub fn Floor.new(dusty: [Spot], wet: [Spot]) -> Floor {
  claim every spot: Spot {
    result.history_at(spot) == History { had_dust: dusty.has(spot), had_spill: wet.has(spot) }
  }

  var squares = [Square.new(false, false); 64]
  for y in 0..side {
    for x in 0..side {
      spot = Spot { x, y }
      squares[index_of(spot)] = Square.new(dusty.has(spot), wet.has(spot))
    }
  }

  Floor { squares }
}

// Each kind of dirt has a seed of its own, so where one lies says nothing about the other. The
// couples start on clean squares.
pub fn deal(dust_seed: u64, spill_seed: u64, starts: [Pose]) -> Floor {
  Floor.new(scatter(dust_seed, dusty_squares, starts), scatter(spill_seed, spills, starts))
}

fn scatter(seed: u64, count: Size, starts: [Pose]) -> List<Spot> {
  var rng = random.new(seed)
  rng.sample(all_spots().filter(spot => not starts.any(pose => pose.covers(spot))), count)
}

pub fn Floor.seen_by(self, tool: Tool, spot: Spot) -> Mark {
  @squares[index_of(spot)].seen_by(tool)
}

pub spec fn Floor.looks_like(self, other: Floor, tool: Tool) -> Bool {
  every spot: Spot { @seen_by(tool, spot) == other.seen_by(tool, spot) }
}

// A couple sweeps and mops the squares that it finishes a beat on.
pub fn Floor.work(edit self, team: Team, pose: Pose) {
  claim every spot: Spot {
    @history_at(spot)
      == if spot == pose.broom {
        (old self).history_at(spot).after(Seat { team, tool: :broom })
      } else if spot == pose.mop {
        (old self).history_at(spot).after(Seat { team, tool: :mop })
      } else {
        (old self).history_at(spot)
      }
  }

  @squares[index_of(pose.broom)] = @squares[index_of(pose.broom)].swept(team)
  @squares[index_of(pose.mop)] = @squares[index_of(pose.mop)].mopped(team)
}

pub data Tally { cleaned: Int, muddied: Int }

pub fn Floor.tally(self, team: Team) -> Tally {
  claim result.cleaned == all_spots().count(spot => @history_at(spot).is_cleaned_by(team))
  claim result.muddied == all_spots().count(spot => @history_at(spot).is_muddied_by(team))

  Tally {
    cleaned: @squares.count(each => each.is_cleaned_by(team)),
    muddied: @squares.count(each => each.is_muddied_by(team)),
  }
}
