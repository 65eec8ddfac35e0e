// One dance: where the couples stand, whose turn it is and what they've chosen. It knows nothing of
// the dirt, so whatever it reveals is safe to tell everyone.
import ./bar { Beat, Call, Role, call_for, has_a_say }
import ./collisions { Attempt, Outcome, resolve_all }
import ./figures { Card }
import ./seats { Seat, Team, Tool }
import ./steps { Pose, Step, pose }

pub const bars = 12

pub type BeatCount = Int where 0 <= it <= 3 * bars

// For each of the last three beats, oldest first, the step on which a couple bumped into another.
pub type Bumps = [Step?; 3]

// The choices are private, because they're secret until the beat is played.
pub type Couple {
  pub readonly team: Team,
  pub readonly pose: Pose,
  pub readonly card: Card = Card {},
  pub readonly bumps: Bumps = [none; 3],
  leader_choice: Step? = none,
  follower_choice: Step? = none,
}

fn Couple.choice_of(self, role: Role) -> Step? {
  if role is :leader { @leader_choice } else { @follower_choice }
}

fn Couple.call(self, beat: Beat) -> Call {
  // A step is called just when everyone who has a say has chosen it.
  claim every step: Step {
    (result == :step(step))
      == ((beat is :second or @leader_choice == step)
        and (beat is :first or @follower_choice == step))
  }

  call_for(beat, @leader_choice, @follower_choice)
}

// Where the couple's call would take it on an empty floor.
spec fn Couple.target(self, beat: Beat) -> Pose? { @pose.after(@call(beat).step_to_try()) }

spec fn Couple.is_in_the_way(self, beat: Beat, squares: Pose) -> Bool {
  @pose.overlaps(squares) or (@target(beat) is some(to) and to.overlaps(squares))
}

pub type Dance {
  pub readonly leader: Tool,
  pub readonly couples: List<Couple>,
  pub readonly beats_played: BeatCount = 0,
}
  // No couple is in the dance twice, and each has a line on its card for every beat.
  claim every j in 0..@couples.size {
    every i in 0..j { @couples[i].team != @couples[j].team }
  }
  claim every couple in @couples { couple.card.steps.size == @beats_played }
  // No two couples ever share a square.
  claim every i in 0..@couples.size {
    every j in 0..@couples.size {
      if i != j { not @couples[i].pose.overlaps(@couples[j].pose) }
    }
  }

// The couples start in a pinwheel, each with its broom facing away from the wall.
pub fn start_of(team: Team) -> Pose {
  match team {
    :a => pose((1, 2), (0, 2))
    :b => pose((6, 5), (7, 5))
    :c => pose((5, 1), (5, 0))
  }
}

pub fn Dance.new(teams: [Team], leader: Tool) -> Dance {
  claim result.leader == leader and result.beats_played == 0
  claim every team: Team {
    result.couples.any(couple => couple.team == team) == teams.has(team)
  }

  claim every couple in result.couples {
    couple.leader_choice is none and couple.follower_choice is none
  }

  var couples = List<Couple>()
  if teams.has(:a) { couples.push(Couple { team: :a, pose: start_of(:a) }) }
  if teams.has(:b) { couples.push(Couple { team: :b, pose: start_of(:b) }) }
  if teams.has(:c) { couples.push(Couple { team: :c, pose: start_of(:c) }) }
  Dance { leader, couples }
}

pub fn Dance.bar_number(self) -> Int { @beats_played / 3 + 1 }

pub fn Dance.beat(self) -> Beat {
  claim result == [Beat.first, :second, :third][@beats_played % 3]

  match @beats_played % 3 {
    0 => :first
    1 => :second
    else => :third
  }
}

pub fn Dance.is_over(self) -> Bool { @beats_played == 3 * bars }

pub fn Dance.role_of(self, tool: Tool) -> Role {
  if tool == @leader { :leader } else { :follower }
}

pub fn Dance.has(self, team: Team) -> Bool { @couples.any(couple => couple.team == team) }

fn Dance.position_of(self, team: Team) -> Size {
  @couples.find_where(couple => couple.team == team) else panic("the couple isn't in this dance")
}

pub fn Dance.couple(self, team: Team) -> read Couple { @couples[@position_of(team)] }

fn Couple.awaits(self, role: Role, beat: Beat) -> Bool {
  has_a_say(role, beat) and @choice_of(role) is none
}

// The leader sits out the second beat, and the follower the first. Nobody chooses twice.
pub spec fn Dance.is_turn_of(self, seat: Seat) -> Bool {
  any couple in @couples {
    couple.team == seat.team
      and if seat.tool == @leader {
        @beat() is not :second and couple.leader_choice is none
      } else {
        @beat() is not :first and couple.follower_choice is none
      }
  }
}

// Whether this dancer has yet to choose a step for this beat.
pub fn Dance.awaits(self, seat: Seat) -> Bool {
  claim result == @is_turn_of(seat)

  @couple(seat.team).awaits(@role_of(seat.tool), @beat())
}

pub fn Dance.awaited_of(self, seats: Set<Seat>) -> List<Seat> {
  claim every seat: Seat { result.has(seat) == (seats.has(seat) and @is_turn_of(seat)) }

  seats.keys().filter(seat => @has(seat.team) and @awaits(seat))
}

// Returns false if it isn't this dancer's turn, or they've chosen already.
pub fn Dance.choose(edit self, seat: Seat, step: Step) -> Bool {
  claim result == (old self).is_turn_of(seat)
  claim @leader == old @leader and @beats_played == old @beats_played

  // Only this dancer's choice changes, and no other module can read that.
  claim @couples.size == old @couples.size
  claim every at, before in old @couples {
    @couples[at]
      == if not result or before.team != seat.team {
        before
      } else if seat.tool == @leader {
        Couple { ..before, leader_choice: step }
      } else {
        Couple { ..before, follower_choice: step }
      }
  }

  if not @awaits(seat) { return false }

  at = @position_of(seat.team)
  match @role_of(seat.tool) {
    :leader => @couples[at].leader_choice = step
    :follower => @couples[at].follower_choice = step
  }

  true
}

pub spec fn Dance.has_same_choice(self, other: Dance, seat: Seat) -> Bool {
  role = @role_of(seat.tool)
  @couples.size == other.couples.size and every at, couple in other.couples {
    @couples[at].team == couple.team
      and (couple.team != seat.team or @couples[at].choice_of(role) == couple.choice_of(role))
  }
}

pub fn Dance.choose_all(edit self, choices: [(Seat, Step)]) {
  claim @leader == old @leader and @beats_played == old @beats_played
  claim every seat: Seat {
    if choices.any(choice => choice.0 == seat) {
      not @is_turn_of(seat)
    } else {
      @has_same_choice(old self, seat)
    }
  }

  claim before Dance.choose(_, seat, chosen) { choices.has((seat, chosen)) }

  for (chooser, step) in choices { _ = @choose(chooser, step) }
}

// What one couple did on a beat.
pub data Report { team: Team, call: Call, outcome: Outcome }

// Plays the beat with the choices that have been made. Returns a report for each couple, in order.
pub fn Dance.play_beat(edit self) -> List<Report> {
  require not @is_over()

  claim @beats_played == old @beats_played + 1 and @leader == old @leader
  claim @couples.size == old @couples.size and result.size == @couples.size

  // A couple dances the whole step that was called, or both partners stay where they were.
  claim every at, before in old @couples {
    @couples[at].team == before.team
      and result[at].team == before.team
      and result[at].call == before.call((old self).beat())
      and if result[at].outcome is :danced(_) {
        before.pose.after(before.call((old self).beat()).step_to_try()) == @couples[at].pose
      } else {
        @couples[at].pose == before.pose
      }
  }

  // Nobody has the right of way, and nobody whose way is clear is stopped.
  claim every at, before in old @couples {
    if before.target((old self).beat()) is some(to) {
      @couples[at].pose
        == if any other in 0..@couples.size {
          other != at and (old @couples)[other].is_in_the_way((old self).beat(), to)
        } {
          before.pose
        } else {
          to
        }
    }
  }

  // A step goes on a couple's card just when they called it and it took them where it should.
  claim every at, before in old @couples {
    @couples[at].card.steps
      == before.card.steps + [
        if result[at].call is :step(step) and before.pose.after(step) == @couples[at].pose {
          some(step)
        } else {
          none
        },
      ]
  }

  // A couple remembers only the bumps that the news reports.
  claim every at, before in old @couples {
    bumped = if (result[at].call, result[at].outcome) is (:step(step), :bumped) {
      some(step)
    } else {
      none
    }

    @couples[at].bumps == [before.bumps[1], before.bumps[2], bumped]
  }

  // No choice is carried over to the next beat.
  claim every couple in @couples {
    couple.leader_choice is none and couple.follower_choice is none
  }

  beat = @beat()
  attempts = @couples.map(each => Attempt { from: each.pose, step: each.call(beat).step_to_try() })
  outcomes = resolve_all(attempts)
  reports = List.filled_by(@couples.size, at => {
    Report { team: @couples[at].team, call: @couples[at].call(beat), outcome: outcomes[at] }
  })

  @couples = List.filled_by(@couples.size, at => @couples[at].after(reports[at]))
  @beats_played += 1
  reports
}

// `play_beat`, in a form that a claim can call.
pub fn Dance.after_beat(self) -> (Dance, List<Report>) {
  var dance = self
  reports = dance.play_beat()
  (dance, reports)
}

fn Couple.after(self, report: Report) -> Couple {
  danced: Step? = if (report.call, report.outcome) is (:step(step), :danced(_)) {
    step
  } else {
    none
  }

  bumped: Step? = if (report.call, report.outcome) is (:step(step), :bumped) { step } else { none }
  Couple {
    team: @team,
    pose: report.outcome.landing(@pose),
    card: Card { steps: @card.steps + [danced] },
    bumps: [@bumps[1], @bumps[2], bumped],
  }
}

// Whether two dances differ only in which steps have been chosen for this beat. That somebody has
// chosen is no secret, since the beat is played as soon as everyone has.
pub spec fn Dance.differs_only_in_choices(self, other: Dance) -> Bool {
  @leader == other.leader
    and @beats_played == other.beats_played
    and @couples.size == other.couples.size
    and every at, couple in @couples { couple.masked() == other.couples[at].masked() }
}

spec fn Couple.masked(self) -> Couple {
  Couple {
    ..self,
    leader_choice: @leader_choice.map(_ => Step.hold),
    follower_choice: @follower_choice.map(_ => Step.hold),
  }
}

pub proof fn only_choices_differ(a: Dance, b: Dance) {
  require a.differs_only_in_choices(b)

  claim every seat: Seat { a.is_turn_of(seat) == b.is_turn_of(seat) }
  claim every team: Team {
    a.couples.find_where(couple => couple.team == team)
      == b.couples.find_where(couple => couple.team == team)
  }
}
