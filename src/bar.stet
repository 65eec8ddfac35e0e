// Who chooses on each beat of a bar, and what the couple then tries to dance.
import ./steps { Step }

pub type Beat = first | second | third
pub type Role = leader | follower

pub table has_a_say(role: Role, beat: Beat) -> Bool {
  :leader   | :first  => true
  :follower | :second => true
  _         | :third  => true
  _         | _       => false
}

// `late` means that someone who had a say didn't choose in time.
pub type Call = step(Step) | stumble(leader: Step, follower: Step) | late

pub fn call_for(beat: Beat, leader: Step?, follower: Step?) -> Call {
  claim every step: Step {
    (result == :step(step)) == match beat {
      :first => leader == step
      :second => follower == step
      :third => leader == step and follower == step
    }
  }

  match (beat, leader, follower) {
    (:first, some(step), _) | (:second, _, some(step)) => :step(step)
    (:third, some(led), some(followed)) => {
      if led == followed { :step(led) } else { :stumble(led, followed) }
    }
    else => :late
  }
}

pub fn Call.step_to_try(self) -> Step {
  // A couple that stumbles or is late stays put.
  claim if result is not :hold { self == :step(result) }
  claim if self is :step(step) { result == step }

  if self is :step(step) { step } else { :hold }
}

expect call_for(:third, :n, :e) == :stumble(:n, :e)
expect call_for(:third, :n, none) == :late
