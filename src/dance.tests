const a_broom = Seat { team: :a, tool: :broom }
const a_mop = Seat { team: :a, tool: :mop }

fn Dance.has_every_choice(self) -> Bool {
  @couples.all(couple => Tool.all.all(tool => not @awaits(Seat { team: couple.team, tool })))
}

test "the leader plays the first step, the follower the second, and both the third" {
  tool = each(Tool.all)
  leader = Seat { team: :a, tool }
  var dance = Dance.new([:a, :b], tool)
  expect not dance.choose(leader.partner(), :s)
  expect dance.choose(leader, :e)
  expect not dance.choose(leader, :n)
  expect not dance.has_every_choice()
  expect dance.choose(Seat { team: :b, tool }, :hold)
  expect dance.has_every_choice()
  _ = dance.play_beat()
  expect dance.couple(:a).pose == pose((2, 2), (1, 2))

  expect not dance.choose(leader, :n)
  expect dance.choose(leader.partner(), :s)
  _ = dance.play_beat()
  expect dance.couple(:a).pose == pose((2, 3), (1, 3))

  expect dance.choose(leader, :cw) and dance.choose(leader.partner(), :cw)
  _ = dance.play_beat()
  expect dance.couple(:a).pose == pose((1, 4), (1, 3))
  expect dance.bar_number() == 2 and dance.beat() == :first
}

test "a couple stays put unless both choose the same third step" {
  var dance = Dance.new([:a, :c], :broom)
  for _ in 0..2 { expect dance.play_beat()[0].call == :late }

  expect dance.choose(a_broom, :e)
  is_mop_late = each(false, true)
  if not is_mop_late { expect dance.choose(a_mop, :s) }
  expect dance.play_beat()[0].call == if is_mop_late { :late } else { :stumble(:e, :s) }
  expect dance.couple(:a).pose == start_of(:a)
}

test "a dance is twelve bars of three beats" {
  var dance = Dance.new([:a, :b, :c], :mop)
  for _ in 0..36 {
    expect not dance.is_over()
    _ = dance.play_beat()
  }

  expect dance.is_over()
}

test "a figure counts only if every step of it was danced" {
  var dance = Dance.new([:a, :b], :broom)
  for step in [Step.n, Step.e] {  // The third glide north meets the wall.
    for _ in 0..3 {
      for seat in [a_broom, a_mop] { _ = dance.choose(seat, step) }
      _ = dance.play_beat()
    }
  }

  expect dance.couple(:a).card.steps == [:n, :n, none, :e, :e, :e]
  expect dance.couple(:a).card.figures() == [:promenade]
  expect dance.couple(:b).card.steps.all(step => step is none)
}

fn Dance.lead_a(edit self, step: Step) -> Outcome {
  for seat in [a_broom, a_mop] { _ = @choose(seat, step) }
  @play_beat()[0].outcome
}

test "a couple remembers a bump for three beats, and a wall isn't one" {
  var dance = Dance.new([:a, :c], :broom)
  for step in [Step.n, :n, :e, :e, :e] { _ = dance.lead_a(step) }
  expect dance.lead_a(:e) == :bumped
  expect dance.couple(:c).bumps == [none; 3]
  for _ in 0..3 {
    expect dance.couple(:a).bumps.has(:e)
    expect dance.lead_a(:n) == :hit_wall
  }

  expect dance.couple(:a).bumps == [none; 3]
}
