// The words that tell players how a dance is going. Nothing here can see the floor.
import ./dance { Dance, Report, bars }
import ./scores { Score, winners }
import ./seats { Seat }
import ./steps { Step }

pub fn opening(dance: Dance, beat_time: Duration) -> Text {
  names = dance.couples.map(couple => couple.team.letter).join(" and ")
  "The music starts for {names}. The {dance.leader.name}s lead.\n"
    + "A beat waits up to {beat_time} for its steps.\n"
}

pub fn heading(dance: Dance) -> Text {
  "Bar {dance.bar_number()} of {bars}, {dance.beat().name} beat.\n"
}

// What a dancer should do now.
pub fn prompt(dance: Dance, seat: Seat) -> Text {
  if not dance.awaits(seat) { return "Wait for the beat.\n" }

  steps = Step.all.map(step => step.name).join(" ")
  so_far = dance.couple(seat.team).card.steps
    .last_items(dance.beats_played % 3)
    .map(step => step?.name else "(missed)")
    .join(" ")
  match dance.beat() {
    :first => "> Lead a step: {steps}\n"
    :second => "> After {so_far}, follow with a step: {steps}\n"
    :third => "> After {so_far}, choose in secret what your partner will: {steps}\n"
  }
}

table verb(step: Step) -> Str {
  :n    => "glides north"
  :e    => "glides east"
  :s    => "glides south"
  :w    => "glides west"
  :cw   => "turns clockwise"
  :ccw  => "turns counterclockwise"
  :swap => "swaps places"
  :hold => "holds still"
}

fn deed(report: Report) -> Text {
  match (report.call, report.outcome) {
    (:late, _) => "misses the beat"
    (:stumble(led, followed), _) =>
      "stumbles: the leader chose {led.name}, the follower {followed.name}"
    (:step(step), :danced(_)) => verb(step)
    (:step(step), :hit_wall) => "tries {step.name}, but the wall is in the way"
    (:step(step), :bumped) => "tries {step.name}, but bumps into another couple"
  }
}

// What the couples did on the beat that `dance` has just played.
pub fn of_beat(dance: Dance, reports: [Report]) -> Text {
  reports.map(report => of_couple(dance, report)).join("")
}

fn of_couple(dance: Dance, report: Report) -> Text {
  figure = dance.couple(report.team).card.just_completed()
  applause = figure.map(each => " That's a {each.title}!") else ""
  "{report.team.letter} {deed(report)}.{applause}\n"
}

fn score_line(score: Score) -> Text {
  "{score.team.letter} scores {score.total()}: {score.tally.cleaned} cleaned, "
    + "{score.tally.muddied} muddied, {score.different_figures().with_noun("figure", "figures")} "
    + "and {score.repeats().with_noun("repeat", "repeats")}.\n"
}

pub fn results(scores: [Score]) -> Text {
  names = winners(scores).map(score => score.team.letter)
  verdict = "{names.join(" and ")} {if names.size == 1 { "wins" } else { "share the win" }}!\n"
  "The music ends.\n{scores.map(score => score_line(score)).join("")}{verdict}"
}
