// Any word that isn't a step stands for a missed beat.
pub fn card_of(steps: Str) -> Card {
  Card { steps: steps.words().map(word => Step.from_name(word)) }
}

table ways_to_dance(figure: Figure) -> Str {
  :promenade    => "n n n,e e e,s s s,w w w"
  :chasse       => "n e n,n w n,e n e,e s e,s e s,s w s,w n w,w s w"
  :half_box     => "n e s,n w s,e n w,e s w,s e n,s w n,w n e,w s e"
  :corner       => "n cw e,e cw s,s cw w,w cw n,n ccw w,w ccw s,s ccw e,e ccw n"
  :whisk        => "n swap s,e swap w,s swap n,w swap e"
  :hesitation   => "n hold n,e hold e,s hold s,w hold w"
  :natural_turn => "cw cw cw"
  :reverse_turn => "ccw ccw ccw"
}

test "of all 512 bars, just those that are listed are figures" {
  for first in Step.all {
    for second in Step.all {
      for third in Step.all {
        bar = "{first.name} {second.name} {third.name}"
        listed = Figure.all.filter(figure => ways_to_dance(figure).split(',').has(bar))
        expect card_of(bar).figures() == listed
      }
    }
  }
}

test "each figure's example is that figure" {
  figure = each(Figure.all)
  expect card_of(figure.example).just_completed() == figure
}

test "a figure has to fill one bar" {
  expect card_of("hold e e e hold hold").figures() == []
  expect card_of("e missed e").figures() == []
  expect card_of("e e e cw cw cw w w").figures() == [:promenade, :natural_turn]
  expect card_of(each("", "e e", "e e e e", "e e e n n s")).just_completed() is none
}
