// How a house dancer picks its step. It's given an Outlook, and never the floor or the dance.
import ./figures { Card, Figure, figure_of }
import ./steps { Pose, Step }

// What a person in the same seat would know, from their picture and the news.
pub data Outlook {
  pose: Pose,
  others: List<Pose>,  // where the other couples stand
  card: Card,
}

pub fn Outlook.choose(self) -> Step { @third_step() }

// Where a step would end, if it's clear.
fn Outlook.landing(self, from: Pose, step: Step) -> Pose? {
  to = try from.after(step)
  if @others.any(other => other.overlaps(to)) { none } else { to }
}

// This ignores dirt, bumps and chance, so that a partner can foresee it.
fn Outlook.third_step(self) -> Step {
  [some(first), some(second)] = @card.this_bar() else return :hold
  made = @card.figures()
  endings = Step.all.filter(step => {
    figure_of(first, second, step) is not none and @landing(@pose, step) is not none
  })

  fresh = endings.first_where(step => is_new(figure_of(first, second, step), made))
  fresh else endings.first() else :hold
}

fn is_new(figure: Figure?, made: [Figure]) -> Bool { figure is some(each) and not made.has(each) }
