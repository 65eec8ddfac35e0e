// How a house dancer picks its step. It's given an Outlook, and never the floor or the dance.
import random
import ./dance { Bumps }
import ./figures { Card, Figure, figure_of }
import ./floor { index_of }
import ./scores { clean_points, mud_penalty, new_figure_points, repeat_points }
import ./square { Mark }
import ./steps { Pose, Step }

const sweep_points = 1  // A sweep scores nothing, but it readies a square for the mop.

// What a person in the same seat would know, from their picture and the news.
pub data Outlook {
  marks: List<Mark>,  // their own kind of dirt, row by row
  pose: Pose,
  others: List<Pose>,  // where the other couples stand
  card: Card,
  bumps: Bumps,
}

pub fn Outlook.choose(self, chance: random.Rng) -> Step {
  if @card.this_bar().size == 2 { return @third_step() }
  var rng = chance
  rng.choice(@best_steps()) else panic("holding still is always clear, and never a bump")
}

// Where a step would end, if it's clear.
fn Outlook.landing(self, from: Pose, step: Step) -> Pose? {
  to = try from.after(step)
  if @others.any(other => other.overlaps(to)) { none } else { to }
}

// A third step ranks 2 if it's clear and completes a new figure, 1 for a repeat, and otherwise 0.
spec fn Outlook.rank(self, step: Step) -> Int {
  [some(first), some(second)] = @card.this_bar() else return 0
  figure = figure_of(first, second, step) else return 0
  to = @pose.after(step) else return 0
  if any other in @others { other.overlaps(to) } { return 0 }
  if @card.figures().has(figure) { 1 } else { 2 }
}

// This ignores dirt, bumps and chance, so that a partner can foresee it.
fn Outlook.third_step(self) -> Step {
  claim if @rank(result) == 0 { result is :hold }
  claim every step: Step {
    @rank(step) == 0
      or @rank(step) < @rank(result)
      or (@rank(step) == @rank(result) and Int(result) <= Int(step))
  }

  [some(first), some(second)] = @card.this_bar() else return :hold
  made = @card.figures()
  endings = Step.all.filter(step => {
    figure_of(first, second, step) is not none and @landing(@pose, step) is not none
  })

  fresh = endings.first_where(step => is_new(figure_of(first, second, step), made))
  fresh else endings.first() else :hold
}

fn is_new(figure: Figure?, made: [Figure]) -> Bool { figure is some(each) and not made.has(each) }

// How things would stand after some more steps of this bar.
data Way { bar: [Step?; 3], beats: Int, pose: Pose, marks: [Mark; 64], dirt_points: Int = 0 }

// The first step of each of the best ways to finish the bar.
fn Outlook.best_steps(self) -> List<Step> {
  start = @way_so_far()
  made = @card.figures()
  openings = Step.all
    .filter(step => not @bumps.has(step))
    .filter_map(step => { some((step, try @best_worth(start, step, made))) })

  best = openings.map(((_, worth)) => worth).max()
  openings.filter(((_, worth)) => worth == best).map(((step, _)) => step)
}

fn Outlook.way_so_far(self) -> Way {
  played = @card.this_bar()
  var way = Way { bar: [none; 3], beats: played.size, pose: @pose, marks: [:bare; 64] }
  for at, step in played { way.bar[at] = step }
  for at, mark in @marks { way.marks[at] = mark }
  way
}

// The most that the bar is worth if `way` goes on with `step`, or none if that step isn't clear.
fn Outlook.best_worth(self, take way: Way, step: Step, made: [Figure]) -> Int? {
  decreases 3 - way.beats

  way.pose = try @landing(way.pose, step)
  way.bar[way.beats] = step
  way.beats += 1
  way.work()
  if way.beats == 3 { return way.dirt_points + way.figure_points(made) }
  Step.all.filter_map(next => @best_worth(way, next, made)).max()
}

// The marks hold only one kind of dirt, so this serves for a broom and for a mop.
fn Way.work(edit self) {
  (broom, mop) = (index_of(@pose.broom), index_of(@pose.mop))
  if @marks[broom] is :dust { @mark(broom, :swept, sweep_points) }
  match @marks[mop] {
    :spill | :swept => @mark(mop, :bare, clean_points)
    :dust => @mark(mop, :mud, -mud_penalty)
    :bare | :mud => {}
  }
}

fn Way.mark(edit self, square: Int, mark: Mark, points: Int) {
  @marks[square] = mark
  @dirt_points += points
}

fn Way.figure_points(self, made: [Figure]) -> Int {
  [some(first), some(second), some(third)] = @bar else return 0
  figure = figure_of(first, second, third) else return 0
  if made.has(figure) { repeat_points } else { new_figure_points }
}
