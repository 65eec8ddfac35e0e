// The dance figures. Each fills one bar, so its first two steps are a hint at the secret third.
import ./steps { Step }

pub table Figure | title: Str     | example: Str  | recipe: Str {
  promenade      | "promenade"    | "e e e"       | "three glides the same way"
  chasse         | "chasse"       | "e s e"       | "glide, glide to one side, glide on"
  half_box       | "half box"     | "e s w"       | "glide, glide to one side, glide back"
  corner         | "corner"       | "e cw s"      | "glide, turn, glide the way you turned"
  whisk          | "whisk"        | "e swap w"    | "glide, swap, glide back"
  hesitation     | "hesitation"   | "e hold e"    | "glide, hold, glide on"
  natural_turn   | "natural turn" | "cw cw cw"    | "three turns clockwise"
  reverse_turn   | "reverse turn" | "ccw ccw ccw" | "three turns counterclockwise"
}

spec fn is_glide(step: Step) -> Bool { step is :n | :e | :s | :w }

spec fn bears_right(from: Step, to: Step) -> Bool {
  (from, to) is (:n, :e) | (:e, :s) | (:s, :w) | (:w, :n)
}

spec fn bears_aside(from: Step, to: Step) -> Bool { bears_right(from, to) or bears_right(to, from) }

spec fn goes_back(from: Step, to: Step) -> Bool {
  (from, to) is (:n, :s) | (:e, :w) | (:s, :n) | (:w, :e)
}

// The recipes, as players are given them.
spec fn Figure.is_made_of(self, first: Step, second: Step, third: Step) -> Bool {
  match self {
    :promenade => is_glide(first) and second == first and third == first
    :chasse => bears_aside(first, second) and third == first
    :half_box => bears_aside(first, second) and goes_back(first, third)
    :corner => (second is :cw and bears_right(first, third))
      or (second is :ccw and bears_right(third, first))
    :whisk => second is :swap and goes_back(first, third)
    :hesitation => is_glide(first) and second is :hold and third == first
    :natural_turn => (first, second, third) is (:cw, :cw, :cw)
    :reverse_turn => (first, second, third) is (:ccw, :ccw, :ccw)
  }
}

fn heading(step: Step) -> (Int, Int) { (step.dx, step.dy) }

pub fn figure_of(first: Step, second: Step, third: Step) -> Figure? {
  claim every figure: Figure {
    (result == figure) == figure.is_made_of(first, second, third)
  }

  // Standing about earns nothing.
  claim if first is :hold or third is :hold { result is none }

  if (first, second, third) is (:cw, :cw, :cw) { return :natural_turn }
  if (first, second, third) is (:ccw, :ccw, :ccw) { return :reverse_turn }
  if first is not :n | :e | :s | :w { return none }

  back = (-first.dx, -first.dy)
  right = (-first.dy, first.dx)
  left = (first.dy, -first.dx)
  goes_aside = heading(second) == left or heading(second) == right
  match second {
    :hold if third == first => :hesitation
    :swap if heading(third) == back => :whisk
    :cw if heading(third) == right => :corner
    :ccw if heading(third) == left => :corner
    _ if second == first and third == first => :promenade
    _ if goes_aside and third == first => :chasse
    _ if goes_aside and heading(third) == back => :half_box
    else => none
  }
}

// What a couple danced on each beat so far. A beat on which they were stopped, stumbled or were
// late has none.
pub data Card { steps: List<Step?> = [] }

// The beats that have been played of the bar that's under way.
pub fn Card.this_bar(self) -> [Step?] { @steps.last_items(@steps.size % 3) }

// Bars count from 0 here.
pub spec fn Card.has_in_bar(self, figure: Figure, bar: Int) -> Bool {
  0 <= bar < @steps.size / 3
    and @steps[3 * bar] is some(first)
    and @steps[3 * bar + 1] is some(second)
    and @steps[3 * bar + 2] is some(third)
    and figure.is_made_of(first, second, third)
}

pub spec fn Card.times_danced(self, figure: Figure) -> Int {
  range_list(0, @steps.size / 3).count(bar => @has_in_bar(figure, bar))
}

fn Card.figure_in(self, bar: Size) -> Figure? {
  require bar < @steps.size / 3

  claim every figure: Figure { (result == figure) == @has_in_bar(figure, bar) }

  // One missed beat spoils the bar.
  claim if any beat in 0..3 { @steps[3 * bar + beat] is none } { result is none }

  figure_of(try @steps[3 * bar], try @steps[3 * bar + 1], try @steps[3 * bar + 2])
}

pub fn Card.figures(self) -> List<Figure> {
  claim every figure: Figure { result.count_of(figure) == @times_danced(figure) }

  List.filled_by(@steps.size / 3, bar => bar).filter_map(bar => @figure_in(bar))
}

// The figure that the latest beat completed, if it did.
pub fn Card.just_completed(self) -> Figure? {
  claim every figure: Figure {
    (result == figure) == (@steps.size % 3 == 0 and @has_in_bar(figure, @steps.size / 3 - 1))
  }

  if @steps.is_empty() or @steps.size % 3 != 0 { return none }
  @figure_in(@steps.size / 3 - 1)
}
