// The judges' marks at the end of a dance.
import ./dance { Dance }
import ./figures { Figure }
import ./floor { Floor, Tally }
import ./seats { Team }
import ./steps { all_spots }

pub const clean_points = 3
pub const mud_penalty = 2
pub const new_figure_points = 3
pub const repeat_points = 1

pub data Score { team: Team, tally: Tally, figures: List<Figure> }

pub fn Score.different_figures(self) -> Int { Figure.all.count(figure => @figures.has(figure)) }

pub fn Score.repeats(self) -> Int { @figures.size - @different_figures() }

// The claims give the points as README.md does, so that a slip in a constant can't change both.
spec fn points_for_figure(times: Int) -> Int {
  if times == 0 { 0 } else { 3 + (times - 1) }
}

proof fn counts_add_up(figures: [Figure]) {
  claim figures.size == Figure.all.sum(figure => figures.count_of(figure))

  if figures.size > 0 { counts_add_up(figures[..figures.size - 1]) }
}

pub fn Score.total(self) -> Int {
  claim result
    == 3 * @tally.cleaned
      - 2 * @tally.muddied
      + Figure.all.sum(figure => points_for_figure(@figures.count_of(figure)))

  proof counts_add_up(@figures)
  prove every figure: Figure {
    points_for_figure(@figures.count_of(figure))
      == @figures.count_of(figure) + 2 * Int(@figures.has(figure))
  }

  prove @different_figures() == Figure.all.sum(figure => Int(@figures.has(figure)))
  prove Figure.all.sum(figure => points_for_figure(@figures.count_of(figure)))
    == @figures.size + 2 * @different_figures()

  for_floor = clean_points * @tally.cleaned - mud_penalty * @tally.muddied
  for_floor + new_figure_points * @different_figures() + repeat_points * @repeats()
}

pub fn judge(dance: Dance, floor: Floor) -> List<Score> {
  // A running score would tell a mop which squares were dusty.
  proved require dance.is_over()

  claim result.size == dance.couples.size

  claim every at, couple in dance.couples {
    result[at].tally == floor.tally(couple.team) and result[at].figures == couple.card.figures()
  }

  // Each couple scores for just the squares that it mopped and the figures that it danced.
  claim every at, couple in dance.couples {
    cleaned = all_spots().count(spot => floor.history_at(spot).is_cleaned_by(couple.team))
    muddied = all_spots().count(spot => floor.history_at(spot).is_muddied_by(couple.team))
    for_figures = Figure.all.sum(figure => points_for_figure(couple.card.times_danced(figure)))
    result[at].team == couple.team and result[at].total() == 3 * cleaned - 2 * muddied + for_figures
  }

  dance.couples.map(couple => {
    Score { team: couple.team, tally: floor.tally(couple.team), figures: couple.card.figures() }
  })
}

// Couples that tie share the win.
pub fn winners(scores: [Score]) -> List<Score> {
  claim every winner in result { scores.has(winner) }
  claim every score in scores {
    result.has(score) == every rival in scores { rival.total() <= score.total() }
  }

  scores.filter(score => scores.all(rival => rival.total() <= score.total()))
}

test "clean squares and figures add up, mud costs, and a repeat is worth less" {
  score = Score {
    team: :a,
    tally: Tally { cleaned: 5, muddied: 2 },
    figures: [:whisk, :corner, :whisk, :whisk, :whisk],
  }

  expect score.total() == 15 - 4 + 6 + 3
}

test "the best total wins, even if it's shared or below zero" {
  scores = [(Team.a, 1), (Team.b, 2), (Team.c, 1)].map(((team, muddied)) => {
    Score { team, tally: Tally { cleaned: 0, muddied }, figures: [] }
  })

  expect winners(scores).map(score => score.team) == [:a, :c]
}
