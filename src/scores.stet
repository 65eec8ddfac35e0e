// The judges' marks at the end of a dance.
import ./dance { Dance }
import ./figures { Figure }
import ./floor { Floor, Tally }
import ./seats { Team }

pub const clean_points = 3
pub const mud_penalty = 2
pub const new_figure_points = 3
pub const repeat_points = 1

pub data Score { team: Team, tally: Tally, figures: List<Figure> }

pub fn Score.different_figures(self) -> Int { Figure.all.count(figure => @figures.has(figure)) }

pub fn Score.repeats(self) -> Int { @figures.size - @different_figures() }

pub fn Score.total(self) -> Int {
  for_floor = clean_points * @tally.cleaned - mud_penalty * @tally.muddied
  for_floor + new_figure_points * @different_figures() + repeat_points * @repeats()
}

pub fn judge(dance: Dance, floor: Floor) -> List<Score> {
  dance.couples.map(couple => {
    Score { team: couple.team, tally: floor.tally(couple.team), figures: couple.card.figures() }
  })
}

// Couples that tie share the win.
pub fn winners(scores: [Score]) -> List<Score> {
  claim every score in scores {
    result.has(score) == every rival in scores { rival.total() <= score.total() }
  }

  scores.filter(score => scores.all(rival => rival.total() <= score.total()))
}

test "clean squares and figures add up, mud costs, and a repeat is worth less" {
  score = Score {
    team: :a,
    tally: Tally { cleaned: 5, muddied: 2 },
    figures: [:whisk, :corner, :whisk, :whisk, :whisk],
  }

  expect score.total() == 15 - 4 + 6 + 3
}

test "the best total wins, even if it's shared or below zero" {
  scores = [(Team.a, 1), (Team.b, 2), (Team.c, 1)].map(((team, muddied)) => {
    Score { team, tally: Tally { cleaned: 0, muddied }, figures: [] }
  })

  expect winners(scores).map(score => score.team) == [:a, :c]
}
