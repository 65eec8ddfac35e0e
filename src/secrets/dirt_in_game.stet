// Proves that a game shows a dancer nothing of their partner's dirt. The server runs none of this.
part of game

// Whether two games differ only in dirt that this tool mustn't see.
pub spec fn Game.looks_like(self, other: Game, tool: Tool) -> Bool {
  @dance == other.dance and @floor.looks_like(other.floor, tool)
}

pub spec fn Game.has_same_tallies(self, other: Game) -> Bool {
  every team: Team { @floor.tally(team) == other.floor.tally(team) }
}

pub spec fn Seeds.of(self, tool: Tool) -> u64 {
  if tool is :broom { @dust } else { @spills }
}

pub proof fn new_games_look_alike(teams: [Team], leader: Tool, a: Seeds, b: Seeds, tool: Tool) {
  require a.of(tool) == b.of(tool)

  claim Game.new(teams, leader, a).looks_like(Game.new(teams, leader, b), tool)
}

pub proof fn screens_hide_dirt(a: Game, b: Game, seat: Seat) {
  require a.looks_like(b, seat.tool)

  claim a.screen(seat) == b.screen(seat)

  picture.pictures_are_alike(a.dance, a.floor, b.floor, seat.tool)
}

// `play_beat`, in a form that a claim can call. To a proof it's none if the call panics.
pub fn Game.after_beat(self) -> (Game, Text)? {
  var game = self
  text = game.play_beat()
  (game, text)
}

pub proof fn beats_hide_dirt(a: Game, b: Game, tool: Tool) {
  require a.looks_like(b, tool)

  claim if a.after_beat() is some((a_next, a_news)) and b.after_beat() is some((b_next, b_news)) {
    a_next.looks_like(b_next, tool)
      and (a_news == b_news or (a_next.dance.is_over() and not a_next.has_same_tallies(b_next)))
  }

  if a.after_beat() is some((a_next, _)) and b.after_beat() is some((b_next, _)) {
    prove a_next.dance == b_next.dance
    prove every spot: Spot {
      a_next.floor.seen_by(tool, spot) == b_next.floor.seen_by(tool, spot)
    } by {
      prove a.floor.seen_by(tool, spot) == b.floor.seen_by(tool, spot)
      if a_next.dance.couples.first_where(couple => couple.pose.covers(spot)) is some(couple) {
        stroke = Seat {
          team: couple.team,
          tool: if couple.pose.broom == spot { :broom } else { :mop },
        }

        prove couple.pose.spot_of(stroke.tool) == spot
        prove a_next.floor.history_at(spot) == a.floor.history_at(spot).after(stroke)
        prove b_next.floor.history_at(spot) == b.floor.history_at(spot).after(stroke)
      }
    }

    if a_next.dance.is_over() and a_next.has_same_tallies(b_next) {
      prove scores.judge(a_next.dance, a_next.floor) == scores.judge(b_next.dance, b_next.floor)
    }
  }
}
