// A dance on a dirty floor. The floor is private, and gets out only as one dancer's picture, as a
// house dancer's step, or as the totals once the dance is over.
part secrets/dirt_in_game, secrets/choices_in_game, secrets/house_in_game

import random
import ./dance { Dance }
import ./floor { Floor, deal }
import ./help
import ./house { Outlook }
import ./news
import ./picture
import ./scores
import ./seats { Seat, Team, Tool }
import ./steps { Spot, Step }

pub data Seeds { dust: u64, spills: u64 }

pub type Game { pub readonly dance: Dance, floor: Floor }
  // Only a beat changes the floor.
  claim every method except [play_beat] { identical(@floor, old @floor) }

pub fn Game.new(teams: [Team], leader: Tool, seeds: Seeds) -> Game {
  claim result.dance == Dance.new(teams, leader)
  claim every spot: Spot { result.floor.history_at(spot).strokes.is_empty() }

  dance = Dance.new(teams, leader)
  floor = deal(seeds.dust, seeds.spills, dance.couples.map(couple => couple.pose))
  Game { dance, floor }
}

// Returns false if it isn't this dancer's turn, or they've chosen already.
pub fn Game.choose(edit self, seat: Seat, step: Step) -> Bool { @dance.choose(seat, step) }

// Chooses for each of these seats that has a step to choose.
pub fn Game.choose_for_house(edit self, seats: Set<Seat>, chance: u64) {
  // The house is never late. It doesn't choose for anyone else, or undo a leaver's choice.
  claim every seat in seats { not @dance.is_turn_of(seat) }
  claim every seat: Seat {
    (seats.has(seat) and (old @dance).is_turn_of(seat)) or @dance.has_same_choice(old @dance, seat)
  }

  claim before Dance.choose_all(_, choices) { choices == (old self).house_steps(seats, chance) }

  @dance.choose_all(@house_steps(seats, chance))
}

pub fn Game.house_steps(self, seats: Set<Seat>, chance: u64) -> List<(Seat, Step)> {
  claim every seat: Seat {
    result.any(choice => choice.0 == seat) == (seats.has(seat) and @dance.is_turn_of(seat))
  }

  claim every choice in result { choice.1 == @house_step(choice.0, chance) }

  @dance.awaited_of(seats).map(seat => (seat, @house_step(seat, chance)))
}

// One draw of chance may serve several dancers and beats, so each has a stream of its own.
fn Game.house_step(self, seat: Seat, chance: u64) -> Step {
  turn = 6 * @dance.beats_played + 2 * Int(seat.team) + Int(seat.tool)
  @outlook(seat).choose(random.stream(chance, turn))
}

fn Game.outlook(self, seat: Seat) -> Outlook {
  couple = @dance.couple(seat.team)
  Outlook {
    marks: picture.sight(@floor, seat.tool),
    pose: couple.pose,
    others: @dance.couples.map(each => each.pose).filter(pose => pose != couple.pose),
    card: couple.card,
    bumps: couple.bumps,
  }
}

// Returns the news for the whole room.
pub fn Game.play_beat(edit self) -> Text {
  require not @dance.is_over()

  claim @dance.beats_played == old @dance.beats_played + 1

  // Every dancer works the square that they finish the beat on, and no other square is touched.
  claim every couple in @dance.couples {
    every tool: Tool {
      spot = couple.pose.spot_of(tool)
      @floor.history_at(spot)
        == (old @floor).history_at(spot).after(Seat { team: couple.team, tool })
    }
  }

  claim every spot: Spot {
    if not @dance.couples.any(couple => couple.pose.covers(spot)) {
      @floor.history_at(spot) == (old @floor).history_at(spot)
    }
  }

  // The dirt affects neither the dance nor the news, but for the scores that follow the last beat.
  claim @dance == (old @dance).after_beat().0
  claim result
    == news.of_beat(@dance, (old @dance).after_beat().1)
      + if @dance.is_over() { news.results(scores.judge(@dance, @floor)) } else { "" }

  reports = @dance.play_beat()
  for couple in @dance.couples { @floor.work(couple.team, couple.pose) }

  deeds = news.of_beat(@dance, reports)
  if @dance.is_over() { deeds + news.results(scores.judge(@dance, @floor)) } else { deeds }
}

pub fn Game.screen(self, seat: Seat) -> Text {
  news.heading(@dance)
    + picture.draw(@dance, @floor, seat.tool)
    + help.legend(seat)
    + news.prompt(@dance, seat)
}
