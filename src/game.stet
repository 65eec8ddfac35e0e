// A dance on a dirty floor. The floor is private, and gets out only as one dancer's picture, or as
// the totals once the dance is over.
import ./dance { Dance }
import ./floor { Floor, deal }
import ./help
import ./news
import ./picture
import ./scores
import ./seats { Seat, Team, Tool }
import ./steps { Step }

pub data Seeds { dust: u64, spills: u64 }

pub type Game { pub readonly dance: Dance, floor: Floor }

pub fn Game.new(teams: [Team], leader: Tool, seeds: Seeds) -> Game {
  dance = Dance.new(teams, leader)
  floor = deal(seeds.dust, seeds.spills, dance.couples.map(couple => couple.pose))
  Game { dance, floor }
}

// Returns false if it isn't this dancer's turn, or they've chosen already.
pub fn Game.choose(edit self, seat: Seat, step: Step) -> Bool { @dance.choose(seat, step) }

// Returns the news for the whole room.
pub fn Game.play_beat(edit self) -> Text {
  require not @dance.is_over()

  reports = @dance.play_beat()
  for couple in @dance.couples { @floor.work(couple.team, couple.pose) }

  deeds = reports.map(report => news.of_beat(@dance, report)).join("")
  if @dance.is_over() { deeds + news.results(scores.judge(@dance, @floor)) } else { deeds }
}

pub fn Game.screen(self, seat: Seat) -> Text {
  news.heading(@dance)
    + picture.draw(@dance, @floor, seat.tool)
    + help.legend(seat)
    + news.prompt(@dance, seat)
}
