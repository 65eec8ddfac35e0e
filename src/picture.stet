// Draws the ballroom for one dancer. No other text shows where any dirt is.
import ./dance { Dance }
import ./floor { Floor }
import ./seats { Seat, Tool }
import ./square { Mark }
import ./steps { Spot, all_spots, side }

pub fn draw(dance: Dance, floor: Floor, tool: Tool) -> Text { frame(dance, sight(floor, tool)) }

// All that this tool sees of the floor, row by row.
fn sight(floor: Floor, tool: Tool) -> List<Mark> {
  all_spots().map(spot => floor.seen_by(tool, spot))
}

fn frame(dance: Dance, marks: [Mark]) -> Text {
  wall = "+{"-".repeat(3 * side)}+\n"
  var text = ""
  for y in 0..side {
    text.add("|")
    for x in 0..side {
      text.add("{dancer_on(dance, Spot { x, y })}{marks[y * side + x].symbol} ")
    }

    text.add("|\n")
  }

  wall + text + wall
}

fn dancer_on(dance: Dance, spot: Spot) -> Text {
  couple = dance.couples.first_where(each => each.pose.covers(spot)) else return " "
  Seat { team: couple.team, tool: if couple.pose.broom == spot { :broom } else { :mop } }.symbol()
}

// If two floors differ only in what a dancer mustn't see, their pictures are the same.
pub proof fn pictures_are_alike(dance: Dance, a: Floor, b: Floor, tool: Tool) {
  require every spot in all_spots() { a.seen_by(tool, spot) == b.seen_by(tool, spot) }

  claim draw(dance, a, tool) == draw(dance, b, tool)

  prove sight(a, tool) == sight(b, tool)
}
