// Draws the ballroom for one dancer. No other text shows where any dirt is.
import ./dance { Dance }
import ./floor { Floor }
import ./seats { Seat, Tool }
import ./square { Mark }
import ./steps { Spot, all_spots, side }

pub fn draw(dance: Dance, floor: Floor, tool: Tool) -> Text {
  frame(places(dance), sight(floor, tool))
}

// All that this tool sees of the floor, row by row.
pub fn sight(floor: Floor, tool: Tool) -> List<Mark> {
  all_spots().map(spot => floor.seen_by(tool, spot))
}

// Who is on each square, row by row.
fn places(dance: Dance) -> List<Seat?> { all_spots().map(spot => dancer_on(dance, spot)) }

fn frame(dancers: [Seat?], marks: [Mark]) -> Text {
  wall = "+{"-".repeat(3 * side)}+\n"
  var text = ""
  for y in 0..side {
    text.add("|")
    for x in 0..side {
      at = y * side + x
      text.add("{dancers[at]?.symbol() else " "}{marks[at].symbol} ")
    }

    text.add("|\n")
  }

  wall + text + wall
}

fn dancer_on(dance: Dance, spot: Spot) -> Seat? {
  couple = try dance.couples.first_where(each => each.pose.covers(spot))
  Seat { team: couple.team, tool: if couple.pose.broom == spot { :broom } else { :mop } }
}

// If two floors differ only in what a dancer mustn't see, their pictures are the same.
pub proof fn pictures_are_alike(dance: Dance, a: Floor, b: Floor, tool: Tool) {
  require every spot in all_spots() { a.seen_by(tool, spot) == b.seen_by(tool, spot) }

  claim draw(dance, a, tool) == draw(dance, b, tool)

  // The frame is given nothing else of the floor.
  prove sight(a, tool) == sight(b, tool)
}

pub proof fn pictures_hide_choices(a: Dance, b: Dance, floor: Floor, tool: Tool) {
  require a.differs_only_in_choices(b)

  claim draw(a, floor, tool) == draw(b, floor, tool)

  prove every spot: Spot { dancer_on(a, spot) == dancer_on(b, spot) }
}
