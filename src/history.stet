// The rules of cleaning, in terms of all that has happened to a square. Only claims use this.
import ./seats { Seat, Team }

// Each stroke is a beat that the dancer in that seat finished on the square.
pub spec data History { had_dust: Bool, had_spill: Bool, strokes: List<Seat> = [] }

pub spec fn History.after(self, stroke: Seat) -> History {
  History { ..self, strokes: @strokes + [stroke] }
}

pub spec fn History.first_mop(self) -> Team? {
  @strokes.first_where(stroke => stroke.tool is :mop)?.team
}

pub spec fn History.is_swept_first(self) -> Bool {
  @strokes.size > 0 and @strokes[0].tool is :broom
}

pub spec fn History.is_cleaned_by(self, team: Team) -> Bool {
  @first_mop() == team and if @had_dust { @is_swept_first() } else { @had_spill }
}

pub spec fn History.is_muddied_by(self, team: Team) -> Bool {
  @had_dust and @strokes.first() == Seat { team, tool: :mop }
}
