// The dirt on one square, and what each dancer sees of it.
import ./history { History }
import ./seats { Seat, Team, Tool }

type Dust = absent | lying | swept | muddied

// `mopped_by` is the couple whose mop first met dirt here. That stroke settles the square for good.
pub type Square {
  dust: Dust,
  has_spill: Bool,
  mopped_by: Team? = none,
  pub readonly history: ProofOnly<History>,
}
  // Dust is gone just when it was swept before it was mopped, and is mud if a mop came first.
  claim @dust == match (@history.had_dust, @history.is_swept_first(), @history.first_mop()) {
    (false, _, _) => :absent
    (true, false, none) => :lying
    (true, true, none) => :swept
    (true, true, some(_)) => :absent
    (true, false, some(_)) => :muddied
  }
  claim @has_spill == (@history.had_spill and @history.first_mop() is none)
  claim @mopped_by
    == if @history.had_dust or @history.had_spill { @history.first_mop() } else { none }

pub fn Square.new(has_dust: Bool, has_spill: Bool) -> Square {
  claim result.history == History { had_dust: has_dust, had_spill: has_spill }

  Square {
    dust: if has_dust { :lying } else { :absent },
    has_spill,
    history: proof_only(History { had_dust: has_dust, had_spill: has_spill }),
  }
}

fn Square.is_clean(self) -> Bool {
  // A dusty square becomes clean by being swept before it's mopped, and in no other way.
  spec is_mopped = @history.strokes.any(stroke => stroke.tool is :mop)
  claim if @history.had_dust { result == (@history.is_swept_first() and is_mopped) }
  claim if not @history.had_dust { result == (not @history.had_spill or is_mopped) }

  @dust is :absent and not @has_spill
}

pub fn Square.is_cleaned_by(self, team: Team) -> Bool {
  claim result == @history.is_cleaned_by(team)

  @mopped_by == team and @is_clean()
}

pub fn Square.is_muddied_by(self, team: Team) -> Bool {
  claim result == @history.is_muddied_by(team)

  @mopped_by == team and @dust is :muddied
}

pub fn Square.swept(self, team: Team) -> Square {
  claim result.history == @history.after(Seat { team, tool: :broom })

  Square {
    ..self,
    dust: if @dust is :lying { :swept } else { @dust },
    history: proof_only(@history.after(Seat { team, tool: :broom })),
  }
}

pub fn Square.mopped(self, team: Team) -> Square {
  claim result.history == @history.after(Seat { team, tool: :mop })

  history: ProofOnly<History> = proof_only(@history.after(Seat { team, tool: :mop }))
  if @is_clean() { return Square { ..self, history } }

  dust: Dust = match @dust {
    :absent | :swept => :absent
    :lying | :muddied => :muddied
  }

  Square { dust, has_spill: false, mopped_by: @mopped_by else team, history }
}

pub table Mark | symbol: Str {
  bare         | "."
  dust         | "*"
  swept        | "-"
  mud          | "#"
  spill        | "~"
}

// Mud and swept squares show where dust was, so they count as the broom's kind of dirt.
pub fn Square.seen_by(self, tool: Tool) -> Mark {
  claim if tool is :broom { result is not :spill } else { result is :bare | :spill }

  match tool {
    :mop => if @has_spill { :spill } else { :bare }
    :broom => match @dust {
      :absent => :bare
      :lying => :dust
      :swept => :swept
      :muddied => :mud
    }
  }
}

test "a broom watches dust turn to clean floor or to mud" {
  dusty = Square.new(true, each(false, true))
  expect dusty.seen_by(:broom) == :dust
  expect dusty.swept(:a).seen_by(:broom) == :swept
  expect dusty.swept(:a).mopped(:a).seen_by(:broom) == :bare
  expect dusty.mopped(:a).swept(:a).mopped(:a).seen_by(:broom) == :mud
}

test "a mop watches a spill vanish, whatever was under it" {
  wet = Square.new(each(false, true), true)
  expect wet.swept(:a).seen_by(:mop) == :spill
  expect wet.mopped(:a).seen_by(:mop) == :bare
}
