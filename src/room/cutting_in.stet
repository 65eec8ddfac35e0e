// The rules of cutting in on a dance that's under way. Only a house dancer's seat can be cut in on,
// since an empty one in a dance is closed. Outside a dance, a house dancer gives way to anyone.
part of room

// What those rules have to remember of one dance.
data CutIns {
  last_beats: Map<Seat, Int> = Map(),   // The beat on which each seat was last cut in on.
  leavers: Map<GuestId, Tool> = Map(),  // Who left the dance, and with which tool.
}

// Why a guest can't take this house dancer's seat, or none if they can.
fn Room.cut_in_refusal(self, guest: GuestId, wish: Wish, seat: Seat) -> Refusal? {
  :dancing(round) = @phase else return none

  // A seat changes hands once a beat, or a stranger could flood the dancers by coming and going.
  if round.cut_ins.last_beats.get(seat) == round.game.dance.beats_played { return :no_seat }

  // A house dancer who sits the dance out has no dirt to show.
  if not @is_dancing(seat) { return none }

  // Someone who left has seen one kind of dirt, so they can come back only with the same tool.
  if round.cut_ins.leavers.get(guest) == seat.tool.other() { return :no_seat }

  // They aren't known on a new connection, so everyone has to name their tool.
  if wish.tool is none { :no_tool_named } else { none }
}

// The house takes its seat back from someone who cut in, so that nobody can wreck a couple.
fn Room.goes_back_to_house(self, seat: Seat) -> Bool {
  @phase is :dancing(round) and round.cut_ins.last_beats.has(seat)
}

fn Room.note_arrival(edit self, seat: Seat) {
  proved require @members.has(seat)

  if @is_dancing(seat) and edit @phase is :dancing(round) {
    round.cut_ins.last_beats[seat] = round.game.dance.beats_played
  }
}

fn Room.note_leaver(edit self, guest: GuestId, seat: Seat) {
  if @is_dancing(seat) and edit @phase is :dancing(round) {
    round.cut_ins.leavers[guest] = seat.tool
  }
}

pub fn Room.leavers(self) -> List<GuestId> {
  if @phase is :dancing(round) { round.cut_ins.leavers.keys() } else { [] }
}

// This is only for a guest who can never come back.
pub fn Room.forget(edit self, leaver: GuestId) {
  if edit @phase is :dancing(round) { round.cut_ins.leavers.swap_remove(leaver) }
}

// The rest is how claims speak of those rules.

spec fn Room.cut_ins(self) -> CutIns {
  if @phase is :dancing(round) { round.cut_ins } else { CutIns {} }
}

spec fn Room.had_cut_in_this_beat(self, seat: Seat) -> Bool {
  @game() is some(game) and @cut_ins().last_beats.get(seat) == game.dance.beats_played
}

spec fn Room.would_show_other_dirt(self, seat: Seat, guest: GuestId) -> Bool {
  @is_dancing(seat) and @cut_ins().leavers.get(guest) is some(tool) and tool != seat.tool
}

spec fn Room.gives_way(self, seat: Seat, guest: GuestId) -> Bool {
  @house.has(seat) and not @would_show_other_dirt(seat, guest) and not @had_cut_in_this_beat(seat)
}
