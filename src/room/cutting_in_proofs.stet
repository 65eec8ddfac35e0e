// Proves that nobody can wreck a dance by cutting in and leaving. World and Act are in
// secrets/worlds.stet.
part of room

// Once a seat has been cut in on, no command empties it, or offers it again on that beat.
pub proof fn commands_keep_cut_ins(world: World, act: Act, cue: Cue, seat: Seat) {
  require act is not :advance | :abandon(_), world.room.cut_ins().last_beats.has(seat)

  claim if world.after(act, cue) is some(next) {
    next.room.cut_ins().last_beats.has(seat)
      and next.room.is_taken(seat)
      and (next.room.had_cut_in_this_beat(seat) or not world.room.had_cut_in_this_beat(seat))
  } by {
    cases act
  }
}
