// Proves that a house dancer's steps don't depend on dirt that its tool mustn't see.
part of room

spec fn Twins.house_holds_only_own_tool(self) -> Bool {
  every seat in @a.room.house { seat.tool == @tool }
}

// What `dirt_stays_hidden` supposes of the house is always so, unless a house dancer holds the
// other tool. In particular, it's so in a room that has only people.
pub proof fn house_ignores_other_dirt(twins: Twins) {
  require twins.differ_only_in_other_dirt(), twins.house_holds_only_own_tool()

  claim twins.house_dances_alike()

  prove twins.a.room.is_deserted() == twins.b.room.is_deserted()

  // First come the beats that are due, and then the opening of any new dance.
  due_steps_ignore_other_dirt(twins)
  due_beats_hide_dirt(twins)
  if twins.a.after_dancing(twins.cue) is some(x)
      and twins.b.after_dancing(twins.b_cue()) is some(y)
      and twins.gathered() is some(next) {
    gathering_hides_dirt(Twins { ..twins, a: x, b: y })
    due_steps_ignore_other_dirt(next)
  }
}

proof fn due_steps_ignore_other_dirt(twins: Twins) {
  require twins.differ_only_in_other_dirt(), twins.house_holds_only_own_tool()
  decreases twins.a.room.beats_left()

  claim twins.have_same_house_steps()

  if twins.a.room.owes_a_beat(twins.cue.now)
      and (twins.a.room.game(), twins.b.room.game()) is (some(one), some(another)) {
    game.own_kind_steps_alike(one, another, twins.a.room.house, twins.cue.chance, twins.tool)
    if after_beat(twins.a.room, twins.a.mail, twins.cue) is some(x)
        and after_beat(twins.b.room, twins.b.mail, twins.b_cue()) is some(y) {
      beat_hides_dirt(twins)
      due_steps_ignore_other_dirt(Twins { ..twins, a: x, b: y })
    }
  }
}
