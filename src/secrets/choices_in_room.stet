// Proves that nothing a room tells anyone depends on a step that's chosen but not yet played.
part of room

spec fn Room.differs_only_in_choices(self, other: Room) -> Bool {
  @differs_only_in_game(other) and match (@game(), other.game()) {
    (some(a), some(b)) => a.differs_only_in_choices(b)
    (none, none) => true
    else => false
  }
}

spec fn differ_only_in_choices(a: World?, b: World?) -> Bool {
  (some(one), some(another)) = (a, b) else return true
  one.room.differs_only_in_choices(another.room)
}

// Choosing one step looks just like choosing another. It's the hall that confirms it to the
// chooser.
pub proof fn choosing_tells_nothing(
  a: World,
  b: World,
  seat: Seat,
  a_step: Step,
  b_step: Step,
  cue: Cue,
  guest: GuestId,
) {
  (a_next, b_next) = (a.after(:choose(seat, a_step), cue), b.after(:choose(seat, b_step), cue))

  require a.room.differs_only_in_choices(b.room), a.mail.sent_to(guest) == b.mail.sent_to(guest)

  claim differ_only_in_choices(a_next, b_next)
  claim say_the_same(a_next, b_next, guest)

  unfold Room.choose
  views_hide_choices(a.room, b.room, guest)
}

// Rooms that differ only in unplayed steps tell a guest the same, whatever anyone does, until the
// beat is played.
pub proof fn choices_stay_hidden(a: World, b: World, act: Act, cue: Cue, guest: GuestId) {
  require a.room.differs_only_in_choices(b.room), a.mail.sent_to(guest) == b.mail.sent_to(guest)
  require act is not :advance or a.room.is_waiting(cue.now)

  claim if a.after(act, cue) returns a_next and b.after(act, cue) returns b_next {
    differ_only_in_choices(a_next, b_next) and say_the_same(a_next, b_next, guest)
  }

  if act is :advance {
    prove b.room.is_waiting(cue.now)
  } else if act is :choose(seat, step) {
    choosing_tells_nothing(a, b, seat, step, step, cue, guest)
  } else if act is :join(newcomer, wish) {
    joining_hides_choices(a, b, newcomer, wish, cue, guest)
  } else if act is :invite(_, _) | :dismiss(_) {
    views_hide_choices(a.room, b.room, guest)
    house_seats_ignore_game(a, b, act, cue, cue, guest)
  } else {
    commands_hide_choices(a, b, act, cue, guest)
  }
}

proof fn views_hide_choices(a: Room, b: Room, guest: GuestId) {
  require a.differs_only_in_choices(b)

  claim a.seat_of(guest) == b.seat_of(guest)
  claim every seat: Seat { a.is_dancing(seat) == b.is_dancing(seat) }
  claim every seat: Seat {
    a.game()?.dance.is_turn_of(seat) == b.game()?.dance.is_turn_of(seat)
  }

  claim if a.seat_of(guest) is some(seat) { a.view(seat) == b.view(seat) }

  if (a.game(), b.game()) is (some(one), some(another)) {
    if a.seat_of(guest) is some(seat) and a.is_dancing(seat) {
      game.screens_hide_choices(one, another, seat)
    }
  }
}

proof fn commands_hide_choices(a: World, b: World, act: Act, cue: Cue, guest: GuestId) {
  (a_next, b_next) = (a.after(act, cue), b.after(act, cue))

  require a.room.differs_only_in_choices(b.room), a.mail.sent_to(guest) == b.mail.sent_to(guest)
  require act is not :advance | :choose(_, _) | :join(_, _) | :invite(_, _) | :dismiss(_)

  claim differ_only_in_choices(a_next, b_next)
  claim say_the_same(a_next, b_next, guest) by { cases act }

  views_hide_choices(a.room, b.room, guest)
  if (a_next, b_next) is (some(x), some(y)) { views_hide_choices(x.room, y.room, guest) }
}

proof fn joining_hides_choices(
  a: World,
  b: World,
  newcomer: GuestId,
  wish: Wish,
  cue: Cue,
  guest: GuestId,
) {
  (a_next, b_next) = (a.after(:join(newcomer, wish), cue), b.after(:join(newcomer, wish), cue))

  require a.room.differs_only_in_choices(b.room), a.mail.sent_to(guest) == b.mail.sent_to(guest)

  claim differ_only_in_choices(a_next, b_next)
  claim say_the_same(a_next, b_next, guest)

  views_hide_choices(a.room, b.room, guest)
  joining_ignores_game(a, b, newcomer, wish, cue, cue)
  if (a_next, b_next) is (some(x), some(y)) { views_hide_choices(x.room, y.room, guest) }
}
