// Proves that the house's comings and goings tell no secret.
part of room

// Of a game, `invite` and `dismiss` go only by who is in it.
proof fn house_seats_ignore_game(
  a: World,
  b: World,
  act: Act,
  a_cue: Cue,
  b_cue: Cue,
  guest: GuestId,
) {
  (a_next, b_next) = (a.after(act, a_cue), b.after(act, b_cue))

  require act is :invite(_, _) | :dismiss(_)
  require a.room.differs_only_in_game(b.room)
  require every seat: Seat { a.room.is_dancing(seat) == b.room.is_dancing(seat) }
  require a.mail.sent_to(guest) == b.mail.sent_to(guest)

  claim say_the_same(a_next, b_next, guest)
  claim if (a_next, b_next) is (some(x), some(y)) {
    identical(x.room.phase, a.room.phase)
      and identical(Room { ..x.room, phase: b.room.phase }, y.room)
  }

  prove a.room.seat_of(guest) == b.room.seat_of(guest)
  prove every seat: Seat { a.room.hears_of(guest, seat) == b.room.hears_of(guest, seat) }
  if act is :invite(seat, team) {
    rival = if team is none and a.room.game() is none {
      a.room.rival_to_invite(seat.team)
    } else {
      none
    }

    invited = a.room.empty_seats(team else seat.team, rival)
    prove a.room.word_of_house(guest, invited, "has arrived")
      == b.room.word_of_house(guest, invited, "has arrived")
  }
}

// The seat that `join` gives goes only by that, and by which beat it is.
proof fn seating_ignores_game(a: Room, b: Room, newcomer: GuestId, wish: Wish) {
  require a.differs_only_in_game(b)
  require every seat: Seat { a.is_dancing(seat) == b.is_dancing(seat) }
  require a.game()?.dance.beats_played == b.game()?.dance.beats_played

  claim a.free_seat(wish) == b.free_seat(wish)
  claim a.house_seat(newcomer, wish) == b.house_seat(newcomer, wish)
  claim a.why_no_seat(newcomer, wish) == b.why_no_seat(newcomer, wish)
}

// So `join` gives the same refusal in both rooms, or makes the same change.
proof fn joining_ignores_game(
  a: World,
  b: World,
  newcomer: GuestId,
  wish: Wish,
  a_cue: Cue,
  b_cue: Cue,
) {
  (a_next, b_next) = (a.after(:join(newcomer, wish), a_cue), b.after(:join(newcomer, wish), b_cue))

  require a.room.differs_only_in_game(b.room)
  require every seat: Seat { a.room.is_dancing(seat) == b.room.is_dancing(seat) }
  require a.room.game()?.dance.beats_played == b.room.game()?.dance.beats_played

  claim if (a_next, b_next) is (some(x), some(y)) {
    x.refusal == y.refusal
      and x.room.differs_only_in_game(y.room)
      and identical(y.room.game(), b.room.game())
  }

  maps_go_by_entries()
  unfold Room.join
  seating_ignores_game(a.room, b.room, newcomer, wish)
  if (a_next, b_next) is (some(x), some(y)) {
    prove x.refusal == y.refusal
    prove x.room.seat_of(newcomer) == y.room.seat_of(newcomer)
  }
}

spec fn Twins.house_holds_only_own_tool(self) -> Bool {
  every seat in @a.room.house { seat.tool == @tool }
}

// What `dirt_stays_hidden` supposes of the house is always so, unless a house dancer holds the
// other tool. In particular, it's so in a room that has only people.
pub proof fn house_ignores_other_dirt(twins: Twins) {
  require twins.differ_only_in_other_dirt(), twins.house_holds_only_own_tool()

  claim twins.house_dances_alike()

  prove twins.a.room.is_deserted() == twins.b.room.is_deserted()

  // First come the beats that are due, and then the opening of any new dance.
  due_steps_ignore_other_dirt(twins)
  due_beats_hide_dirt(twins)
  if twins.a.after_dancing(twins.cue) is some(x)
      and twins.b.after_dancing(twins.b_cue()) is some(y)
      and twins.gathered() is some(next) {
    gathering_hides_dirt(Twins { ..twins, a: x, b: y })
    due_steps_ignore_other_dirt(next)
  }
}

proof fn due_steps_ignore_other_dirt(twins: Twins) {
  require twins.differ_only_in_other_dirt(), twins.house_holds_only_own_tool()
  decreases twins.a.room.beats_left()

  claim twins.have_same_house_steps()

  if twins.a.room.owes_a_beat(twins.cue.now)
      and (twins.a.room.game(), twins.b.room.game()) is (some(one), some(another)) {
    game.own_kind_steps_alike(one, another, twins.a.room.house, twins.cue.chance, twins.tool)
    if after_beat(twins.a.room, twins.a.mail, twins.cue) is some(x)
        and after_beat(twins.b.room, twins.b.mail, twins.b_cue()) is some(y) {
      beat_hides_dirt(twins)
      due_steps_ignore_other_dirt(Twins { ..twins, a: x, b: y })
    }
  }
}
