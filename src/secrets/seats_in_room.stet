// Lemmas for the proofs beside this file. Who gets a seat, whether a person or the house, depends
// on neither the dirt nor an unplayed step.
part of room

// `invite` and `dismiss` do the same in two rooms whose games have the same couples.
proof fn house_seats_ignore_game(
  a: World,
  b: World,
  act: Act,
  a_cue: Cue,
  b_cue: Cue,
  guest: GuestId,
) {
  (a_next, b_next) = (a.after(act, a_cue), b.after(act, b_cue))

  require act is :invite(_, _) | :dismiss(_)
  require a.room.differs_only_in_game(b.room)
  require every seat: Seat { a.room.is_dancing(seat) == b.room.is_dancing(seat) }
  require a.mail.sent_to(guest) == b.mail.sent_to(guest)

  claim say_the_same(a_next, b_next, guest)
  claim if (a_next, b_next) is (some(x), some(y)) {
    identical(x.room.phase, a.room.phase)
      and identical(Room { ..x.room, phase: b.room.phase }, y.room)
  }

  prove every seat: Seat { a.room.hears_of(guest, seat) == b.room.hears_of(guest, seat) }
  if act is :invite(seat, team) {
    rival = if team is none and a.room.game() is none {
      a.room.rival_to_invite(seat.team)
    } else {
      none
    }

    invited = a.room.empty_seats(team else seat.team, rival)
    prove a.room.word_of_house(guest, invited, "has arrived")
      == b.room.word_of_house(guest, invited, "has arrived")
  }
}

// A newcomer is offered the same seat in two rooms whose games have the same couples, and are on
// the same beat.
proof fn seating_ignores_game(a: Room, b: Room, newcomer: GuestId, wish: Wish) {
  require a.differs_only_in_game(b)
  require every seat: Seat { a.is_dancing(seat) == b.is_dancing(seat) }
  require a.game()?.dance.beats_played == b.game()?.dance.beats_played

  claim a.free_seat(wish) == b.free_seat(wish)
  claim a.house_seat(newcomer, wish) == b.house_seat(newcomer, wish)
  claim a.why_no_seat(newcomer, wish) == b.why_no_seat(newcomer, wish)

  // The empty seats that are open are the same, and so are the house's that give way.
  filter_same(
    all_seats(),
    seat => wish.allows(seat) and not a.is_taken(seat) and not a.is_dancing(seat),
    seat => wish.allows(seat) and not b.is_taken(seat) and not b.is_dancing(seat),
  )
  prove every seat: Seat {
    a.cut_in_refusal(newcomer, wish, seat) == b.cut_in_refusal(newcomer, wish, seat)
  }

  prove identical(a.house_seats_for(wish), b.house_seats_for(wish))
  filter_same(
    a.house_seats_for(wish),
    seat => a.cut_in_refusal(newcomer, wish, seat) is none,
    seat => b.cut_in_refusal(newcomer, wish, seat) is none,
  )
}

// `join` gives the same refusal, or makes the same change, in two rooms whose games have the same
// couples and are on the same beat.
proof fn joining_ignores_game(
  a: World,
  b: World,
  newcomer: GuestId,
  wish: Wish,
  a_cue: Cue,
  b_cue: Cue,
) {
  (a_next, b_next) = (a.after(:join(newcomer, wish), a_cue), b.after(:join(newcomer, wish), b_cue))

  require a.room.differs_only_in_game(b.room)
  require every seat: Seat { a.room.is_dancing(seat) == b.room.is_dancing(seat) }
  require a.room.game()?.dance.beats_played == b.room.game()?.dance.beats_played

  claim if (a_next, b_next) is (some(x), some(y)) {
    x.refusal == y.refusal
      and x.room.differs_only_in_game(y.room)
      and identical(y.room.game(), b.room.game())
  }

  maps_go_by_entries()
  unfold Room.join
  seating_ignores_game(a.room, b.room, newcomer, wish)
  if (a_next, b_next) is (some(x), some(y)) {
    prove x.refusal == y.refusal
    prove x.room.seat_of(newcomer) == y.room.seat_of(newcomer)
  }
}
