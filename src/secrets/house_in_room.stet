// Proves that the house's comings and goings tell no secret.
part of room

// Of a game, `invite` and `dismiss` go only by who is in it.
proof fn house_seats_ignore_game(
  a: World,
  b: World,
  act: Act,
  a_cue: Cue,
  b_cue: Cue,
  guest: GuestId,
) {
  (a_next, b_next) = (a.after(act, a_cue), b.after(act, b_cue))

  require act is :invite(_, _) | :dismiss(_)
  require identical(Room { ..a.room, game: b.room.game }, b.room)
  require (a.room.game is none) == (b.room.game is none)
  require every seat: Seat { a.room.is_dancing(seat) == b.room.is_dancing(seat) }
  require a.mail.sent_to(guest) == b.mail.sent_to(guest)

  claim say_the_same(a_next, b_next, guest)
  claim if (a_next, b_next) is (some(x), some(y)) {
    identical(x.room.game, a.room.game) and identical(Room { ..x.room, game: b.room.game }, y.room)
  }

  prove a.room.seat_of(guest) == b.room.seat_of(guest)
  prove every seat: Seat { a.room.hears_of(guest, seat) == b.room.hears_of(guest, seat) }
  if act is :invite(seat, team) {
    prove a.room.rival_to_invite(seat.team) == b.room.rival_to_invite(seat.team)
    rival = if team is none and a.room.game is none {
      a.room.rival_to_invite(seat.team)
    } else {
      none
    }

    invited = a.room.empty_seats(team else seat.team, rival)
    prove invited == b.room.empty_seats(team else seat.team, rival)
    prove a.room.word_of_house(guest, invited, "has arrived")
      == b.room.word_of_house(guest, invited, "has arrived")
  }
}
