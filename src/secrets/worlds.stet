// A room's methods, in a form that a claim can call. The proofs beside this file do the same thing
// in two worlds that differ only in a secret, and compare what a guest is told. To a proof, a call
// that panics gives none. The server runs none of this.
part of room

// Everything that the hall does to a room. Add a case for each new public method that changes a
// room or sends mail.
pub type Act =
  | join(GuestId, Wish)
  | leave(Seat)
  | forget(GuestId)
  | ready(Seat)
  | invite(Seat, Team?)
  | dismiss(Team?)
  | choose(Seat, Step)
  | look(Seat)
  | abandon(Text)
  | advance

pub data World { room: Room, mail: Mail, refusal: Refusal? = none }

fn World.after(self, act: Act, cue: Cue) -> World? {
  var room = @room, mail = @mail
  {
    match act {
      :join(guest, wish) => _ = room.join(edit mail, guest, wish)
      :leave(seat) => room.leave(edit mail, seat)
      :forget(leaver) => room.forget(leaver)
      :ready(seat) => room.mark_ready(edit mail, seat)
      :invite(seat, team) => room.invite(edit mail, seat, team)
      :dismiss(team) => room.dismiss(edit mail, team)
      :choose(seat, step) => room.choose(seat, step)
      :look(seat) => room.show(edit mail, seat)
      :abandon(why) => room.abandon_dance(edit mail, why)
      :advance => room.advance(edit mail, cue)
    }
  } catch refusal {
    return World { room, mail, refusal }
  }

  World { room, mail }
}

fn after_beat(take room: Room, take mail: Mail, cue: Cue) -> World? {
  room.play_beat(edit mail, cue)
  World { room, mail }
}

fn after_gathering(take room: Room, take mail: Mail, cue: Cue) -> World? {
  room.gather(edit mail, cue)
  World { room, mail }
}

spec fn Room.owes_a_beat(self, now: MonotonicTime) -> Bool {
  @game() is not none and not @is_waiting(now)
}

spec fn after_beats(room: Room, mail: Mail, cue: Cue) -> World? {
  decreases room.beats_left()

  claim if result is some(last) { identical(last.room.house, room.house) }

  if not room.owes_a_beat(cue.now) { return World { room, mail } }
  next = try after_beat(room, mail, cue)
  after_beats(next.room, next.mail, cue)
}

spec fn Room.is_deserted(self) -> Bool {
  @game() is not none and every seat, _ in @members { not @is_dancing(seat) }
}

spec fn World.after_dancing(self, cue: Cue) -> World? {
  if @room.is_deserted() {
    @after(:abandon("The dancers have all gone"), cue)
  } else {
    after_beats(@room, @mail, cue)
  }
}

spec fn World.after_advancing(self, cue: Cue) -> World? {
  next = try @after_dancing(cue)
  if next.room.game() is not none { return next }
  gathered = try after_gathering(next.room, next.mail, cue)
  after_beats(gathered.room, gathered.mail, cue)
}

proof fn advances_in_stages(world: World, cue: Cue) {
  claim if world.after(:advance, cue) is some(last) {
    identical(some(last), world.after_advancing(cue))
  }

  unfold Room.advance
  if world.after(:advance, cue) is not none {
    prove world.after_dancing(cue) is not none by { cases world.room.is_deserted() }
  }
}

// Whether two rooms are the same, but perhaps for the game that both have under way.
spec fn Room.differs_only_in_game(self, other: Room) -> Bool {
  identical(Room { ..self, phase: other.phase }, other) and match (@phase, other.phase) {
    (:dancing(a), :dancing(b)) => identical(Round { ..a, game: b.game }, b)
    else => identical(@phase, other.phase)
  }
}

spec fn say_the_same(a: World?, b: World?, guest: GuestId) -> Bool {
  (some(one), some(another)) = (a, b) else return true
  one.refusal == another.refusal and one.mail.sent_to(guest) == another.mail.sent_to(guest)
}
