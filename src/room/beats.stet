// A dance's clock: the steps that it waits for, its beats and its end.
part of room

// This takes no Mail, because nobody is to hear of a choice before the beat is played.
pub fn Room.choose(edit self, seat: Seat, step: Step) {
  claim succeeds == ((old self).game() is some(game) and game.dance.is_turn_of(seat))
  claim before Dance.choose(_, chooser, chosen) { chooser == seat and chosen == step }
  claim if succeeds { Dance.choose returned true }

  if not @is_dancing(seat) { fail Refusal.not_dancing }
  :dancing(round) = edit @phase else panic("there's no dance")
  if not round.game.choose(seat, step) { fail Refusal.not_your_turn }
}

// Whether a dancer who is still here has a step to choose, and time left to choose it.
spec fn Room.is_waiting(self, now: MonotonicTime) -> Bool {
  @game() is some(game)
    and not @is_due(now)
    and any seat, _ in @members { game.dance.is_turn_of(seat) }
}

spec fn Room.beats_left(self) -> Int {
  if @game() is some(game) { 36 - game.dance.beats_played } else { 0 }
}

// Nobody waits for the house, or for a dancer who has left.
fn Room.has_every_choice(self) -> Bool {
  @game() is some(game) and not @dancers().any(seat => game.dance.awaits(seat))
}

fn Room.is_time_for_beat(self, now: MonotonicTime) -> Bool {
  claim result == (@game() is not none and not @is_waiting(now))

  @game() is not none and (@has_every_choice() or @is_due(now))
}

fn Room.play_beats(edit self, edit mail: Mail, cue: Cue) {
  claim terminates
  claim not @is_time_for_beat(cue.now)
  claim before Room.play_beat(room, _, _) { (old self).is_deserted() or not room.is_deserted() }
  claim identical(after_beats(old self, old mail, cue), some(World { room: self, mail }))
  claim if (old self).is_time_for_beat(cue.now) {
    @beats_left() < (old self).beats_left()
      and (@game() is none or @due_time() == cue.now + cue.beat_time)
  } else {
    identical(self, old self) and mail == old mail
  }

  while @is_time_for_beat(cue.now) {
    decreases @beats_left()
    invariant (old self).is_deserted() or not @is_deserted()
    invariant identical(after_beats(self, mail, cue), after_beats(old self, old mail, cue))
    invariant (identical(self, old self) and mail == old mail)
      or ((old self).is_time_for_beat(cue.now)
        and @beats_left() < (old self).beats_left()
        and (@game() is none or @due_time() == cue.now + cue.beat_time))

    @play_beat(edit mail, cue)
  }
}

fn Room.play_beat(edit self, edit mail: Mail, cue: Cue) {
  claim @beats_left() == (old self).beats_left() - 1
  claim identical(@members, old @members)
  claim @game() is none or identical(@cut_ins(), (old self).cut_ins())
  claim @game() is none or @due_time() == cue.now + cue.beat_time
  claim @game() is none or every seat: Seat { @is_dancing(seat) == (old self).is_dancing(seat) }
  claim (old self).is_deserted() or not @is_deserted()
  claim every seat, _ in @members {
    if @game() is none or @is_dancing(seat) { @view(seat) returns _ }
  }

  // The house chooses for no person, even one who cut in on this beat.
  claim before Game.choose_for_house(_, seats, _) {
    every seat, _ in old @members { not seats.has(seat) }
  }

  // The whole room hears the news, and the last beat's scores.
  claim (old self).game() is some(game)
    and game.after_house(@house, cue.chance) is some(chosen)
    and chosen.after_beat() is some((next, text))
    and (if next.dance.is_over() { @game() is none } else { @game() == next })
    and every guest: GuestId {
      mail.sent_to(guest)
        == (old mail).sent_to(guest) + match @seat_of(guest) {
          none => ""
          some(seat) if @game() is none => "\n{text}\n{@view(seat)}"
          some(seat) if @is_dancing(seat) => "\n{text}{@view(seat)}"
          some(_) => "\n{text}"
        }
    }

  :dancing(round) = edit @phase else panic("there's no dance")

  // Nothing that a house dancer goes by changes during a beat, so choosing now is the same as
  // choosing at its start. It also means that a room never holds an unplayed step of the house's.
  round.game.choose_for_house(@house, cue.chance)
  text = round.game.play_beat()
  round.beat_ends = cue.now + cue.beat_time
  is_over = round.game.dance.is_over()
  @announce(edit mail, "\n{text}")
  if is_over { @end_dance(edit mail) } else { @show_dancers(edit mail) }
}

pub fn Room.abandon_dance(edit self, edit mail: Mail, why: Str) {
  @announce(edit mail, "{why}, and the music stops.\n")
  @end_dance(edit mail)
}

fn Room.end_dance(edit self, edit mail: Mail) {
  claim identical(self, Room { ..old self, phase: :gathering })
  claim every seat, _ in @members { @view(seat) returns _ }
  claim every guest: GuestId {
    mail.sent_to(guest)
      == (old mail).sent_to(guest)
        + if @seat_of(guest) is some(seat) { "\n" + @view(seat) } else { "" }
  }

  @phase = :gathering
  for seat, _ in @members {
    invariant every guest: GuestId {
      mail.sent_to(guest)
        == (old mail).sent_to(guest)
          + if @seat_of(guest) is some(own) and not _rest.has(own) { "\n" + @view(own) } else { "" }
    }

    @show(edit mail, seat, "\n")
  }
}
