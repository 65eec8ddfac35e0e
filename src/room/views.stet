// What a seated guest is shown.
part of room

// Sends a seat's view to the guest who holds it. The floor is drawn in no other way.
pub fn Room.show(self, edit mail: Mail, seat: Seat, preface: Str = "") {
  claim every guest: GuestId {
    mail.sent_to(guest)
      == (old mail).sent_to(guest)
        + if @seat_of(guest) == seat { preface + @view(seat) } else { "" }
  }

  // Like the other `returns _` claims here, this lets the proofs in secrets/ use the one above.
  claim @view(seat) returns _

  // Only a dancer is shown any dirt, and only their own kind.
  claim before Square.seen_by(_, tool) { tool == seat.tool and @is_dancing(seat) }

  mail.send(@members[seat].guest, preface + @view(seat))
}

// A dancer sees the floor. Anyone else sees only who is here.
fn Room.view(self, seat: Seat) -> Text {
  if @game() is some(game) and @is_dancing(seat) { return game.screen(seat) }
  @roll_call() + @status() + @hints(seat)
}

fn Room.roll_call(self) -> Text {
  present = all_seats().filter(seat => @is_taken(seat))
  "Here: {present.map(seat => seat.title() + @badge(seat)).join(", ")}.\n"
}

fn Room.badge(self, seat: Seat) -> Str {
  if @house.has(seat) { " (house)" } else if @is_ready(seat) { " (ready)" } else { "" }
}

// What the room is waiting for. A view may be drawn just before the phase catches up with the
// seats: a newcomer's can come in a last call that's about to be put off, and the one that closes a
// dance can come when nothing is lacking for the next.
fn Room.status(self) -> Text {
  match (@phase, @lack()) {
    (:dancing(_), _) => "A dance is under way.\n"
    (:last_call(_), none) => "Last call! The couples who are ready start within {last_call_time}.\n"
    (_, some(:person)) => "A dance needs a person in a ready couple.\n"
    (_, some(:two_couples)) | (:gathering, none) => "A dance needs two couples who are ready.\n"
  }
}

fn Room.hints(self, seat: Seat) -> Text {
  var hints = ""
  if not @is_ready(seat) { hints.add("> Say ready to be in the next dance.\n") }
  if @phase is not :dancing(_) and @is_short_of_dancers(seat) {
    hints.add("> Short of dancers? Say invite.\n")
  }

  hints
}

fn Room.is_short_of_dancers(self, seat: Seat) -> Bool {
  Team.all.count(team => @seats_taken(team) == 2) < 2 or not @is_taken(seat.partner())
}

fn Room.show_dancers(self, edit mail: Mail) {
  claim every seat, _ in @members { not @is_dancing(seat) or @view(seat) returns _ }
  claim every guest: GuestId {
    mail.sent_to(guest)
      == (old mail).sent_to(guest)
        + if @seat_of(guest) is some(seat) and @is_dancing(seat) { @view(seat) } else { "" }
  }

  for seat, _ in @members {
    invariant every own, _ in @members {
      _rest.has(own) or not @is_dancing(own) or @view(own) returns _
    }

    invariant every guest: GuestId {
      mail.sent_to(guest)
        == (old mail).sent_to(guest)
          + if @seat_of(guest) is some(own) and not _rest.has(own) and @is_dancing(own) {
            @view(own)
          } else {
            ""
          }
    }

    if @is_dancing(seat) { @show(edit mail, seat) }
  }
}
