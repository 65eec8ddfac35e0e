// What a seated guest is shown.
part of room

// Sends a seat's view to the guest who holds it. The floor is drawn in no other way.
pub fn Room.show(self, edit mail: Mail, seat: Seat, preface: Str = "") {
  claim every guest: GuestId {
    mail.sent_to(guest)
      == (old mail).sent_to(guest)
        + if @seat_of(guest) == seat { preface + @view(seat) } else { "" }
  }

  // Like the other `returns _` claims here, this lets the proofs in secrets/ use the one above.
  claim @view(seat) returns _

  // Only a dancer is shown any dirt, and only their own kind.
  claim before Square.seen_by(_, tool) { tool == seat.tool and @is_dancing(seat) }

  mail.send(@members[seat].guest, preface + @view(seat))
}

// A dancer sees the floor. Anyone else sees only who is here.
fn Room.view(self, seat: Seat) -> Text {
  if @game() is some(game) and @is_dancing(seat) { return game.screen(seat) }
  @roll_call(seat, @game() is not none)
}

fn Room.roll_call(self, seat: Seat, is_under_way: Bool) -> Text {
  present = all_seats().filter(each => @is_taken(each))
  names = present.map(each => each.title() + @badge(each))
  status = if is_under_way {
    "A dance is under way."
  } else if @phase is :last_call(_) and @can_dance() {  // A newcomer may have just put it off.
    "Last call! The couples who are ready start within {last_call_time}."
  } else if @ready_teams().size >= 2 and not @can_dance() {
    "A dance needs a person in a ready couple."
  } else {
    "A dance needs two couples who are ready."
  }

  prompt = if @is_ready(seat) { "" } else { "> Say ready to be in the next dance.\n" }
  is_short = Team.all.count(team => @seats_taken(team) == 2) < 2 or not @is_taken(seat.partner())
  hint = if is_short and not is_under_way { "> Short of dancers? Say invite.\n" } else { "" }
  "Here: {names.join(", ")}.\n{status}\n{prompt}{hint}"
}

fn Room.badge(self, seat: Seat) -> Str {
  if @house.has(seat) { " (house)" } else if @is_ready(seat) { " (ready)" } else { "" }
}

fn Room.show_dancers(self, edit mail: Mail) {
  claim every seat, _ in @members { not @is_dancing(seat) or @view(seat) returns _ }
  claim every guest: GuestId {
    mail.sent_to(guest)
      == (old mail).sent_to(guest)
        + if @seat_of(guest) is some(seat) and @is_dancing(seat) { @view(seat) } else { "" }
  }

  for seat, _ in @members {
    invariant every own, _ in @members {
      _rest.has(own) or not @is_dancing(own) or @view(own) returns _
    }

    invariant every guest: GuestId {
      mail.sent_to(guest)
        == (old mail).sent_to(guest)
          + if @seat_of(guest) is some(own) and not _rest.has(own) and @is_dancing(own) {
            @view(own)
          } else {
            ""
          }
    }

    if @is_dancing(seat) { @show(edit mail, seat) }
  }
}
