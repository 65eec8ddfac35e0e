// People's comings and goings.
part of room

spec fn Room.is_open(self, seat: Seat) -> Bool {
  not @members.has(seat) and not @house.has(seat) and not @is_dancing(seat)
}

pub fn Room.join(edit self, edit mail: Mail, guest: GuestId, wish: Wish) -> Seat {
  require every _, member in @members { member.guest != guest }

  spec before = old self
  spec has_empty_seat = any seat: Seat { wish.allows(seat) and before.is_open(seat) }
  spec has_house_seat = any seat: Seat { wish.allows(seat) and before.gives_way(seat, guest) }

  claim succeeds
    == (has_empty_seat or any seat: Seat {
      wish.allows(seat)
        and before.gives_way(seat, guest)
        and (wish.tool == seat.tool or not before.is_dancing(seat))
    })

  claim (fails :no_tool_named) == (fails and has_house_seat)
  claim if fails { identical(self, before) and mail == old mail }
  claim if succeeds {
    wish.allows(result)
      and if has_empty_seat { before.is_open(result) } else { before.gives_way(result, guest) }
  }

  claim if succeeds { @seat_of(guest) == result and not @is_ready(result) }
  claim if succeeds and @is_dancing(result) { @had_cut_in_this_beat(result) }

  // No person loses their seat, and a beat that was waiting for someone still is.
  claim every seat, member in before.members { @members.get(seat) == member }
  claim every now: MonotonicTime { not before.is_waiting(now) or @is_waiting(now) }

  // The newcomer gets only their view, and no news of their own arrival.
  claim if succeeds { @view(result) returns _ }
  claim if succeeds {
    every other: GuestId {
      mail.sent_to(other)
        == (old mail).sent_to(other)
          + if other == guest {
            "You are {result.title()} in {@name}.\n{@view(result)}".bytes
          } else {
            before.word_of_newcomer(other, result)
          }
    }
  }

  seat = @free_seat(wish) else @house_seat(guest, wish) else fail @why_no_seat(guest, wish)
  if @house.has(seat) { @tell_of(edit mail, seat, "(house) has left") }
  @tell_of(edit mail, seat, "has arrived")
  @house.swap_remove(seat)
  @members[seat] = Member { guest }
  @note_arrival(seat)
  @show(edit mail, seat, "You are {seat.title()} in {@name}.\n")
  seat
}

// Prefers a seat that completes a couple. A seat in the dance stays closed even if it's empty, or a
// broom could come back as a mop and see both kinds of dirt.
fn Room.free_seat(self, wish: Wish) -> Seat? {
  free =
    all_seats().filter(seat => wish.allows(seat) and not @is_taken(seat) and not @is_dancing(seat))
  free.first_where(seat => @is_taken(seat.partner())) else free.first()
}

// Prefers a seat whose partner is a person.
fn Room.house_seat(self, guest: GuestId, wish: Wish) -> Seat? {
  offered = @house_seats_for(wish).filter(seat => @cut_in_refusal(guest, wish, seat) is none)
  offered.first_where(seat => @members.has(seat.partner())) else offered.first()
}

fn Room.why_no_seat(self, guest: GuestId, wish: Wish) -> Refusal {
  would_tool_help =
    @house_seats_for(wish).any(seat => @cut_in_refusal(guest, wish, seat) == :no_tool_named)
  if would_tool_help { :no_tool_named } else { :no_seat }
}

fn Room.house_seats_for(self, wish: Wish) -> List<Seat> {
  all_seats().filter(seat => wish.allows(seat) and @house.has(seat))
}

pub fn Room.leave(edit self, edit mail: Mail, seat: Seat) {
  if @members.get(seat) is some(member) { @note_leaver(member.guest, seat) }

  is_taken_back = @goes_back_to_house(seat)
  @members.swap_remove(seat)
  if is_taken_back { @house.add(seat) }
  @tell_of(edit mail, seat, "has left")
  if is_taken_back { @tell_of(edit mail, seat, "(house) has arrived") }
}
