// People's comings and goings.
part of room

spec fn Room.is_open(self, seat: Seat) -> Bool {
  not @members.has(seat) and not @house.has(seat) and not @is_dancing(seat)
}

spec fn Room.would_show_other_dirt(self, seat: Seat, guest: GuestId) -> Bool {
  @is_dancing(seat) and @leavers.get(guest) is some(tool) and tool != seat.tool
}

spec fn Room.gives_way(self, seat: Seat, guest: GuestId) -> Bool {
  @house.has(seat) and not @would_show_other_dirt(seat, guest) and not @had_cut_in_this_beat(seat)
}

fn Room.had_cut_in_this_beat(self, seat: Seat) -> Bool {
  claim if result { @cut_ins.has(seat) }

  @game is some(game) and @cut_ins.get(seat) == game.dance.beats_played
}

pub fn Room.join(edit self, edit mail: Mail, guest: GuestId, wish: Wish) -> Seat {
  require every _, member in @members { member.guest != guest }

  spec before = old self
  spec has_empty_seat = any seat: Seat { wish.allows(seat) and before.is_open(seat) }
  spec has_house_seat = any seat: Seat { wish.allows(seat) and before.gives_way(seat, guest) }

  claim succeeds
    == (has_empty_seat or any seat: Seat {
      wish.allows(seat)
        and before.gives_way(seat, guest)
        and (wish.tool == seat.tool or not before.is_dancing(seat))
    })

  claim (fails :no_tool_named) == (fails and has_house_seat)
  claim if fails { identical(self, before) and mail == old mail }
  claim if succeeds {
    wish.allows(result)
      and if has_empty_seat { before.is_open(result) } else { before.gives_way(result, guest) }
  }

  claim if succeeds { @seat_of(guest) == result and not @is_ready(result) }
  claim if succeeds and @is_dancing(result) { @had_cut_in_this_beat(result) }

  // No person loses their seat, and a beat that was waiting for someone still is.
  claim every seat, member in before.members { @members.get(seat) == member }
  claim every now: MonotonicTime { not before.is_waiting(now) or @is_waiting(now) }

  // The newcomer gets only their view, and no news of their own arrival.
  claim if succeeds { @view(result) returns _ }
  claim if succeeds {
    every other: GuestId {
      mail.sent_to(other)
        == (old mail).sent_to(other)
          + if other == guest {
            "You are {result.title()} in {@name}.\n{@view(result)}".bytes
          } else {
            before.word_of_newcomer(other, result)
          }
    }
  }

  seat = @free_seat(wish) else @house_seat(guest, wish) else fail @why_no_seat(guest, wish)
  if @house.has(seat) { @tell_of(edit mail, seat, "(house) has left") }
  @tell_of(edit mail, seat, "has arrived")
  @house.swap_remove(seat)
  @members[seat] = Member { guest }
  if @game is some(game) and @is_dancing(seat) { @cut_ins[seat] = game.dance.beats_played }
  @show(edit mail, seat, "You are {seat.title()} in {@name}.\n")
  seat
}

// Prefers a seat that completes a couple. A seat in the dance stays closed even if it's empty, or a
// broom could come back as a mop and see both kinds of dirt.
fn Room.free_seat(self, wish: Wish) -> Seat? {
  free =
    all_seats().filter(seat => wish.allows(seat) and not @is_taken(seat) and not @is_dancing(seat))
  free.first_where(seat => @is_taken(seat.partner())) else free.first()
}

// Prefers a seat whose partner is a person. Someone who left this dance has seen one kind of its
// dirt, so they can come back only with the same tool. They aren't known on a new connection, so
// anyone who cuts in on a dance has to name their tool.
fn Room.house_seat(self, guest: GuestId, wish: Wish) -> Seat? {
  offered = all_seats().filter(seat => {
    may_dance = wish.tool is not none and @leavers.get(guest) != seat.tool.other()
    is_on_offer = @house.has(seat) and not @had_cut_in_this_beat(seat)
    wish.allows(seat) and is_on_offer and (may_dance or not @is_dancing(seat))
  })

  offered.first_where(seat => @members.has(seat.partner())) else offered.first()
}

fn Room.why_no_seat(self, guest: GuestId, wish: Wish) -> Refusal {
  would_tool_help = wish.tool is none
    and Tool.all.any(tool => @house_seat(guest, Wish { ..wish, tool }) is not none)
  if would_tool_help { :no_tool_named } else { :no_seat }
}

// The house takes its seat back from someone who cut in during this dance.
pub fn Room.leave(edit self, edit mail: Mail, seat: Seat) {
  if @members.get(seat) is some(member) and @is_dancing(seat) { @leavers[member.guest] = seat.tool }

  had_cut_in = @cut_ins.has(seat)
  @members.swap_remove(seat)
  if had_cut_in { @house.add(seat) }
  @tell_of(edit mail, seat, "has left")
  if had_cut_in { @tell_of(edit mail, seat, "(house) has arrived") }
}

// This is only for a guest who can never come back.
pub fn Room.forget(edit self, leaver: GuestId) { @leavers.swap_remove(leaver) }
