// One ballroom and the players in it. It uses no ports: what it has to say goes into a Mail.
import ./seats { Seat, Wish, all_seats }

pub type GuestId = distinct Int

pub data Letter { to: GuestId, text: Text }
pub type Mail { pub readonly letters: List<Letter> = [] }

pub fn Mail.new() -> Mail { Mail {} }

pub fn Mail.send(edit self, to: GuestId, text: Str) { @letters.push(Letter { to, text }) }

// Why a command was turned down. Only its sender is told.
pub table Refusal | message: Str {
  no_seat         | "No such seat is free. Ask for another, or another room."
  already_seated  | "You already have a seat. Say leave first."
  not_seated      | "You aren't in a room. Say join first."
}

data Member { guest: GuestId }

pub type Room { name: Text, members: Map<Seat, Member> = Map() }

pub fn Room.new(name: Str) -> Room { Room { name } }

pub fn Room.is_empty(self) -> Bool { @members.is_empty() }

pub fn Room.join(edit self, edit mail: Mail, guest: GuestId, wish: Wish) -> Seat {
  seat = @free_seat(wish) else fail Refusal.no_seat
  @announce(edit mail, "{seat.title()} has arrived.\n")
  @members[seat] = Member { guest }
  mail.send(guest, "You are {seat.title()} in {@name}.\n")
  seat
}

// Prefers a seat that completes a couple.
fn Room.free_seat(self, wish: Wish) -> Seat? {
  free = all_seats().filter(seat => wish.allows(seat) and not @members.has(seat))
  free.first_where(seat => @members.has(seat.partner())) else free.first()
}

pub fn Room.leave(edit self, edit mail: Mail, seat: Seat) {
  @members.swap_remove(seat)
  @announce(edit mail, "{seat.title()} has left.\n")
}

fn Room.announce(self, edit mail: Mail, text: Str) {
  for _, member in @members { mail.send(member.guest, text) }
}
