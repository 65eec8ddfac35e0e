// Who is told what happens in a room.
part of room

// Dancers hear nothing of onlookers, who could otherwise flood their screens by coming and going.
spec fn Room.hears_of(self, guest: GuestId, subject: Seat) -> Bool {
  @seat_of(guest) is some(seat) and (@is_dancing(subject) or not @is_dancing(seat))
}

fn Room.tell_of(self, edit mail: Mail, subject: Seat, deed: Str) {
  claim every guest: GuestId {
    hears = @hears_of(guest, subject)
    mail.sent_to(guest)
      == (old mail).sent_to(guest) + if hears { "{subject.title()} {deed}.\n" } else { "" }
  }

  for seat, member in @members {
    if @is_dancing(subject) or not @is_dancing(seat) {
      mail.send(member.guest, "{subject.title()} {deed}.\n")
    }
  }
}

spec fn Room.word_of_newcomer(self, guest: GuestId, seat: Seat) -> [u8] {
  if not @hears_of(guest, seat) { return [] }
  farewell = if @house.has(seat) { "{seat.title()} (house) has left.\n".bytes } else { [] }
  farewell + "{seat.title()} has arrived.\n".bytes
}

spec fn Room.word_of_house(self, guest: GuestId, subjects: [Seat], deed: Str) -> [u8] {
  subjects.flat_map(subject => {
    if @hears_of(guest, subject) { "{subject.title()} (house) {deed}.\n".bytes } else { [] }
  })
}

fn Room.tell_of_house(self, edit mail: Mail, subjects: [Seat], deed: Str) {
  claim every guest: GuestId {
    mail.sent_to(guest) == (old mail).sent_to(guest) + @word_of_house(guest, subjects, deed)
  }

  for subject in subjects { @tell_of(edit mail, subject, "(house) {deed}") }
}

fn Room.announce(self, edit mail: Mail, text: Str) {
  claim every guest: GuestId {
    mail.sent_to(guest)
      == (old mail).sent_to(guest) + if @seat_of(guest) is none { "" } else { text }
  }

  for _, member in @members { mail.send(member.guest, text) }
}
