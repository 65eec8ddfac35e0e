// Text for guests, on its way from a room or the hall to their outboxes.

pub type GuestId = distinct Int

pub data Letter { to: GuestId, text: Text }

pub type Mail { pub readonly letters: List<Letter> = [] }

pub fn Mail.new() -> Mail { Mail {} }

pub fn Mail.send(edit self, to: GuestId, text: Str) {
  claim @letters == old @letters + [Letter { to, text }]
  claim every guest: GuestId {
    @sent_to(guest) == (old self).sent_to(guest) + if guest == to { text } else { "" }
  }

  @letters.push(Letter { to, text })
}

// All the text that a guest has been sent, in order.
pub spec fn Mail.sent_to(self, guest: GuestId) -> [u8] {
  opaque
  @letters.flat_map(letter => if letter.to == guest { letter.text.bytes } else { [] })
}
