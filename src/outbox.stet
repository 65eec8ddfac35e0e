// What a guest has yet to be sent.

const max_size = 64 << 10  // A guest who falls further behind than this is disconnected.

// If `is_last` is set, the connection ends once the text has been sent.
pub type Outbox { pub readonly text: Text = "", pub readonly is_last: Bool = false }
  // Other people decide how much a guest is sent, so no amount of it may end their connection.
  claim every method except [close] { @is_last == old @is_last }

pub fn Outbox.new() -> Outbox { Outbox {} }

pub fn Outbox.add(edit self, text: Str) {
  if @text.size + text.size > max_size { @close("! You fell too far behind.\n") }
  if not @is_last { @text.add(text) }
}

pub fn Outbox.close(edit self, last_words: Str) {
  if not @is_last { @text.add(last_words) }
  @is_last = true
}
