// What a guest has yet to be sent.

const max_size = 64 << 10   // A guest who falls further behind than this misses the older news.
const kept_size = 32 << 10  // This holds all the screens of one dance.
const gap = "! You fell behind, and missed some news.\n"

// If `is_last` is set, the connection ends once the text has been sent.
pub type Outbox { pub readonly text: Text = "", pub readonly is_last: Bool = false }
  // Other people decide how much a guest is sent, so no amount of it may end their connection.
  claim every method except [close] { @is_last == old @is_last }

pub fn Outbox.new() -> Outbox { Outbox {} }

pub fn Outbox.add(edit self, text: Str) {
  if @is_last { return }
  if @text.size + text.size > max_size {
    whole_lines = @text.last_bytes(kept_size).cut('\n').1 else ""
    @text = gap + whole_lines
  }

  @text.add(text)
}

pub fn Outbox.close(edit self, last_words: Str) {
  if not @is_last { @text.add(last_words) }
  @is_last = true
}

test "an outbox skips only the oldest lines, says so, and stays within 64 KiB" (sizes: List<u8>) {
  var outbox = Outbox.new(), all = ""
  for at, size in sizes {
    line = "{at}{"x".repeat(100 * size)}\n"
    outbox.add(line)
    all.add(line)
    expect outbox.text.size <= 65_536
    if all.size <= 65_536 {
      expect outbox.text == all
    } else {
      (notice, rest) = outbox.text.cut('\n')
      expect notice == "! You fell behind, and missed some news."
      expect rest is some(newest) and newest.ends_with(line) and all.ends_with("\n{newest}")
    }
  }
}

test "nothing follows an outbox's last words" {
  var outbox = Outbox.new()
  outbox.close("Good night.\n")
  outbox.add("x".repeat(each(1, 70_000)))
  expect outbox.is_last and outbox.text == "Good night.\n"
}
