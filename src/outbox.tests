const start = MonotonicTime.distant_past()

test "an outbox skips only the oldest lines, says so, and stays within 64 KiB" (sizes: List<u8>) {
  var outbox = Outbox.new(start), all = ""
  for at, size in sizes {
    line = "{at}{"x".repeat(100 * size)}\n"
    outbox.add(line, :urgent, start)
    all.add(line)
    expect outbox.text.size <= 65_536
    if all.size <= 65_536 {
      expect outbox.text == all
    } else {
      (notice, rest) = outbox.text.cut('\n')
      expect notice == "! You fell behind, and missed some news."
      expect rest is some(newest) and newest.ends_with(line) and all.ends_with("\n{newest}")
    }
  }
}

test "nothing follows an outbox's last words" {
  var outbox = Outbox.new(start)
  outbox.close("Good night.\n")
  outbox.add("x".repeat(each(1, 70_000)), each(Urgency.all), start)
  expect outbox.is_last and outbox.text == "Good night.\n"
}

fn flooded_outbox() -> Outbox {
  var outbox = Outbox.new(start)
  for at in 0..10_000 { outbox.add("news {at}\n", :paced, start) }
  expect not outbox.drain(start).text.contains(gap)
  outbox
}

test "the end of a flood follows within five seconds, or ahead of whatever can't wait" {
  var outbox = flooded_outbox()
  (wait, ending) = each((5s, ""), (0s, "reply\n"), (0s, "Good night.\n"))
  if ending == "reply\n" { outbox.add(ending, :urgent, start) }
  if ending == "Good night.\n" { outbox.close(ending) }

  text = outbox.drain(start + wait).text
  expect text.starts_with(gap) and text.ends_with("news 9998\nnews 9999\n{ending}")
}

data Spell { pause_ms: u16, pieces_of_news: u8, has_replies: Bool }
type Spells = List<Spell> where it.size <= 12

test "news keeps to its pace and its order, each gap is told, and no reply waits" (spells: Spells) {
  var outbox = Outbox.new(start), now = start
  var added = 0, last_heard = 0, is_told = false, unread_news = 0
  for spell in spells + [Spell { pause_ms: 15_000, pieces_of_news: 1, has_replies: false }] {
    now += Duration.from_ms(spell.pause_ms)
    unread_news = max(unread_news - Int(spell.pause_ms).ceil_div(2), 0)
    for _ in 0..spell.pieces_of_news {
      added += 1
      outbox.add("{added} {"x".repeat(400)}\n", :paced, now)
      if spell.has_replies { outbox.add("reply\n", :urgent, now) }

      text = outbox.drain(now).text
      expect text.ends_with("reply\n") == spell.has_replies
      if spell.has_replies { expect not outbox.held.has('x') }
      for line in text.trim_suffix("reply\n").lines() {
        unread_news += line.size + 1
        if line.cut(' ').0.to_int() is some(number) {
          expect if is_told { number > last_heard + 1 } else { number == last_heard + 1 }
          last_heard = number
        }

        is_told = "{line}\n" == gap
      }

      expect unread_news <= 60_000
    }
  }

  expect last_heard == added
}
