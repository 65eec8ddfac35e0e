// The warning after 25 minutes of silence, and the goodbye after 30.
import tasks
import server/scenarios { wait, write_bytes }
import ../main { with_server }
import ./players {
  arrivals, dismissal, four, heard_until, hold_to_the_end, receive, send, sleep_until, warning,
  with_ann_dancing,
}

test "a player who has waited almost half an hour gets to dance" with scenarios {
  with_server(() => {
    start = Clock.monotonic()
    _ = send("a mop", "join a mop\nready\n")
    sleep_until(start + 29m + 50s)
    while_waiting = receive("a mop")
    others = ["a broom", "b broom", "b mop"]
    for player in others { _ = send(player, "join {player}\nready\n") }
    expect receive("a mop").contains("The music starts for A and B. The brooms lead.")

    sleep_until(start + 30m + 10s)
    for broom in ["a broom", "b broom"] { expect not send(broom, "hold\n").contains("has left") }
    expect receive("a mop").contains("> After hold, follow with a step")
    expect send("a mop", "e\n") == "You choose e.\n"
    for player in others { expect not receive(player).contains("has left") }
    expect while_waiting == warning
  })
}

test "half an hour of silence costs a player their connection and their seat" with scenarios {
  with_server(() => {
    _ = send("ann", "join\n")
    wait(29m)
    expect receive("ann") == warning

    wait(2m)
    expect receive("ann") == dismissal
    expect send("bob", "join\n").contains("You are A's broom in ballroom.\n")
  })
}

// The player's next notice is this one, and comes within a second of `time`.
fn expect_notice(player: Str, notice: Str, time: MonotonicTime) {
  expect not heard_until(player, time - 1s).contains("silent")
  expect heard_until(player, time + 1s).count(notice) == 1
}

test "a blank line ends a silence, and the next one gets its own warning" with scenarios {
  with_server(() => {
    start = Clock.monotonic()
    expect send("ann", "join\n").contains("You are A's broom")
    expect heard_until("ann", start + 25m - 1s) == ""
    expect heard_until("ann", start + 25m + 1s) == warning

    sleep_until(start + 29m)
    expect send("ann", "\n") == ""
    expect_notice("ann", warning, start + 54m)
    expect_notice("ann", dismissal, start + 59m)
    expect send("bob", "join\n").contains("You are A's broom")
  })
}

test "someone who never finishes a line is timed from when they connected" with scenarios {
  with_server(() => {
    start = Clock.monotonic()
    _ = receive("ann")
    sleep_until(start + 10m)
    expect send("ann", each("", "jo")) == ""
    expect_notice("ann", warning, start + 25m)
    expect heard_until("ann", start + 30m - 1s) == ""

    reply = write_bytes("ann", "", 2s)
    expect reply.bytes() == dismissal and reply.is_closed()
  })
}

test "a silent dancer is timed from the start of the dance, which goes on without them"
    with scenarios {
  with_server(flags: "--beat 5m", () => {
    start = Clock.monotonic()
    _ = send("a mop", "join a mop\nready\n")
    sleep_until(start + 10m)
    _ = tasks.map(four, player => {
      if player == "a mop" {
        expect_notice(player, warning, start + 35m)
        expect_notice(player, dismissal, start + 40m)
      } else {
        _ = write_bytes(player, "join {player}\nready\n", 0s)
        heard = hold_to_the_end(player)
        expect heard.count("has left") == 1 and heard.contains("A's mop has left.\n")
        expect heard.contains("A scores") and not heard.contains("silent")
      }
    })
  })
}

test "a dance that a player sits out doesn't restart their silence, and a look does"
    with scenarios {
  with_server(flags: "--beat 1m", () => {
    start = Clock.monotonic()
    _ = send("c mop", "join c mop\nready\n")
    sleep_until(start + 9m + 30s)  // The last call takes the other 30 seconds.
    _ = tasks.map(four, player => send(player, "join {player}\nready\n"))
    expect_notice("c mop", warning, start + 25m)
    if each("stay silent", "look") == "stay silent" {
      expect_notice("c mop", dismissal, start + 30m)
    } else {
      // The dancers let every beat run out, so they too have to speak to stay to the end.
      sleep_until(start + 26m)
      for player in ["c mop"] + four[..] { expect not send(player, "look\n").contains("silent") }
      heard = heard_until("c mop", start + 46m + 10s)
      expect heard.contains("A and B share the win!") and not heard.contains("silent")
    }
  })
}

// One player, who times their own silence by what they send and see.
type Patron { name: Text, silent_since: MonotonicTime, is_warned: Bool = false }

fn Patron.restart(edit self) {
  @silent_since = Clock.monotonic()
  @is_warned = false
}

// Sends `text`, and checks whatever arrives next. Returns false if that's the goodbye.
fn Patron.say(edit self, text: Str, patience: Duration = 0s) -> Bool {
  if text.ends_with("\n") { @restart() }
  heard = write_bytes(@name, text, patience).bytes()
  silence = Clock.monotonic() - @silent_since
  if heard.contains(warning) {
    expect silence > 25m - 1s and silence < 25m + 1s
    expect heard.utf8_lossy().count(warning) == 1 and not @is_warned
    @is_warned = true
  }

  expect silence < (if @is_warned { 30m } else { 25m }) + 1s
  if heard.contains("The music starts") and heard.contains("Bar 1 of 12") { @restart() }
  if not heard.contains(dismissal) { return true }

  expect silence > 30m - 1s and @is_warned
  false
}

fn Patron.stays_until(edit self, end: MonotonicTime) -> Bool {
  while Clock.monotonic() < end {
    if not @say("", end - Clock.monotonic()) { return false }
  }

  true
}

table Remark | text: Str {
  blank      | "\n"
  typo       | "lok\n"
  look       | "look\n"
  ready      | "ready\n"
  step       | "hold\n"
  leave      | "leave\n"
  join       | "join\n"
  half_line  | " "
}

// Players speak on ticks of 70 seconds, so that no line crosses with a warning or a goodbye.
type Ticks = Int where 1 <= it <= 27
type Remarks = List<(Ticks, Remark)> where it.size <= 3

// The player comes, gets ready, makes each remark after its pause, and then stays silent.
fn attend(name: Str, arrival: Ticks, remarks: Remarks) {
  var time = Clock.monotonic() + 70s * arrival
  sleep_until(time)
  var patron = Patron { name, silent_since: time }
  expect patron.say("join\nready\n")
  for (pause, remark) in remarks {
    time += 70s * pause
    if not patron.stays_until(time) { return }
    expect patron.say(remark.text)
  }

  expect not patron.stays_until(time + 61m)  // One dance may restart their last silence.
}

fn all_attend(plans: [(Ticks, Remarks)]) {
  with_server(() => {
    _ = tasks.map_index(plans.size, at => {
      _ = tasks.sleep(70s * at)  // So even the simplest plans leave someone waiting for a dance.
      attend("player-{at}", plans[at].0, plans[at].1)
    })
  })
}

test "whatever players do, each is warned after 25 minutes of silence, and dropped after 30" (
  plans: [(Ticks, Remarks); 7],
) with scenarios {
  all_attend(plans)
}

test "a dance restarts the silence of a player who is partway through a line" with scenarios {
  all_attend([(1, [(3, :half_line)]), (1, []), (1, []), (1, [])])
}

test "the house takes back the seat of someone who cut in and then stayed silent" with scenarios {
  with_ann_dancing(flags: "--beat 5m", () => {
    start = Clock.monotonic()
    _ = send("bob", "join b mop\n")
    sleep_until(start + 20m)
    expect not send("ann", "look\n").contains("B's mop has left.")
    expect not heard_until("ann", start + 30m - 1s).contains("has left")
    expect heard_until("ann", start + 30m + 1s)
      .contains("B's mop has left.\n" + arrivals(["B's mop"]))
  })
}
