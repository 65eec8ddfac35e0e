// Floods of news, and players who read slowly or not at all.
import net
import tasks
import server/scenarios { wait, write_bytes }
import ../main { with_server }
import ./players {
  four, hold_to_the_end, no_seat, receive, seat_and_ready, send, sleep_until, walk_in, warning,
  with_ann_and_house,
}

// About 200 KB of news for whoever is waiting in the ballroom.
fn heckle() {
  for _ in 0..10 { _ = send("heckler", "join\nleave\n".repeat(500)) }
}

test "a stranger who comes and goes can't cost a waiting player their seat" with scenarios {
  with_server(() => {
    _ = send("ann", "join\nready\n")

    heckle()  // Ann's link is too slow for any of this to reach her yet.
    wait(5s)  // The last of a flood is paced.
    expect receive("ann").ends_with("A's mop has arrived.\nA's mop has left.\n")
    expect send("ann", "look\n").starts_with("Here: A's broom (ready).\n")
  })
}

test "a flood of news doesn't push out a slow reader's warning" with scenarios {
  with_server(() => {
    start = Clock.monotonic()
    _ = send("ann", "join\nready\n")
    sleep_until(start + 25m - 10s)
    heckle()
    sleep_until(start + 25m + 10s)
    heckle()
    heard = receive("ann")
    expect heard.contains("! You fell behind") and heard.count(warning) == 1
  })
}

test "a slow reader in a flood of news stays just if they answer the warning" with scenarios {
  with_server(() => {
    start = Clock.monotonic()
    answer = each("look\n", "lo")
    ann = net.connect("127.0.0.1", 8090)  // A named connection can't write without reading.
    ann.add("join\nready\n" + "help\n".repeat(20))  // With these, a flood fills her socket.
    sleep_until(start + 30m - 10s)
    heckle()
    ann.add(answer)

    // The server is held up in a write until her time has passed, and then has more to send.
    for _ in 0..6 {
      _ = tasks.sleep(20s)
      _ = ann.next()
      heckle()
    }

    expect send("bob", "join\n").contains("You are A's mop") == (answer == "look\n")
  })
}

// A client's system holds up to `size` bytes that its player has yet to read, and tells the server
// that there's room for more only in steps of `step` bytes. The ordinary client is like Linux with
// its default buffers, and the coarse one has the step that talk.max_stall allows for.
table Client  | size: Int  | step: Int {
  tiny_buffer | 2000       | 1000
  ordinary    | 128_000    | 96_000
  coarse      | 360_000    | 360_000
  huge_buffer | 32_000_000 | 2_000_000
}

// Reads 1,000 bytes a second until `end`, and answers each warning. Returns all that was read.
fn read_steadily(socket: net.Conn, client: Client, end: MonotonicTime) -> Text {
  var arrived = List<u8>(), bytes_read = 0
  while Clock.monotonic() < end {
    room = client.size + bytes_read / client.step * client.step - arrived.size
    arrived.reserve(min(room, 64 << 10))
    expect Net.read_some(socket, edit arrived, room) is :ok(_)

    from = max(bytes_read - warning.size + 1, 0)
    bytes_read = min(bytes_read + 1000, arrived.size)
    if arrived[from..bytes_read].contains(warning) { socket.add("look\n") }
    _ = tasks.sleep(1s)
  }

  arrived[..bytes_read].utf8_lossy()
}

fn heckle_each_second(lines: Str, seconds: Size) {
  start = Clock.monotonic()
  for second in 1..=seconds {
    _ = send("heckler", lines)
    sleep_until(start + 1s * second)
  }
}

// Ann says `lines` and then only reads, while `flood` runs. She has to be warned, and to stay.
fn expect_to_sit_through(lines: Str, client: Client, flood: concurrent fn()) {
  with_server(() => {
    ann = net.connect("127.0.0.1", 8090)
    ann.add(lines)
    (heard, _) = tasks.all(
      () => read_steadily(ann, client, Clock.monotonic() + 34m),
      () => {
        _ = tasks.sleep(1s)
        flood()
      },
    )
    expect heard.count(warning) == 1
    expect heard.cut_text(warning).1?.contains("Here: A's broom") == true
    expect walk_in("bob", "join a broom\n") == no_seat
  })
}

test "a steady reader keeps their connection through eight minutes of flood" with scenarios {
  set_time_limit(120s)
  expect_to_sit_through("join\nready\n", Client.ordinary, () => {
    heckle_each_second("join\nleave\n".repeat(150), seconds: 480)
  })
}

test "a steady reader gets the warning in time, though a flood came just before it" with scenarios {
  expect_to_sit_through("join\n", Client.huge_buffer, () => {
    _ = tasks.sleep(24m + 30s)
    heckle_each_second("join\nleave\n".repeat(1000), seconds: 10)
  })
}

test "a steady reader who has asked for a lot keeps their connection through a flood"
    with scenarios {
  expect_to_sit_through("join\n" + "help\n".repeat(350), each(Client.all), heckle)
}

test "a dance that comes just after a flood is neither delayed nor cut" with scenarios {
  with_ann_and_house(() => {
    _ = send("bob", "join a\nready\n")
    heckle()
    for player in ["ann", "bob"] { _ = receive(player) }
    expect send("ann", "ready\n").ends_with("swap hold\n")
    expect receive("bob").ends_with("Wait for the beat.\n")

    _ = send("ann", "hold\n")
    transcripts = tasks.map(["ann", "bob"], player => hold_to_the_end(player))
    expect transcripts[1].count(" of 12, ") == 35
    expect transcripts.all(heard => not heard.contains("! ") and not heard.contains("misses"))
  })
}

// Each makes about 4 KB of news for A's broom.
table Racket | round: Str                                   | rounds: Size {
  visits     | "join\nleave\n"                              | 100
  house      | "join\ninvite b\ninvite c\ndismiss\nleave\n" | 15
  last_calls | "join b\ninvite\ninvite c\nready\nleave\n"   | 24
}

type Minute = Int where 0 <= it <= 29
type Loudness = Int where 1 <= it <= 12

test "whatever the flood, and whenever it comes, a steady reader is warned in time and stays" (
  racket: Racket,
  loudness: Loudness,
  minutes_to_spare: Minute,
  client: Client,
) with scenarios {
  set_time_limit(120s)
  expect_to_sit_through("join\n", client, () => {
    _ = tasks.sleep(29m - 1m * minutes_to_spare)
    heckle_each_second(racket.round.repeat(racket.rounds * loudness), seconds: 120 / loudness)
  })
}

test "a dancer who stops reading holds up nobody else" with scenarios {
  with_server(() => {
    seat_and_ready(four)
    _ = write_bytes("b mop", "help\n".repeat(200), 0s)  // The replies fill the socket's buffer.
    _ = tasks.sleep(31s * 36)
    heard = receive("a mop")
    expect heard.contains("B's mop has left.") and heard.contains("The music ends.")
  })
}

test "a player who stops reading has their seat for ten minutes, though they keep talking"
    with scenarios {
  with_server(() => {
    ann = net.connect("127.0.0.1", 8090)
    ann.add("join\n")
    heckle_each_second("join\nleave\n".repeat(100), seconds: 45)
    for _ in 0..9 {
      wait(1m)
      ann.add("\n")
    }

    expect walk_in("bob", "join a broom\n") == no_seat
    wait(1m)
    _ = Net.write(ann, "\n")
    wait(1s)
    expect send("bob", "join a broom\n").starts_with("You are A's broom")
  })
}
