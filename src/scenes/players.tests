// What players do and hear in more than one file of scenes.
import tasks
import server/scenarios { write_bytes, write_bytes_until }
import ../help
import ../main { with_server }

pub const four = ["a broom", "a mop", "b broom", "b mop"]
pub const six = ["a broom", "a mop", "b broom", "b mop", "c broom", "c mop"]
pub const moves = ["n", "e", "s", "w", "cw", "ccw", "swap"]

pub const no_seat = "! No such seat is free. Ask for another, or another room.\n"

pub const warning = "! You have been silent for 25 minutes. Say look within 5 more to stay.\n"
pub const dismissal = "! You have been silent for too long. Good night.\n"

pub fn arrivals(seats: [Str]) -> Text {
  seats.map(seat => "{seat} (house) has arrived.\n").join("")
}

// Sends text on the named connection, which stays open, and returns what arrives soon after.
pub fn send(connection: Str, text: Str) -> Text {
  write_bytes(connection, text, 200ms).bytes().utf8_lossy()
}

pub fn receive(connection: Str) -> Text { send(connection, "") }

// Returns all that arrives from now until `time`.
pub fn heard_until(player: Str, time: MonotonicTime) -> Text {
  write_bytes_until(player, "", time - Clock.monotonic(), _ => false).bytes().utf8_lossy()
}

pub fn sleep_until(time: MonotonicTime) { _ = tasks.sleep(time - Clock.monotonic()) }

// Connects, and returns the reply to a first line.
pub fn walk_in(player: Str, line: Str) -> Text {
  expect receive(player) == help.welcome
  send(player, line)
}

// Each player's connection is named for the seat that they ask for.
pub fn seat_and_ready(players: [Str]) {
  for player in players { _ = send(player, "join {player}\n") }
  for player in players { _ = send(player, "ready\n") }
  for player in players { _ = receive(player) }
}

// Ann is A's broom, and the house has A's mop and both of B's seats.
pub fn with_ann_and_house(scenario: fn()) {
  with_server(() => {
    for line in ["join\n", "invite\n"] { _ = send("ann", line) }
    scenario()
  })
}

// The same, when she has said ready too, and the dance has begun.
pub fn with_ann_dancing(flags: Str = "", scenario: fn()) {
  with_server(flags, () => {
    for line in ["join\n", "invite\n"] { _ = send("ann", line) }
    expect send("ann", "ready\n").contains("The music starts for A and B.")
    scenario()
  })
}

// Brooms lead, and partners always agree. Returns all that A's broom hears of the beat.
pub fn dance_beat(beat: Int, steps: [Str]) -> Text {
  var heard = ""
  for at, player in six[..2 * steps.size] {
    if beat % 3 == 2 or beat % 3 == at % 2 {
      reply = send(player, "{steps[at / 2]}\n")
      if at == 0 { heard.add(reply) }
    }
  }

  heard + receive("a broom")
}

// Plays each turn at once. Returns all that was heard.
pub fn hold_to_the_end(player: Str) -> Text {
  var heard = ""
  while not heard.contains("The music ends.") {
    line = if heard.ends_with("swap hold\n") { "hold\n" } else { "" }
    reply = write_bytes(player, line, 6m)
    expect not reply.bytes().is_empty() and not reply.is_closed()
    heard.add(reply.bytes().utf8_lossy())
  }

  heard
}

// Steps away from the wall in the first bar, and then only turns. Returns all that was heard.
pub fn spin_to_the_end(player: Str) -> Text {
  inward = match player[0] {
    'a' => "e"
    'b' => "w"
    else => "s"
  }

  var heard = "", line = "look\n"
  while not heard.contains("The music ends.") {
    text = send(player, line)
    heard.add(text)
    step = if heard.contains("Bar 2 ") {
      "cw"
    } else if heard.contains("second beat") {
      "hold"
    } else {
      inward
    }

    line = if text.ends_with("swap hold\n") { "{step}\n" } else { "" }
  }

  heard
}
