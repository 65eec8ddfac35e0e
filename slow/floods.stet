// Floods two slow readers of the built server, and one who has stopped, since only real sockets
// have the system's own buffers. It takes 34 minutes:
//   PROGRAM=tmp/main PORT=7411 stet run slow/floods.stet
import net
import tasks
import ../test/harness { Server, read_until }

const tick = 100ms
const warning = "! You have been silent for 25 minutes."

fn sleep_until(time: MonotonicTime) { _ = tasks.sleep(time - Clock.monotonic()) }

// Reads some bytes on each tick, answers the warning, and has to be A's broom at the end.
fn sit(port: net.Port, room: Str, lines: Str, bytes_per_tick: Int) {
  player = net.connect("127.0.0.1", port)
  player.add("join {room}\n{lines}")
  start = Clock.monotonic()
  var heard = List<u8>(), ticks = 0
  while tick * ticks < 34m {
    from = max(heard.size - warning.size + 1, 0)
    if Net.read_some(player, edit heard, bytes_per_tick) is not :ok(_) {
      panic("the server hung up on a player who was reading")
    }

    if heard[from..].contains(warning) {
      Console.print("{room}: read the warning after {tick * ticks}")
      player.add("look\n")
    }

    ticks += 1
    sleep_until(start + tick * ticks)
  }

  if not heard.contains("! You fell behind") { panic("a player wasn't told of missing news") }
  if not has_broom(port, room) { panic("a player who was reading lost their seat") }
}

// The flood takes a few minutes to fill this player's buffer, and then they have ten more.
fn talk_without_reading(port: net.Port, room: Str) {
  player = net.connect("127.0.0.1", port)
  player.add("join {room}\n")
  for minute in 1..=20 {
    _ = tasks.sleep(1m)
    if not has_broom(port, room) {
      if minute <= 10 { panic("a player was dropped too soon for not reading") }
      return Console.print("{room}: lost the seat within {minute} minutes")
    }

    _ = Net.write(player, "\n")
  }

  panic("a player who had stopped reading kept their seat")
}

fn has_broom(port: net.Port, room: Str) -> Bool {
  witness = net.connect("127.0.0.1", port)
  witness.add("join {room} c\n")
  read_until(witness, "> Say ready").contains("Here: A's broom")
}

fn flood(port: net.Port, room: Str, start: MonotonicTime, ticks: Int, visits_per_tick: Int) {
  sleep_until(start)
  stranger = net.connect("127.0.0.1", port)
  for at in 1..=ticks {
    stranger.add("join {room}\nleave\n".repeat(visits_per_tick) + "figures\n")
    _ = read_until(stranger, "after that.")
    sleep_until(start + tick * at)
  }
}

fn main() {
  server = Server.start()
  port = server.port

  start = Clock.monotonic()
  _ = tasks.all(
    () => sit(port, "long-flood", "ready\n", bytes_per_tick: 200),
    () => flood(port, "long-flood", start + 1s, ticks: 4800, visits_per_tick: 150),
    () => sit(port, "late-flood", "", bytes_per_tick: 100),
    () => flood(port, "late-flood", start + 24m + 30s, ticks: 50, visits_per_tick: 200),
    () => talk_without_reading(port, "unread-flood"),
    () => flood(port, "unread-flood", start + 1s, ticks: 4800, visits_per_tick: 10),
  )

  server.stop()
}
