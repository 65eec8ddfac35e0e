// Runs the built server on real sockets and a real clock: 50 full rooms dance side by side, and
// then 50 that each have one person and five house dancers.
import exec
import net
import ./harness { Server, read_until }

const rooms = 50
const seats: List<Text> = ["a broom", "a mop", "b broom", "b mop", "c broom", "c mop"]

// One bar for each couple: a whisk, away from its wall and back.
const whisks: List<List<Text>> = [["e", "swap", "w"], ["w", "swap", "e"], ["s", "swap", "n"]]

fn seat_players(port: net.Port) -> List<net.Conn> {
  var clients = List<net.Conn>()
  for room in 0..rooms {
    for seat in seats {
      client = net.connect("127.0.0.1", port)
      client.add("join room-{room} {seat}\n")
      _ = read_until(client, "> Say ready")
      clients.push(client)
    }
  }

  clients
}

// Brooms are at the even positions, and lead.
fn play_beat(clients: [net.Conn], bar: Int, beat: Int) {
  for at, client in clients {
    heard = read_until(client, "Bar {bar} of 12, {["first", "second", "third"][beat]} beat.")
    is_broom = at % 2 == 0
    has_leaked = if is_broom { heard.has('~') } else { heard.has('*') or heard.has('#') }
    if has_leaked { panic("a player saw the wrong kind of dirt") }
    if beat == 2 or beat == at % 2 { client.add("{whisks[at % 6 / 2][beat]}\n") }
  }
}

fn dance_with_house(port: net.Port) {
  clients = List.filled_by(rooms, _ => net.connect("127.0.0.1", port))
  for room, client in clients {
    client.add("join solo-{room}\ninvite\ninvite c\nready\n" + "hold\n".repeat(24))
  }

  for client in clients {
    heard = read_until(client, "C scores")
    if heard.contains("misses the beat") { panic("the house missed a beat") }
    if not heard.contains("That's a") { panic("the house made no figures") }
    if heard.has('~') { panic("a player saw the wrong kind of dirt") }
  }
}

fn main() {
  server = Server.start(["--beat", "1m"])
  port = server.port

  :started(rival) =
    exec.start(harness.command_for(port), exec.Start {}) else panic("a second server didn't start")
  if Exec.wait(rival) is not :exited(1) { panic("a server that can't listen didn't exit with 1") }

  clients = seat_players(port)
  for client in clients { client.add("ready\n") }
  for bar in 1..=12 {
    for beat in 0..3 { play_beat(clients, bar, beat) }
  }

  for client in clients {
    results = read_until(client, "> Say ready")
    if results.count("1 figure and 11 repeats.") != 3 { panic("a whisk wasn't scored") }
  }

  dance_with_house(port)
  server.stop()
}
