// Fills the built server with as many guests as it admits, who then make it hold all that they can.
// It mustn't run out of memory, and drop the one guest who reads. Nor may it make room by dropping
// a guest who has yet to speak.
import exec
import net
import tasks
import ./harness { Server, read_until, read_until_or_hang_up }

// Each room is left with one free seat.
fn fill_hall(port: net.Port) -> List<net.Conn> {
  var crowd = List<net.Conn>()
  loop {
    client = net.connect("127.0.0.1", port)
    client.add("join room-{crowd.size / 5}\n")
    heard = read_until_or_hang_up(client, "> Say ready")
    if heard == "! The hall is full. Try again later.\n" { return crowd }
    if not heard.contains("You are") { panic("a guest was neither seated nor turned away") }
    crowd.push(client)
  }
}

// Gives everyone in the room more news than an outbox holds.
fn heckle(reader: net.Conn, room: Int) {
  for _ in 0..20 {
    reader.add("join room-{room}\nleave\n".repeat(100) + "figures\n")
    _ = read_until(reader, "after that.")
  }
}

fn main() {
  server = Server.start(variables: [exec.EnvVar { name: "STET_MEMORY", value: "64M" }])
  port = server.port

  reader = net.connect("127.0.0.1", port)
  reader.add("figures\n")
  _ = read_until(reader, "after that.")
  shy = net.connect("127.0.0.1", port)
  crowd = fill_hall(port)
  if crowd.size < 60 { panic("the hall was full too soon") }

  _ = tasks.sleep(6s)  // By default, a full listener allows 5 seconds for a first line.
  if not fill_hall(port).is_empty() { panic("a full hall made room for another guest") }
  shy.add("figures\n")
  if not read_until_or_hang_up(shy, "after that.").contains("after that.") {
    panic("the server hung up on a guest who had yet to speak")
  }

  // They never read the replies, which fill the buffers of their connections.
  for client in crowd { _ = Net.write_some(client, "help\n".repeat(24_000)) }
  for _ in 0..2 {
    for room in 0..crowd.size.ceil_div(5) { heckle(reader, room) }
  }

  server.stop()
}
