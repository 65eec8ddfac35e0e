// Handles one connection. Only this task writes to its socket, and everything goes through the
// guest's outbox, so replies and news stay in order and a slow reader delays nobody else.
import net
import shared_state
import tasks
import server/listener
import ./commands
import ./hall { Hall, Shared }
import ./help
import ./letters { GuestId }
import ./pacing { Occasion }
import ./refusals { Refusal }

const max_line_size = 256
const not_understood = "! I don't know that one. Say help.\n"

// A client's system may report its reading in steps of 360 KB, which take the slowest reader six
// minutes.
const max_stall = 10m

pub const options: listener.Options = listener.Options {
  // The listener mustn't drop a guest for silence, since it gives no warning. The hall does that.
  idle_timeout: forever,
  write_timeout: max_stall,
  evict_when_full: :never,
  shutdown_timeout: 4s,
  files_per_connection: 0,
  // A guest who stops reading takes about 250 KB: a full outbox, one more that's being sent, and
  // the connection's own buffers for input and output.
  memory_per_connection: 320 << 10,
  limits: tasks.Limits { cpu: :per_slice(10s), memory: 2 << 20 },
}

// However the connection ends, even in a panic, its Visit is dropped and the seat is given up.
unique type Visit { guest: GuestId } cleanup depart(guest)

fn depart(guest: GuestId) {
  shared_state.change(Shared, (state, tx) => state.depart(edit tx, guest))
}

// How much output a client's system has taken, and when it last took some or had none waiting.
type Uptake { bytes: Int = 0, time: MonotonicTime }

// The write timeout isn't enough, since paced news could take hours to block a write.
fn Uptake.has_stalled(edit self, socket: net.ConnId) -> Bool {
  waiting = Net.unacked_bytes(socket)
  bytes = Net.bytes_written(socket) - waiting
  now = Clock.monotonic()
  if waiting == 0 or bytes != @bytes { self = Uptake { bytes, time: now } }
  now - @time >= max_stall
}

pub fn handle_connection(edit connection: listener.Connection) {
  // This task adds only fixed words to what the hall says, so they can't spell out a secret.
  claim before tell(_, text) {
    text == help.welcome
      or text == not_understood
      or any refusal: Refusal { text == "! {refusal.message}\n" }
  }

  claim before listener.Connection.send(_, sent) {
    any Hall.take_outbox returned parcel { sent == parcel.text.bytes }
  }

  claim never uses network except [
    listener.Connection.send,
    listener.Connection.read_line_or,
    Net.unacked_bytes,
    Net.bytes_written,
  ]

  visit = Visit { guest: shared_state.change(Shared, (state, _) => state.arrive()) }
  tell(visit.guest, help.welcome)
  var uptake = Uptake { time: Clock.monotonic() }
  loop {
    if uptake.has_stalled(connection.socket) { fail listener.EndReason.aborted }

    parcel = shared_state.change(Shared, (state, tx) => state.take_outbox(edit tx, visit.guest))
    connection.send(parcel.text)
    if parcel.is_last { return }

    connection.mark_idle()
    line = connection.read_line_or(
      max_line_size,
      hall.doorbell(visit.guest),
      () => shared_state.read(Shared, state => state.has_output(visit.guest)),
    ) else continue

    handle_line(visit.guest, line)
  }
}

// A typo mustn't cost a player the dance, so a bad line doesn't close the connection. A browser's
// request is still shut out: the listener knows its first line, or else that line is too long.
fn handle_line(guest: GuestId, line: [u8]) {
  // This is a change of its own, since a refusal would undo it.
  shared_state.change(Shared, (state, _) => state.restart_silence(guest))
  if line.trim().is_empty() { return }
  command = commands.parse(line) else return tell(guest, not_understood)
  shared_state.change(Shared, (state, tx) => state.run(edit tx, guest, command)) catch refusal {
    tell(guest, "! {refusal.message}\n")
  }
}

fn tell(guest: GuestId, text: Str) {
  shared_state.change(Shared, (state, tx) => state.tell(edit tx, guest, text, Occasion {
    asker: guest,
  }))
}

pub fn send_goodbye(socket: net.Conn, reason: listener.EndReason) {
  match reason {
    :full => _ = Net.write(socket, "! The hall is full. Try again later.\n")
    :draining => _ = Net.write(socket, "! The hall is closing. Good night.\n")
    :too_long => _ = Net.write(socket, "! That line is too long. Good night.\n")
    :idle | :stopped(_) | :closed | :aborted => {}
  }
}
