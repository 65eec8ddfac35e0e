// Keeps the music going in rooms where somebody has gone quiet, and wakes the task of each guest
// whose silence or held news is due.
import shared_state
import tasks
import ./hall { Shared }

const tick = 200ms

pub fn run() {
  while tasks.sleep(tick) is :woke {
    now = Clock.monotonic()
    for room in shared_state.read(Shared, state => state.due_rooms(now)) { hurry(room) }
    for guest in shared_state.read(Shared, state => state.due_guests(now)) {
      hall.doorbell(guest).wake_all()
    }
  }
}

// A panic here would end the whole server, so it's confined to one room's dance.
fn hurry(room: Str) {
  move_on(room) catch why {
    Log.line("abandoned the dance in {room}: {why}")
    shared_state.change(Shared, (state, tx) => state.abandon_dance(edit tx, room))

    // The house stays ready, so an onlooker may be owed a last call.
    if shared_state.read(Shared, state => state.can_dance(room)) {
      move_on(room) catch again { Log.line("couldn't call the next dance in {room}: {again}") }
    }
  }
}

fn move_on(room: Str) {
  tasks.isolated(() => shared_state.change(Shared, (state, tx) => state.hurry(edit tx, room)))
}
