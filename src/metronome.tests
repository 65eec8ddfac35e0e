import sim
import ./letters { GuestId }
import ./seats { Wish }

// A room that moves on draws seeds, so this makes it panic.
shared type FaultyRandom { is_broken: Bool = false }

FaultyRandom is Random {
  fn below(self, _n: Int) -> Int {
    if @is_broken { panic("a planted fault") } else { 0 }
  }

  forward bytes
}

fn seat_and_ready(name: Str) -> GuestId {
  shared_state.change(Shared, (state, tx) => {
    guest = state.arrive()
    state.run(edit tx, guest, :join(name, Wish {}))
    state.run(edit tx, guest, :ready)
    guest
  })
}

fn heard_by(guest: GuestId) -> Text {
  shared_state.change(Shared, (state, tx) => state.take_outbox(edit tx, guest)).text
}

test "a panic in a late beat stops only that room's dance"
    with Random = FaultyRandom {}, Shared = hall.new(30s) {
  attic = List.filled_by(4, _ => seat_and_ready("attic"))
  _ = tasks.sleep(10s)
  cellar = List.filled_by(4, _ => seat_and_ready("cellar"))
  sim.allow_panics(1)
  Random.is_broken = true
  tasks.cancel_when(() => {
    _ = tasks.sleep(25s)  // Only the attic falls due in this time.
    Random.is_broken = false
    _ = tasks.sleep(40s)
  }, run)

  for guest in attic {
    heard = heard_by(guest)
    expect heard.count("The server has had a fault, and the music stops.") == 1
    expect not heard.contains("second beat")
  }

  for guest in cellar { expect heard_by(guest).contains("Bar 1 of 12, third beat.") }
}

test "after a panic stops a dance, an onlooker who is ready gets to dance with the house"
    with Shared = hall.new(30s) {
  guests = List.filled_by(2, _ => {
    guest = seat_and_ready("attic")
    shared_state.change(Shared, (state, tx) => state.run(edit tx, guest, :invite(none)))
    guest
  })

  sim.allow_panics(1)
  Random.below.answer_next(-1)  // This breaks its guard, just once.
  tasks.cancel_when(() => { _ = tasks.sleep(65s) }, run)

  since = heard_by(guests[1]).cut_text("The server has had a fault").1 else panic("no fault")
  expect since.contains("The music starts for B and C.")
}
