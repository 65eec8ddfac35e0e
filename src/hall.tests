fn Hall.start_dance(edit self, edit tx: Tx) -> List<GuestId> {
  var guests = List<GuestId>()
  for _ in 0..4 {
    guest = @arrive()
    @run(edit tx, guest, :join("attic", Wish {}))
    @run(edit tx, guest, :ready)
    guests.push(guest)
  }

  guests
}

test "a guest who falls behind keeps their connection, and the newest news" {
  var hall = Hall { beat_time: 30s }, tx = Tx.for_test()
  guest = hall.arrive()
  lines = List.filled_by(100, at => "{at.zero_pad(1023)}\n")
  for line in lines { hall.tell(edit tx, guest, line, Occasion { asker: guest }) }

  parcel = hall.take_outbox(edit tx, guest)
  expect not parcel.is_last
  expect parcel.text == "! You fell behind, and missed some news.\n" + lines[65..].join("")
}

test "an abandoned dance is never due again, and its room goes with the last guest" {
  var hall = Hall { beat_time: 30s }, tx = Tx.for_test()
  guests = hall.start_dance(edit tx)
  expect hall.due_rooms(MonotonicTime.distant_future()) == ["attic"]

  hall.abandon_dance(edit tx, "attic")
  expect hall.due_rooms(MonotonicTime.distant_future()) == []
  for guest in guests {
    expect hall.take_outbox(edit tx, guest).text.contains("a fault, and the music stops.")
    hall.depart(edit tx, guest)
  }

  expect hall.rooms.is_empty() and hall.guests.is_empty()
}

test "a silent guest's seat is given up at once, however long the goodbye takes to send" {
  var hall = Hall { beat_time: 30s }, tx = Tx.for_test()
  guest = hall.arrive()
  hall.run(edit tx, guest, :join("attic", Wish {}))
  for (pause, is_dismissed) in [(25m, false), (5m, true)] {
    _ = tasks.sleep(pause)
    expect hall.take_outbox(edit tx, guest).is_last == is_dismissed
    expect hall.rooms.is_empty() == is_dismissed
  }
}

test "a room and its house dancers go with the last person, even during a dance" {
  var hall = Hall { beat_time: 30s }, tx = Tx.for_test()
  guest = hall.arrive()
  hall.run(edit tx, guest, :join("attic", Wish {}))
  hall.run(edit tx, guest, :invite(none))
  if each(false, true) { hall.run(edit tx, guest, :ready) }
  hall.depart(edit tx, guest)
  expect hall.rooms.is_empty()
}

test "a dance remembers a leaver who is still connected, and doesn't pile up those who aren't" {
  var hall = Hall { beat_time: 30s }, tx = Tx.for_test()
  guests = hall.start_dance(edit tx)
  (broom, mop) = (guests[0], guests[1])
  hall.run(edit tx, mop, :leave)
  hall.run(edit tx, broom, :invite(none))
  for _ in 0..20 {
    _ = tasks.sleep(30s)
    hall.hurry(edit tx, "attic")
    visitor = hall.arrive()
    hall.run(edit tx, visitor, :join("attic", Wish { team: :a, tool: :mop }))
    hall.depart(edit tx, visitor)
    expect hall.rooms.at("attic").leavers() == [mop, visitor]
  }
}

test "players who start one dance after another, however quickly, miss no news" {
  var hall = Hall { beat_time: 30s }, tx = Tx.for_test()
  guests = List.filled_by(6, _ => hall.arrive())
  round: List<Command> = [:join("attic", Wish {}), :ready, :leave]
  for _ in 0..400 {
    for command in round {
      for guest in guests { hall.run(edit tx, guest, command) }
    }

    for guest in guests {
      text = hall.take_outbox(edit tx, guest).text
      expect text.count(" is ready.\n") == 6 and not text.contains("fell behind")
    }
  }
}
