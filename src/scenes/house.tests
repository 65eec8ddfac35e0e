// Inviting and dismissing house dancers, dancing with them, and stand-ins.
import tasks
import server/scenarios { close, wait }
import ../main { with_server }
import ./players {
  arrivals, dance_beat, four, hold_to_the_end, no_seat, receive, seat_and_ready, send, walk_in,
}

const no_seat_to_fill = "! There's no seat to fill.\n"

test "a lone player is told of invite, which makes up two couples" with scenarios {
  with_server(() => {
    expect send("ann", "join\n").ends_with("> Short of dancers? Say invite.\n")
    expect send("ann", "invite\n") == arrivals(["A's mop", "B's broom", "B's mop"])
    view = send("ann", "look\n")
    expect view.starts_with("Here: A's broom, A's mop (house), B's broom (house), B's mop (house).")
    expect view.ends_with("> Say ready to be in the next dance.\n")
    expect send("ann", "invite\n") == no_seat_to_fill

    expect send("ann", "dismiss b\n") == "B's broom (house) has left.\nB's mop (house) has left.\n"
    expect send("ann", "look\n").ends_with("> Short of dancers? Say invite.\n")
  })
}

test "invite and dismiss need a seat, and take at most a couple's letter" with scenarios {
  with_server(() => {
    _ = receive("ann")
    for line in ["invite\n", "dismiss\n"] {
      expect send("ann", line) == "! You aren't in a room. Say join first.\n"
    }

    _ = send("ann", "join\n")
    for line in ["invite mop\n", "dismiss a b\n"] {
      expect send("ann", line) == "! I don't know that one. Say help.\n"
    }
  })
}

test "a house dancer makes a fourth, and gives way to a person once dismissed" with scenarios {
  with_server(() => {
    people = four[..3]
    for player in people { _ = send(player, "join\n") }
    _ = receive("a broom")
    expect send("a broom", "invite\n") == arrivals(["B's mop"])
    for player in people { _ = receive(player) }

    expect send("a mop", "dismiss a\n") == "! There's no house dancer to dismiss.\n"
    expect send("a mop", "dismiss\n") == "B's mop (house) has left.\n"
    for player in ["a broom", "b broom"] { expect receive(player) == "B's mop (house) has left.\n" }
    expect send("b mop", "join\n").contains("You are B's mop in ballroom.\n")
  })
}

test "players who join and invite at once never share a seat with the house" with scenarios {
  with_server(() => {
    replies = simulate(only: [], () => tasks.map(four, player => send(player, "join\ninvite\n")))
    seated = replies.filter_map(reply => reply.cut_text("You are ").1?.cut_text(" in ").0)
    expect seated.size == 4

    first = replies.find_where(reply => reply.contains("You are ")) else panic("nobody has a seat")
    _ = receive(four[first])
    view = send(four[first], "look\n")
    expect view.count("'s ") - view.count("(house)") == seated.size and view.count("'s ") is 4 | 6
    for seat in seated {
      expect view.contains(seat) and not view.contains("{seat} (house)")
    }
  })
}

test "a lone player dances with the house, and is never kept waiting" with scenarios {
  with_server(() => {
    _ = send("ann", "join\ninvite\n")
    _ = receive("ann")
    var heard = send("ann", "ready\n")
    expect heard.starts_with("A's broom is ready.\nThe music starts for A and B. The brooms lead.")
    for _ in 0..24 {
      expect heard.ends_with("swap hold\n")
      heard.add(send("ann", "hold\n"))
    }

    expect heard.contains("The music ends.\nA scores") and not heard.contains("misses the beat")
    wait(2m)
    expect heard.count("The music starts") == 1 and receive("ann") == ""

    encore = send("ann", "ready\n")
    expect encore.contains("The music starts for A and B. The mops lead.")
    (first_beat, second_beat) = encore.cut_text("Bar 1 of 12, second beat.")
    expect not first_beat.contains("> ") and second_beat?.contains(", follow with a step") == true
  })
}

test "two house couples don't dance until a person's couple is ready" with scenarios {
  with_server(() => {
    _ = send("ann", "join\n")
    expect send("ann", "invite b\n") == arrivals(["B's broom", "B's mop"])
    expect send("ann", "invite c\n") == arrivals(["C's broom", "C's mop"])
    wait(1m)
    expect send("ann", "ready\n") == "A's broom is ready.\n"
    wait(1m)
    expect send("ann", "invite\n")
      .starts_with("A's mop (house) has arrived.\nThe music starts for A and B and C.")
  })
}

test "look tells a ready player with two house couples that they need a partner" with scenarios {
  with_server(() => {
    for line in ["join\n", "invite b\n", "invite c\n", "ready\n"] { _ = send("ann", line) }
    expect send("ann", "look\n")
      == "Here: A's broom (ready), B's broom (house), B's mop (house), "
        + "C's broom (house), C's mop (house).\n"
        + "A dance needs a person in a ready couple.\n> Short of dancers? Say invite.\n"
    expect send("ann", "invite\n").contains("The music starts")
  })
}

test "the house stops when the last person leaves the dance, and goes with the room"
    with scenarios {
  with_server(() => {
    for line in ["join\n", "invite\n", "ready\n"] { _ = send("ann", line) }
    expect send("bob", "join\n").contains("You are C's broom in ballroom.\n")
    close("ann")
    expect receive("bob").starts_with(
      "A's broom has left.\nThe dancers have all gone, and the music stops.\n\n"
        + "Here: A's mop (house), B's broom (house), B's mop (house), C's broom.\n"
    )

    _ = send("bob", "leave\n")
    expect send("bob", "join\n").starts_with("You are A's broom in ballroom.\nHere: A's broom.\n")
  })
}

test "a stand-in plays from the current beat, unless the leaver had chosen" with scenarios {
  with_server(() => {
    seat_and_ready(four)
    _ = dance_beat(0, ["e", "w"])
    has_chosen = each(false, true)
    if has_chosen { _ = send("a mop", "hold\n") }
    close("a mop")
    others = ["b broom", "b mop"]
    for player in ["a broom"] + others[..] { _ = receive(player) }

    expect send("a broom", "invite\n") == arrivals(["A's mop"])
    for player in others { expect receive(player) == arrivals(["A's mop"]) }
    expect send("b broom", "invite\n") == no_seat_to_fill
    for line in ["invite c\n", "invite b\n", "dismiss\n", "dismiss c\n"] {
      expect send("b broom", line) == "! Wait until the dance is over.\n"
    }

    news = send("b mop", "w\n")
    expect news.contains("B glides west.") and not news.contains("misses the beat")
    if has_chosen { expect news.contains("A holds still.") }
    expect send("cy", "join a mop\n").contains("You are A's mop in ballroom.\n")
  })
}

test "a stand-in doesn't put off the deadline, and stays after the dance" with scenarios {
  with_server(() => {
    seat_and_ready(four)
    close("a broom")
    wait(25s)
    expect send("a mop", "invite\n").ends_with(arrivals(["A's broom"]))
    wait(5s)
    news = receive("a mop")
    expect news.contains("B misses the beat.") and not news.contains("A misses the beat.")

    _ = send("a mop", "hold\n")
    heard = tasks.map(four[1..], player => hold_to_the_end(player))
    expect heard[0].contains("Here: A's broom (house), A's mop, B's broom, B's mop.")
  })
}

test "an onlooker may invite a partner for the next dance, and the dancers aren't told"
    with scenarios {
  with_server(() => {
    seat_and_ready(four)
    close("b mop")
    expect not send("cy", "join\n").contains("Short of dancers?")
    _ = receive("a mop")
    expect send("cy", "invite\n") == arrivals(["C's mop"])
    expect receive("a mop") == ""
    expect dance_beat(0, ["e", "w"]).contains("\nA glides east.\nB glides west.\nBar 1")
  })
}

test "if both of a couple hang up, nobody can fill their seats, and the dance goes on"
    with scenarios {
  with_server(() => {
    for player in four { _ = send(player, "join\n") }
    for player in four { _ = send(player, "ready\n") }
    for player in ["a broom", "a mop"] { close(player) }
    expect receive("b broom").ends_with("A's broom has left.\nA's mop has left.\n")

    expect send("b broom", "invite\n") == no_seat_to_fill
    expect send("b broom", "invite a\n") == "! Wait until the dance is over.\n"
    expect walk_in("newcomer", "join a broom\n") == no_seat
    expect send("b broom", "w\n").contains("\nA misses the beat.\nB glides west.\n")
  })
}
