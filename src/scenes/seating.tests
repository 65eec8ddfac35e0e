// Taking a seat, giving it up, and waiting for a dance to start.
import tasks
import server/scenarios { close, write_bytes }
import ../main { with_server }
import ./players { four, receive, seat_and_ready, send, with_ann_dancing }

test "players are seated in couples, and hear only of their own room" with scenarios {
  with_server(() => {
    expect receive("ann").starts_with("Welcome to the Mop and Broom Waltz.\n")
    expect send("ann", "join b mop\n").contains("You are B's mop in ballroom.\n")
    expect send("bob", "join\r\n").contains("You are B's broom in ballroom.\n")
    expect receive("ann").starts_with("B's broom has arrived.\n")

    expect send("cy", "join b\n").contains("! No such seat is free.")
    expect send("cy", "join attic b\n").contains("You are B's broom in attic.\n")
    expect send("ann", "join attic\n") == "! You already have a seat. Say leave first.\n"
  })
}

test "a seat is freed by leaving, quitting or hanging up" with scenarios {
  with_server(() => {
    _ = send("ann", "join\n")
    _ = send("bob", "join\n")
    _ = receive("ann")
    match each("leave", "quit", "hang up") {
      "leave" => expect send("bob", "leave\n") == "You have left the room.\n"
      "quit" => expect write_bytes("bob", "quit\n", 1s).is_closed()
      else => close("bob")
    }

    expect receive("ann").starts_with("A's mop has left.\n")
    expect send("cy", "join\n").contains("You are A's mop in ballroom.\n")
  })
}

test "seven players who join at once get six different seats" with scenarios {
  with_server(() => {
    replies = simulate(only: [], () => tasks.map_index(7, i => send("player-{i}", "join\n")))
    expect replies.count(reply => reply.contains("! No such seat is free.")) == 1
    for seat in ["A's broom", "A's mop", "B's broom", "B's mop", "C's broom", "C's mop"] {
      expect replies.count(reply => reply.contains("You are {seat} in")) == 1
    }
  })
}

test "someone who arrives during the last call is told of it" with scenarios {
  with_server(() => {
    _ = send("wallflower", "join c\n")
    seat_and_ready(four)
    expect send("latecomer", "join\n").contains("Last call!")
  })
}

test "the view that closes a dance comes before the last call for an onlooker who is ready"
    with scenarios {
  with_ann_dancing(() => {
    for line in ["join\n", "invite\n", "ready\n"] { _ = send("bob", line) }
    expect send("bob", "ready\n") == "! You're already down for the next dance.\n"

    for _ in 0..24 { _ = send("ann", "hold\n") }
    heard = receive("bob")
    expect heard.contains("The music ends.")
    expect heard.lines().last_items(3) == [
      "Here: A's broom, A's mop (house), B's broom (house), B's mop (house), "
        + "C's broom (ready), C's mop (house).",
      "A dance needs two couples who are ready.",
      "Last call! The couples who are ready start in 30s.",
    ]
  })
}
