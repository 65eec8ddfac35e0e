// Taking a house dancer's seat, between dances and during one.
import tasks
import server/scenarios { close, wait }
import ../screens { dancers_in, marks_in }
import ./players {
  arrivals, heard_until, hold_to_the_end, no_seat, receive, send, sleep_until, spin_to_the_end,
  walk_in, with_ann_and_house, with_ann_dancing,
}

fn giving_way(seat: Str) -> Text { "{seat} (house) has left.\n{seat} has arrived.\n" }

test "a newcomer takes a house dancer's seat, keeps it, and leaves it empty" with scenarios {
  with_ann_and_house(() => {
    expect walk_in("bob", "join a\n")
      == "You are A's mop in ballroom.\n"
        + "Here: A's broom, A's mop, B's broom (house), B's mop (house).\n"
        + "A dance needs two couples who are ready.\n> Say ready to be in the next dance.\n"
    expect receive("ann") == giving_way("A's mop")
    expect walk_in("cy", "join a\n") == no_seat

    _ = send("bob", "leave\n")
    expect receive("ann") == "A's mop has left.\n"
    expect send("ann", "look\n").starts_with("Here: A's broom, B's broom (house), B's mop (house).")
  })
}

test "newcomers get the empty seats first, and then the house's" with scenarios {
  with_ann_and_house(() => {
    for seat in ["C's broom", "C's mop", "A's mop", "B's broom", "B's mop"] {
      expect walk_in(seat, "join\n").starts_with("You are {seat} in ballroom.\n")
    }

    expect walk_in("last", "join\n") == no_seat
  })
}

test "a newcomer gets a house seat that fits, and beside a person if there's one" with scenarios {
  with_ann_and_house(() => {
    _ = send("ann", "invite c\n")
    expect walk_in("bob", "join c mop\n").starts_with("You are C's mop")
    expect walk_in("cy", "join broom\n").starts_with("You are C's broom")
    expect walk_in("di", "join\n").starts_with("You are A's mop")
  })
}

test "six who cut in at once get the house's five seats, and not the person's" with scenarios {
  with_ann_and_house(() => {
    _ = send("ann", "invite c\n")
    replies = simulate(only: [], () => tasks.map_index(6, i => send("player-{i}", "join\n")))
    expect replies.count(reply => reply.contains(no_seat)) == 1

    seats = ["A's mop", "B's broom", "B's mop", "C's broom", "C's mop"]
    for seat in seats {
      expect replies.count(reply => reply.contains("You are {seat} in")) == 1
    }

    expect receive("ann") == seats.map(seat => giving_way(seat)).join("")
  })
}

const last_call = "Last call! The couples who are ready start in 30s.\n"
const put_off = "The dance is put off until two couples are ready.\n"

test "cutting in puts off a last call that needed the couple" with scenarios {
  with_ann_and_house(() => {
    expect walk_in("bob", "join\n").starts_with("You are C's broom")
    _ = receive("ann")
    expect send("ann", "ready\n").ends_with(last_call) and receive("bob").ends_with(last_call)

    reply = walk_in("cy", "join b\n")
    expect reply.starts_with("You are B's broom") and reply.ends_with(put_off)
    expect not reply.contains("Last call!")
    wait(1m)
    for player in ["ann", "bob"] { expect receive(player) == giving_way("B's broom") + put_off }
    expect send("cy", "ready\n") == "B's broom is ready.\n" + last_call
  })
}

test "a last call that didn't need the newcomer's couple ends on time" with scenarios {
  with_ann_and_house(() => {
    for line in ["join\n", "invite\n"] { _ = send("bob", line) }
    _ = send("ann", "ready\n")
    start = Clock.monotonic()
    sleep_until(start + 20s)
    expect walk_in("cy", "join c\n").contains("Last call!")
    expect heard_until("cy", start + 29s) == ""
    expect heard_until("cy", start + 31s).starts_with("The music starts for A and B.")
  })
}

test "a newcomer dances on from the current beat, and the choice is theirs" with scenarios {
  with_ann_and_house(() => {
    for line in ["ready\n", "e\n"] { _ = send("ann", line) }
    view = walk_in("bob", "join a mop\n")
    expect view.starts_with("You are A's mop in ballroom.\nBar 1 of 12, third beat.\n+--")
    expect view.contains("choose in secret") and view.has('~') and not view.has('*')
    expect receive("ann") == giving_way("A's mop")
    expect dancers_in(view) == dancers_in(send("ann", "look\n"))

    expect send("ann", "hold\n") == "You choose hold.\n"
    stumble = "A stumbles: the leader chose hold, the follower swap.\n"
    expect send("bob", "swap\n").contains(stumble) and receive("ann").contains(stumble)

    close("ann")
    heard = hold_to_the_end("bob")
    expect heard.contains("A scores") and heard.contains("> Say ready to be in the next dance.")
  })
}

test "someone who cuts in has only what's left of the beat" with scenarios {
  with_ann_and_house(() => {
    start = Clock.monotonic()
    _ = send("ann", "ready\n")
    sleep_until(start + 20s)
    view = walk_in("bob", "join b broom\n")
    expect view.starts_with("You are B's broom") and view.contains("> Lead a step")
    expect receive("ann") == giving_way("B's broom")
    expect send("ann", "e\n") == "You choose e.\n"

    expect heard_until("bob", start + 29s) == ""
    news = "\nA glides east.\nB misses the beat.\n"
    expect heard_until("bob", start + 31s).starts_with(news) and receive("ann").starts_with(news)
  })
}

test "a partner who hung up gets back in by a stand-in, and their step stands" with scenarios {
  with_ann_and_house(() => {
    _ = send("bob", "join a\n")
    for player in ["ann", "bob"] { _ = send(player, "ready\n") }
    _ = send("ann", "e\n")
    for line in ["s\n", "w\n"] { _ = send("bob", line) }
    close("bob")
    expect walk_in("bob again", "join a mop\n") == no_seat

    _ = send("ann", "invite\n")
    view = send("bob again", "join a mop\n")
    expect view.starts_with("You are A's mop in ballroom.\nBar 1 of 12, third beat.\n+--")
    expect view.ends_with("Wait for the beat.\n")
    expect send("bob again", "n\n") == "! You have no step to choose now. Wait for the beat.\n"

    news = "A glides west. That's a half box!\n"
    expect send("ann", "w\n").contains(news) and receive("bob again").contains(news)
  })
}

test "someone who left a dance can cut back in only with the same tool" with scenarios {
  with_ann_and_house(() => {
    (tool, other) = each(("broom", "mop"), ("mop", "broom"))
    danced_from_start = each(false, true)
    if danced_from_start { _ = send("bob", "join b {tool}\nready\n") }
    _ = send("ann", "ready\n")
    if not danced_from_start { _ = send("bob", "join b {tool}\n") }
    for line in ["leave\n", "join attic\n", "leave\n", ""] { _ = send("bob", line) }
    _ = receive("ann")
    for couple in ["a", "b"] { expect send("bob", "join {couple} {other}\n") == no_seat }
    expect receive("ann") == ""

    expect walk_in("cy", "join b {other}\n").starts_with("You are B's {other}")
    _ = send("cy", "invite\n")
    wait(30s)  // Bob may have cut in on this seat already during the first beat.
    expect send("bob", "join b {tool}\n")
      .starts_with("You are B's {tool} in ballroom.\nBar 1 of 12")
  })
}

const name_a_tool = "! To cut in on a dance, add broom or mop to your join. "
  + "If you were in it, name the tool you had.\n"

test "a dancer who reconnects isn't handed the other tool" with scenarios {
  with_ann_and_house(() => {
    _ = send("bob", "join b broom\n")
    for player in ["ann", "bob"] { _ = send(player, "ready\n") }
    close("ann")
    expect receive("bob").contains("A's broom has left.\n")

    expect walk_in("ann", "join a\n") == name_a_tool
    expect send("ann", "join b\n") == name_a_tool
    expect send("ann", "join a broom\n") == no_seat
    expect receive("bob") == ""

    view = send("ann", "join\n")
    expect view.starts_with("You are C's broom in ballroom.\n") and marks_in(view).is_empty()
  })
}

test "a newcomer to a dance of three couples is told to name a tool" with scenarios {
  with_ann_and_house(() => {
    for line in ["invite c\n", "ready\n"] { _ = send("ann", line) }
    expect walk_in("bob", "join\n") == name_a_tool
    expect send("bob", "join mop\n")
      .starts_with("You are A's mop in ballroom.\nBar 1 of 12, first beat.\n+--")
  })
}

test "the house takes back a seat that was cut in on, and keeps it until the next beat"
    with scenarios {
  with_ann_and_house(() => {
    _ = send("ann", "ready\n")
    _ = send("stranger", "join b broom\n")
    match each("hang up", "leave\n", "quit\n", "x".repeat(300)) {
      "hang up" => close("stranger")
      line => _ = send("stranger", line)
    }

    expect receive("ann")
      == giving_way("B's broom") + "B's broom has left.\n" + arrivals(["B's broom"])
    expect walk_in("bob", "join b broom\n") == no_seat
    expect receive("ann") == ""

    news = send("ann", "e\n")
    expect news.contains("Bar 1 of 12, third beat.") and not news.contains("misses the beat")
    expect send("bob", "join b broom\n").starts_with("You are B's broom in ballroom.\n")
  })
}

test "the step of someone who cut in and left still stands" with scenarios {
  with_ann_and_house(() => {
    _ = send("ann", "ready\n")
    _ = send("stranger", "join b broom\nhold\nleave\n")
    expect send("ann", "e\n").contains("\nA glides east.\nB holds still.\n")
  })
}

test "a dancer can't wreck a rival house couple" with scenarios {
  with_ann_and_house(() => {
    _ = send("bob", "join a\n")
    for player in ["ann", "bob"] { _ = send(player, "ready\n") }
    for line in ["leave\n", "join b broom\n", "leave\n"] {
      expect not send("ann", line).contains("! ")
    }

    _ = send("bob", "invite\n")
    expect send("ann", "join a broom\n").contains("You are A's broom in ballroom.\n")
    for heard in tasks.map(["ann", "bob"], player => spin_to_the_end(player)) {
      expect heard.contains("B scores") and not heard.contains("B misses the beat")
    }
  })
}

test "someone who cut in, and leaves after the scores, leaves the seat empty" with scenarios {
  with_ann_dancing(() => {
    expect walk_in("bob", "join a mop\n").starts_with("You are A's mop")
    _ = tasks.map(["ann", "bob"], player => hold_to_the_end(player))
    _ = send("bob", "leave\n")
    expect receive("ann") == "A's mop has left.\n"

    view = send("ann", "look\n")
    expect view.starts_with("Here: A's broom, B's broom (house), B's mop (house).\n")
    expect view.ends_with("> Short of dancers? Say invite.\n")
  })
}

test "the house takes back a seat that was cut in on, even as the music stops" with scenarios {
  with_ann_dancing(() => {
    _ = send("bob", "join b broom\n")
    _ = send("cy", "join\n")
    for player in ["ann", "bob"] { _ = send(player, "leave\n") }
    expect receive("cy").starts_with(
      "A's broom has left.\nB's broom has left.\nB's broom (house) has arrived.\n"
        + "The dancers have all gone, and the music stops.\n\n"
        + "Here: A's mop (house), B's broom (house), B's mop (house), C's broom.\n"
    )
  })
}

test "the rules of cutting in on a dance don't apply to a house dancer who sits out"
    with scenarios {
  with_ann_dancing(() => {
    for line in ["join\n", "invite\n"] { _ = send("bob", line) }
    view = walk_in("cy", "join\n")
    expect view.starts_with("You are C's mop in ballroom.\n") and marks_in(view).is_empty()

    _ = send("cy", "leave\n")
    expect receive("bob") == giving_way("C's mop") + "C's mop has left.\n"
    expect receive("ann") == ""
  })
}
