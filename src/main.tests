// A scene runs the real main on a simulated network and clock. These are about the server's
// options, its connections and its shutdown. The game's are in scenes/, with a file for each
// subject.
import tasks
import server/scenarios { checkpoint, run_command, send_sigterm, write_bytes }
import ./help
import ./scenes/players { four, receive, seat_and_ready, send, walk_in }

pub fn with_server(flags: Str = "", scenario: fn()) {
  scenarios.run(main, settings: "--listen 127.0.0.1:8090 {flags}".words().list(), scenario)
}

test "a typo is forgiven, and an endless line isn't" with scenarios {
  with_server(() => {
    _ = receive("ann")
    expect send("ann", "\n  \njion\n").starts_with("! I don't know that one.")
    expect send("ann", "leave\n") == "! You aren't in a room. Say join first.\n"

    reply = write_bytes("ann", "x".repeat(300), 1s)
    expect reply.bytes() == "! That line is too long. Good night.\n"
    expect reply.is_closed()
  })
}

test "a line may have 256 bytes and a room's name 32, and a line of 257 is too long"
    with scenarios {
  with_server(() => {
    expect walk_in("ann", "x".repeat(256) + "\n") == "! I don't know that one. Say help.\n"
    name = "z".repeat(32)
    expect send("ann", "join {name}\n").starts_with("You are A's broom in {name}.\n")

    reply = write_bytes("ann", "x".repeat(257) + "\n", 1s)
    expect reply.bytes() == "! That line is too long. Good night.\n" and reply.is_closed()
  })
}

test "a line that follows quit is ignored, even in the same write" with scenarios {
  with_server(() => {
    _ = send("bob", "join\n")
    reply = write_bytes("cy", "quit\njoin\n", 1s)
    expect reply.bytes() == help.welcome + "Good night.\n" and reply.is_closed()
    expect receive("bob") == ""
  })
}

test "a web page can't take a seat" with scenarios {
  with_server(() => {
    path = "x".repeat(each(1, 1000))
    reply = write_bytes("browser", "POST /{path} HTTP/1.1\r\n\r\njoin\n", 1s)
    expect reply.is_closed()
    expect not reply.bytes().contains("You are")
  })
}

test "a shutdown says good night, and doesn't wait for players" with scenarios {
  with_server(() => {
    _ = send("ann", "join\n")
    since = checkpoint()
    send_sigterm()
    expect since.exit_codes() == [0]
    expect checkpoint().at - since.at < 1000
    expect receive("ann") == "! The hall is closing. Good night.\n"
  })
}

test "the rules and the figures can be read without a seat, on a narrow terminal" with scenarios {
  with_server(() => {
    text = send("ann", "help\nfigures\n")
    expect text.contains("3 points if it comes clean, and loses 2 for mud.")
    expect text.contains("invite a|b|c, dismiss a|b|c") and text.contains("the earlier in n e s w")
    expect text.contains("take an empty seat, or else a house dancer's")
    expect text.contains("To cut in on a dance, add broom or mop to your join.")
    expect text.contains("whisk         e swap w")
    expect text.lines().all(line => line.size <= 80)
  })
}

test "a beat waits as long as --beat says, or else 30 seconds" with scenarios {
  (flags, beat_time) = each(("--beat 5s", 5s), ("", 30s), ("--beat 5m", 5m))
  with_server(flags, () => {
    seat_and_ready(four[..3])
    expect send("b mop", "join\nready\n").contains("A beat waits up to {beat_time} for its steps.")
    for next in ["second", "third"] {
      _ = tasks.sleep(beat_time - 1s)
      expect receive("b mop") == ""
      expect write_bytes("b mop", "", 2s).bytes().contains("Bar 1 of 12, {next} beat.")
    }
  })
}

test "the server won't start with a beat of under a second or over five minutes" with scenarios {
  scenarios.run(main, autostart: false, () => {
    outcome = run_command("--listen 127.0.0.1:8090 --beat {each("999ms", "301s")}")
    expect outcome.exit_code == 2
    expect outcome.stderr.contains("has to be from 1s to 5m")
  })
}
