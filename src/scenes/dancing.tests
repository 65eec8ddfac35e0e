// Dances among people: turns, late beats, onlookers, the floor and the scores.
import random
import tasks
import server/scenarios { close, wait }
import ../main { with_server }
import ../referee { Referee }
import ../screens { dancers_in, marks_in }
import ./players {
  dance_beat, four, moves, receive, seat_and_ready, send, six, spin_to_the_end, with_ann_and_house,
}

test "three couples who all play at once dance to the end" with scenarios {
  with_server(() => {
    seat_and_ready(six)
    transcripts = tasks.map(six, player => spin_to_the_end(player))
    for at, heard in transcripts {
      expect heard.count("That's a natural turn!") == 3 * 11
      expect heard.count("1 figure and 10 repeats.") == 3
      expect heard.contains("*") == six[at].ends_with("broom")
      expect heard.contains("~") == six[at].ends_with("mop")
      expect heard.lines().any(line => line.starts_with("|") and (line.has('*') or line.has('~')))
    }
  })
}

test "a step is taken only in a dance, in turn and once" with scenarios {
  with_server(() => {
    seat_and_ready(four)
    _ = send("latecomer", "join\n")
    expect send("latecomer", "n\n").starts_with("! You aren't dancing.")
    expect send("a mop", "s\n").contains("! You have no step to choose now.")
    expect send("a broom", "e\n").ends_with("You choose e.\n")
    expect send("a broom", "n\n").starts_with("! You have no step to choose now.")
    expect send("a broom", "ready\n") == "! You're already dancing.\n"
    expect send("b broom", "w\n").contains("A glides east.\nB glides west.\nBar 1 of 12, second")
    expect receive("latecomer") == "\nA glides east.\nB glides west.\n"
  })
}

test "nobody waits for a dancer who hung up, or takes their seat" with scenarios {
  with_server(() => {
    seat_and_ready(four)
    _ = send("a broom", "e\n")
    close("b broom")
    expect receive("a broom").contains("A glides east.\nB misses the beat.\n")
    expect send("b mop", "leave\njoin b broom\n").contains("! No such seat is free.")
  })
}

test "a quiet player holds up neither the start nor the dance" with scenarios {
  with_server(() => {
    _ = send("wallflower", "join c\n")
    seat_and_ready(four)
    _ = tasks.sleep(25s)
    expect receive("a mop") == ""

    _ = tasks.sleep(5s)
    expect receive("a mop").starts_with("The music starts for A and B.")

    _ = tasks.sleep(30s * 36)
    heard = receive("wallflower")
    expect heard.count("A misses the beat.") == 36
    expect heard.contains("A and B share the win!")
    expect not heard.contains("|")  // Someone who sits out sees no picture, so can't tell tales.
  })
}

test "an onlooker who comes and goes doesn't disturb the dancers" with scenarios {
  with_server(() => {
    seat_and_ready(four)
    expect send("heckler", "join\nready\nleave\n".repeat(3)).count("You have left") == 3
    for player in four { expect receive(player) == "" }

    _ = send("b mop", "leave\n")
    expect receive("a mop") == "B's mop has left.\n"
  })
}

test "each dance has new dirt, and spills lie on dust only as often as by chance" with scenarios {
  with_server(() => {
    var pictures = Set<List<u8>>(), spills_on_dust = 0
    for _ in 0..30 {
      seat_and_ready(four)
      dust = marks_in(send("a broom", "look\n"))
      spills = marks_in(send("a mop", "look\n"))
      expect pictures.add(dust) and pictures.add(spills)
      for at in 0..64 {
        if dust[at] == '*' and spills[at] == '~' { spills_on_dust += 1 }
      }

      for player in four { _ = send(player, "leave\n") }
    }

    // A third of the 420 spills should, and 40 is over four standard deviations.
    expect (spills_on_dust - 140).abs() <= 40
  })
}

test "every picture and the final scores agree with a referee" (seed: u64) with scenarios {
  with_server(() => {
    seat_and_ready(six)
    var rng = random.new(seed), screen = send("a broom", "look\n")
    var referee = Referee(marks_in(screen), marks_in(send("a mop", "look\n")))
    for beat in 0..35 {
      screen = dance_beat(beat, List.filled_by(3, _ => moves[rng.below(moves.size)]))
      referee.watch_beat(dancers_in(screen), screen)
      for player in six {
        own_dirt = if player.ends_with("broom") { referee.dust } else { referee.spills }
        expect marks_in(send(player, "look\n")) == own_dirt
      }
    }

    // No picture follows the last beat, so all swap, which only changes the case of each letter.
    news = dance_beat(35, ["swap"; 3])
    referee.watch_beat(dancers_in(screen).map(letter => letter ^ 0x20), news)
    expect news.contains(referee.results())
  })
}

test "a step that's too late for the second beat becomes the secret third one" with scenarios {
  with_ann_and_house(() => {
    _ = send("bob", "join a\n")
    for player in ["ann", "bob"] { _ = send(player, "ready\n") }
    _ = send("ann", "e\n")
    wait(31s)
    expect receive("bob").contains("A misses the beat.\n")

    expect send("bob", "s\n") == "You choose s.\n"
    expect send("bob", "hold\n") == "! You have no step to choose now. Wait for the beat.\n"
    expect send("ann", "hold\n").contains("A stumbles: the leader chose hold, the follower s.\n")
  })
}
