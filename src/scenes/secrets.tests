// These run the server twice, with only a secret changed, and compare all that the players are
// sent. So they cover the hall and the connections, where the proofs in src/secrets/ stop.
import random
import tasks
import server/scenarios { close }
import ../help
import ../main { with_server }
import ../repertoire { every_kind_of_line }
import ../screens { marks_in }
import ./players { arrivals, dance_beat, four, moves, receive, seat_and_ready, send, six }

// Answers the hall's draws, which are for dust, for spills and for the house's chance in turn.
shared type Dealer {
  dust: Int,
  spills: Int,
  chance: Int = 0,
  is_stacked: Bool = false,  // If so, each dance gets the same floor, whatever was drawn before.
  draws: Int = 0,
}

Dealer is Random {
  fn below(edit self, n: Int) -> Int {
    if n < 1 << 62 { return 0 }  // This isn't for a seed.
    @draws += 1
    seed = [@dust, @spills, @chance][(@draws - 1) % 3]
    if @is_stacked { seed } else { (@draws << 32) + seed }
  }

  forward bytes
}

// All that each connection has been sent.
type Transcripts { heard: Map<Text, Text> = Map() }

fn Transcripts.say(edit self, player: Str, lines: Str) {
  reply = send(player, lines)
  @heard.get_or_insert(player, "").add(reply)
}

fn Transcripts.play_until(edit self, edit rng: random.Rng, players: [Str], news: Str, times: Int) {
  asides = every_kind_of_line.filter(line => line is not "leave" | "quit") + ["hold"]
  for _ in 0..500 {
    if @heard[players[0]].count(news) >= times { return }
    step = moves[rng.below(moves.size)]
    for player in players {
      line = asides.get(rng.below(4 * asides.size)) else step
      @say(player, "{line}\n")
    }
  }

  panic("the dance is stuck")
}

// Three couples dance, and lose two dancers on the way. A's broom says the lines of `interval`.
// Then two couples dance, and one person watches.
fn evening(take dealer: Dealer, steps_seed: u64, interval: Str) -> Transcripts {
  var all = Transcripts {}, rng = random.new(steps_seed)
  with Random = take dealer {
    with_server(() => {
      for player in six { all.say(player, "join {player}\n") }
      for player in six { all.say(player, "ready\nlook\n") }
      all.play_until(edit rng, six, "Bar 4 ", 1)
      _ = tasks.sleep(65s)  // Two beats are late, and no step races a deadline.
      all.play_until(edit rng, six, "Bar 9 ", 1)
      close("c mop")
      all.say("c broom", "leave\njoin c mop\nlook\n")
      all.play_until(edit rng, four, "The music ends.", 1)

      // The house may have been invited, and its steps would rightly differ with the dirt.
      all.say("a broom", "{interval}dismiss\n")
      for player in four { all.say(player, "look\nready\n") }
      all.say("onlooker", "join\nlook\n")
      all.play_until(edit rng, four[..] + ["onlooker"], "The music ends.", 2)
      for player in four[..] + ["onlooker"] { all.say(player, "look\nleave\nquit\n") }
    })
  }

  all
}

// Leaves out the floor's totals and the winners, which only the lines after the last beat may give.
fn without_totals(heard: Str) -> List<Text> {
  var lines = List<Text>(), is_scoring = false
  for line in heard.lines() {
    if not is_scoring {
      lines.push(line)
      is_scoring = line == "The music ends."
    } else if line.words().list() is [couple, "scores", _, _, "cleaned,", _, "muddied,", ..] {
      lines.push("{couple} {line.cut_text("muddied,").1 else ""}")
    } else {
      expect line.ends_with(" wins!") or line.ends_with(" share the win!")
      is_scoring = false
    }
  }

  lines
}

// Returns the evening that the others were compared with.
fn expect_only_totals_to_differ(steps_seed: u64, interval: Str = "") -> Transcripts {
  original = evening(Dealer { dust: 1, spills: 2 }, steps_seed, interval)
  new_dust = evening(Dealer { dust: 3, spills: 2 }, steps_seed, interval)
  new_spills = evening(Dealer { dust: 1, spills: 4 }, steps_seed, interval)
  for player, heard in original.heard {
    sees_dust = without_totals(heard) != without_totals(new_dust.heard[player])
    sees_spills = without_totals(heard) != without_totals(new_spills.heard[player])
    expect (sees_dust, sees_spills) == (player.ends_with("broom"), player.ends_with("mop"))
  }

  expect original.heard["a mop"].contains("A misses the beat.")
  expect original.heard["onlooker"].contains("A dance is under way.")
  original
}

test "all evening, only the totals depend on dirt that a player mustn't see" (steps_seed: u64)
    with scenarios {
  _ = expect_only_totals_to_differ(steps_seed)
}

test "only the totals depend on hidden dirt, though the house is invited between dances"
    with scenarios {
  heard = expect_only_totals_to_differ(steps_seed: 128, interval: "invite c\n").heard["a mop"]
  between_dances = heard.cut_text("The music ends.").1?.cut_text("The music starts").0
  expect between_dances?.contains(arrivals(["C's broom", "C's mop"])) == true
}

// `chooser` picks a third step. The others then do all that they can, short of ending the beat.
fn third_beat(chooser: Str, secret: Str) -> Transcripts {
  var all = Transcripts {}
  with Random = Dealer { dust: 1, spills: 2 } {
    with_server(() => {
      seat_and_ready(four)
      for player in ["a broom", "b broom", "a mop", "b mop"] { all.say(player, "hold\n") }
      all.say("onlooker", "join\n")
      expect send(chooser, "{secret}\n").ends_with("You choose {secret}.\n")

      // The partner's n is the secret step in one run, and not in the other.
      others = ["a broom", "a mop", "b broom", "onlooker"].filter(player => player != chooser)
      for player in others { all.say(player, "look\nready\njoin\nhelp\nn\nlook\ncw\n") }
      all.say("b broom", "leave\njoin b\njoin\nlook\n")
      close(chooser)
      _ = tasks.sleep(20s)
      for player in others + ["b mop"] { all.say(player, "look\n") }

      news = send("b mop", "n\n")
      expect news.contains(if secret == "n" { "A glides north." } else { "A stumbles" })
    })
  }

  all
}

test "until the beat is over, nothing that the others are sent depends on a third step"
    with scenarios {
  chooser = each("a broom", "a mop")
  secret = each("e", "s", "w", "cw", "ccw", "swap", "hold")
  expect third_beat(chooser, secret) == third_beat(chooser, "n")
}

// The players say `line` one after another, and then each listens once more.
fn all_say(players: [Str], line: Str) -> Transcripts {
  var all = Transcripts {}
  for player in players { _ = receive(player) }
  for player in players { all.say(player, "{line}\n") }
  for player in players { all.say(player, "") }
  all
}

// The couples glide toward the middle for some beats, and then everyone says `line`.
fn replies_on_floor(take dealer: Dealer, beats: Int, line: Str) -> Transcripts {
  var all = Transcripts {}
  with Random = take dealer {
    with_server(() => {
      seat_and_ready(four)
      _ = send("onlooker", "join\n")
      for beat in 0..beats { _ = dance_beat(beat, ["e", "w"]) }
      all = all_say(["stranger", "onlooker"] + four[..], line)
    })
  }

  all
}

test "no command's reply depends on dirt that a player mustn't see" with scenarios {
  (beats, line) = (each(0, 2, 4), each(every_kind_of_line))
  original = replies_on_floor(Dealer { dust: 1, spills: 2 }, beats, line)
  new_dust = replies_on_floor(Dealer { dust: 3, spills: 2 }, beats, line)
  new_spills = replies_on_floor(Dealer { dust: 1, spills: 4 }, beats, line)
  for player, heard in original.heard {
    sees_dust = heard != new_dust.heard[player]
    sees_spills = heard != new_spills.heard[player]
    has_picture = not marks_in(heard).is_empty()
    expect sees_dust == (has_picture and player.ends_with("broom"))
    expect sees_spills == (has_picture and player.ends_with("mop"))
  }
}

// All hold until `beat`, when `chooser` picks `secret`. Then everyone says `line`, but for one of
// B, who keeps the beat from ending.
fn replies_to_choice(beat: Int, chooser: Str, secret: Str, line: Str) -> Transcripts {
  var all = Transcripts {}
  with Random = Dealer { dust: 1, spills: 2 } {
    with_server(() => {
      seat_and_ready(four)
      _ = send("onlooker", "join\n")
      for earlier in 0..beat { _ = dance_beat(earlier, ["hold", "hold"]) }
      expect send(chooser, "{secret}\n").ends_with("You choose {secret}.\n")

      dawdler = if beat == 0 { "b broom" } else { "b mop" }
      others = four.filter(player => player != chooser and player != dawdler)
      all = all_say(["stranger", "onlooker"] + others + [chooser], line)
      all.say(dawdler, "")
      all.heard.swap_remove(chooser)  // It's no secret from them.
    })
  }

  all
}

test "no command's reply depends on someone else's unplayed step" with scenarios {
  (beat, chooser) = each((0, "a broom"), (1, "a mop"), (2, "a broom"), (2, "a mop"))
  line = each("", "n\n") + each(every_kind_of_line)  // They speak before or after choosing.
  expect replies_to_choice(beat, chooser, "cw", line) == replies_to_choice(beat, chooser, "n", line)
}

test "figures and then help read the same, whatever the dirt and the partner's third step"
    with scenarios {
  lines = "figures\nhelp"
  wanted = help.figure_list() + help.rules()
  for (dust, spills) in [(1, 2), (3, 2), (1, 4)] {
    heard = replies_on_floor(Dealer { dust, spills }, 0, lines).heard
    expect heard["a mop"] == wanted and heard["a broom"] == wanted
  }

  for secret in ["cw", "n"] {
    expect replies_to_choice(2, "a broom", secret, lines).heard["a mop"] == wanted
  }
}

// The steps that the leader and the follower chose, going by a couple's line of the news.
fn steps_behind(line: Str) -> [Text; 2]? {
  words = line.words().map(word => word.trim_chars(punctuation))
  step = match words {
    [_, "stumbles", _, _, _, led, _, _, followed] => return [led, followed]
    [_, "glides", way, ..] => way[..1]
    [_, "turns", way, ..] => if way == "clockwise" { "cw" } else { "ccw" }
    [_, "swaps", ..] => "swap"
    [_, "holds", ..] => "hold"
    [_, "tries", tried, ..] => tried
    else => return none
  }

  [step, step]
}

const punctuation = ascii_set(".,:")

// `player` dances at random, and tries every command before each step. If there's a script, three
// people dance by it, and otherwise the house dances. Returns all that `player` hears of the dance.
fn dance_seen_by(player: Str, seed: u32, script: [[Text; 2]]) -> Text {
  var heard = "", rng = random.new(seed)
  asides = every_kind_of_line.filter(line => line is not "n" | "leave" | "quit").join("\n")
  people = if script.is_empty() { [] } else { four.filter(other => other != player) }
  chance = 3 * Int(seed)
  with Random = Dealer { dust: chance + 1, spills: chance + 2, chance, is_stacked: true } {
    with_server(() => {
      seat_and_ready(people)
      heard.add(send(player, "join {player}\ninvite\nready\n"))
      for beat in 0..36 {
        has_a_say = four.filter(each => beat % 3 == 2 or each.ends_with(["broom", "mop"][beat % 3]))
        if has_a_say.has(player) {
          heard.add(send(player, "{asides}\n{moves[rng.below(moves.size)]}\n"))
        }

        for at, other in four {
          if people.has(other) and has_a_say.has(other) {
            _ = send(other, "{script[2 * beat + at / 2][at % 2]}\n")
          }
        }
      }

      heard.add(receive(player))
    })
  }

  dance = heard.cut_text("The music starts").1 else panic("there was no dance")
  dance.cut_text("Here: ").0
}

test "a dance with the house reads just like one with people who chose the same steps" (seed: u32)
    with scenarios {
  player = each("a broom", "a mop")
  with_house = dance_seen_by(player, seed, [])
  script = with_house.lines().filter_map(line => steps_behind(line))
  expect script.size == 2 * 36 and with_house.contains("The music ends.")
  expect dance_seen_by(player, seed, script) == with_house
}
