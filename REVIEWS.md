# Reviews

## 2027-01-08, of commit 90d8175

**No bug found.**

### What was tried
All of it ran against the built server, over TCP.
- 522,500 random commands and hang-ups, from 2 to 7 players in a room, with each reply compared to a
  separate model of the rules. That took in 3,298 whole dances and 9,839 cut-ins, 3,672 of them in a
  dance. Seats, news, pictures, scores and the house's third steps all agreed. Of its other steps, the
  model checked only that they were clear and hadn't just bumped.
- Eight people cutting in at once on five house seats, 100 times. Cutting in late in a beat and during a
  last call, which both ended on time. A shutdown and a restart.
- Odd lines: capitals, tabs, CR LF, telnet and non-ASCII bytes, names of 32 and 33 letters, lines of 256
  and 257 bytes, half a line, commands after `quit`, a half-closed connection and an HTTP request.
- Silence on a real clock, for a dancer, a newcomer who cut in, a player who answers the warning and one
  who never finishes a line. A player who stopped reading lost their seat after 61 seconds.
- A full hall of 14,936 connections, nearly all of them leavers of one dance. The dancer kept their
  connection and could still step. File descriptors set that limit, so a larger hall wasn't tried.

### For the owner to decide
Each of these follows NOTES.md, but could hurt a player. The worst is first.

1. **An honest player who reconnects can be shown the other kind of dirt.** A's broom dances with a house
   mop, and another person is in B. The broom's connection drops, and they connect again and say `join a`.
   Their own seat is closed, so they become A's mop, and see the spills of the floor whose dust they've
   just seen. A's broom then stays empty unless they say `invite`. You've accepted that the server can't
   tell who a connection is, but this takes no wish to cheat. Should a bare `join a` do that?
2. **A stranger can spoil any dance with the house.** One player says `join`, `invite` and `ready`. A
   stranger connects three times, says `join a`, `join b` and `join b`, and hangs up each time. All three
   house dancers are gone. `invite` brings back the partner, but `invite b` is refused, so B can't move
   again in that dance. With two connections, cutting in, leaving and inviting sent the dancer 80,000
   lines in 3 seconds. A plain `join` goes to `ballroom`, so that's where lone players will be. This is
   the second open question in NOTES.md.
3. **A dropped partner can't get back in until the server sees the old connection close.** While it stays
   open and silent, as it may when a network drops, `invite` gets `! There's no seat to fill.` and their
   `join a mop` is refused. README.md's advice to say `invite` doesn't help then. This was tried with an
   idle connection, and not with real packet loss.
4. **A step that's just too late becomes the secret third step.** With `--beat 2s`, the follower sends `s`
   for the second beat 0.3 seconds late. They get `You choose s.`, it counts for the third beat, and they
   can't change it. That bar has already lost its figure, but the couple may stumble too.

## 2027-01-08, a second review, of commit 136960e

**Two bugs found.** Both need a stranger who floods a room, and a player whose client reads only a few
KB a second. Both were seen on the built server, over loopback TCP with default socket buffers and a real
clock. The speeds and times may differ on a real network.

### Bugs
1. **A stranger can disconnect a player who never stops reading.**
   - Input: a player says `join` and `ready`, and then reads 200 bytes every 0.1 seconds. A second player
     joins, to watch. A stranger sends `join` and `leave` 150 times every 0.1 seconds, and reads the replies.
   - Right answer: the player misses some news, and keeps their connection and seat. NOTES.md's rule 8
     says that no amount of news costs me my connection "while I keep reading". README.md allows it only
     if you "read none of your waiting output for a minute".
   - What happened: after 290 to 298 seconds, in three runs of three, the server dropped the player and the
     watcher heard `A's broom has left.` The log said that the peer "didn't read anything for 60000 ms",
     though it had never paused for more than about 0.1 seconds. A reader of 100 bytes a second was dropped
     after 81 seconds, and one of 3,000 after 216. Readers of 5,000 or more lasted the whole 8 minutes.
2. **After one burst of news, a player is dropped for silence before the warning reaches them.**
   - Input: a player says `join`, and then reads 100 bytes every 0.1 seconds, ready to answer a warning at
     once. A second player joins, to watch. At 24:30 a stranger sends `join` and `leave` 10,000 times,
     which takes about a second, and then stops.
   - Right answer: the player is warned in time to answer, and stays. Rule 9 promises five minutes'
     warning. NOTES.md also says that someone who falls 64 KiB behind skips the older half, so this player
     should be about a minute behind at most.
   - What happened: the watcher heard `A's broom has left.` at 30:01, while the player was still reading
     old news. They got the warning and `! You have been silent for too long. Good night.` together, at
     31:08. Two more runs ended that way too, one with 9,000 visits and one at 1,200 bytes a second. At
     2,000 bytes a second the warning came at 28:05, and the player stayed. With no burst, it came at 25:00.

### What else was tried
None of this showed a bug. It all ran against the built server.
- The house's first and second steps, which the last review only partly checked: 72,000 of them, in 1,500
  dances, against a separate model of NOTES.md. Each was one of the best, including 3,123 after a bump,
  and ties were settled evenly. The same two connections played every dance, and memory stayed at 3 MB.
- 14,000 rooms dancing at once with `--beat 1s`, each with one silent person and five house dancers. All
  heard the scores, nobody waited 2 seconds for a beat, and all were told of the shutdown. The same went
  for a full hall of 409 rooms, under a memory limit of 256 MB.
- A step sent by a slow reader just after a flood in their dance. It counted, at most about 3 seconds late.
- First lines that resemble HTTP or TLS, such as `GET READY`, commands sent a byte at a time, a beat that
  ends in the middle of a line, a 256-byte line with its CR and LF sent apart, and 12 forms of `--beat`.
- Leaving a dance and coming back by way of an onlooker's seat or a rival's, and an onlooker who is ready
  when a dance ends.

### For the owner to decide
These follow NOTES.md, and add to the four above.

5. **A dancer can wreck a rival house couple, and then take their own seat back.** Two people are A, and the
   house is B. A's broom says `leave`, `join b` and `leave`. Their partner says `invite`, and they say
   `join a`. B has no broom for the rest of the dance, so it can make no more figures, and A dances on.
   Unlike item 2, this takes no stranger or extra connection.
6. **Some dropped connections can't be made good.** If both partners of a couple drop, as two on one network
   might, nobody can invite a stand-in for them. The other couple's `invite` and `invite a` are refused,
   and so is their own `join a`. A lone player who drops loses the dance and its scores at once.
