# Reviews

## 2027-01-08, of commit 90d8175

**No bug found.**

### What was tried
All of it ran against the built server, over TCP.
- 522,500 random commands and hang-ups, from 2 to 7 players in a room, with each reply compared to a
  separate model of the rules. That took in 3,298 whole dances and 9,839 cut-ins, 3,672 of them in a
  dance. Seats, news, pictures, scores and the house's third steps all agreed. Of its other steps, the
  model checked only that they were clear and hadn't just bumped.
- Eight people cutting in at once on five house seats, 100 times. Cutting in late in a beat and during a
  last call, which both ended on time. A shutdown and a restart.
- Odd lines: capitals, tabs, CR LF, telnet and non-ASCII bytes, names of 32 and 33 letters, lines of 256
  and 257 bytes, half a line, commands after `quit`, a half-closed connection and an HTTP request.
- Silence on a real clock, for a dancer, a newcomer who cut in, a player who answers the warning and one
  who never finishes a line. A player who stopped reading lost their seat after 61 seconds.
- A full hall of 14,936 connections, nearly all of them leavers of one dance. The dancer kept their
  connection and could still step. File descriptors set that limit, so a larger hall wasn't tried.

### For the owner to decide
Each of these follows NOTES.md, but could hurt a player. The worst is first.

1. **An honest player who reconnects can be shown the other kind of dirt.** A's broom dances with a house
   mop, and another person is in B. The broom's connection drops, and they connect again and say `join a`.
   Their own seat is closed, so they become A's mop, and see the spills of the floor whose dust they've
   just seen. A's broom then stays empty unless they say `invite`. You've accepted that the server can't
   tell who a connection is, but this takes no wish to cheat. Should a bare `join a` do that?
2. **A stranger can spoil any dance with the house.** One player says `join`, `invite` and `ready`. A
   stranger connects three times, says `join a`, `join b` and `join b`, and hangs up each time. All three
   house dancers are gone. `invite` brings back the partner, but `invite b` is refused, so B can't move
   again in that dance. With two connections, cutting in, leaving and inviting sent the dancer 80,000
   lines in 3 seconds. A plain `join` goes to `ballroom`, so that's where lone players will be. This is
   the second open question in NOTES.md.
3. **A dropped partner can't get back in until the server sees the old connection close.** While it stays
   open and silent, as it may when a network drops, `invite` gets `! There's no seat to fill.` and their
   `join a mop` is refused. README.md's advice to say `invite` doesn't help then. This was tried with an
   idle connection, and not with real packet loss.
4. **A step that's just too late becomes the secret third step.** With `--beat 2s`, the follower sends `s`
   for the second beat 0.3 seconds late. They get `You choose s.`, it counts for the third beat, and they
   can't change it. That bar has already lost its figure, but the couple may stumble too.
