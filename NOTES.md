# Notes

## Open questions about the spec
- **Are dancers who let every beat run out silent?** Taken as yes. If none of them sends a line in a
  dance of over 30 minutes, they're all disconnected, and an onlooker hears no scores.
- **May a full hall drop someone who has yet to speak?** Taken as no, since they'd have had no warning.
  So connections that never speak can keep the hall full for 30 minutes.

## Rules that must always hold
1. My partner and I finish every beat on neighboring squares, or we both stay where we were.
2. Nobody ends up on my square or off the floor, and no couple has the right of way.
3. A dusty square becomes clean only by being swept before it's mopped.
4. I'm never shown my partner's kind of dirt.
5. The leader plays the first step and the follower the second. The third is danced only if we both
   chose it, and nobody learns my choice until the beat is over.
6. We score for just the squares that we cleaned and the figures that we really danced.
7. A dancer who goes quiet or hangs up can't stop the music for the rest of us.
8. However much news other players cause, it doesn't cost me my connection while I keep reading.
9. I'm never disconnected for silence without five minutes' warning, or within 30 minutes of the start
   of my dance.
10. A player who stays silent can't keep a seat for ever.
11. No command shows me my partner's kind of dirt, or anyone else's step before its beat is over.

## Other rules that a player would notice

### Settled by the owner
- A dusty square needs the mop too: it's clean once it has been swept and then mopped. Mud is for good.
- An "unswept" square is one that still has dust on it. A spill with no dust under it needs no sweep.
- Only brooms see mud, and the marks for the floor come at the end, as totals. A dancer may work out
  some of the other dirt from them, since that floor is out of play.
- Partners who choose different third steps stumble, and stay where they were. Once the beat is over,
  the room is told what each chose. Only the step is secret, and not that someone has chosen.
- Diagonal squares aren't neighbors. Partners always share a side.
- One person may hold two connections, and so see both kinds of dirt. The server can't tell.
- Comings and goings aren't limited. A stranger can fill the screens of players who are waiting, though
  not of dancers. The remedy is another room.
- Waiting counts as silence. It runs from the latest of when a player connected, their last whole line
  (even a blank or mistyped one), and the start of a dance that they're in. Nothing else restarts it.
- After 25 minutes of each silence the player alone is warned, once, seated or not. Five minutes after
  that warning they're disconnected, and their seat is given up.

### The rest
- The floor is 8 by 8, with 20 dusty squares and 14 spills. They're dealt apart, so a square may have
  both, and none is under a couple at the start.
- Brooms lead a room's first dance, and the lead changes hands with each dance.
- `join` alone goes to the room `ballroom`, and prefers a seat that completes a couple. Anyone may join
  any room. A name is up to 32 letters, digits and hyphens, other than a, b, c, broom and mop.
- A dance starts at once if everyone in the room is in one of two or three ready couples. Otherwise it
  starts 30 seconds after two couples are ready. Dancers say `ready` again for each dance.
- A beat is played as soon as everyone with a say has chosen, or when its time is up. A couple whose
  step is missing stays put.
- A choice is final, and counts for the beat on which it arrives. One that's out of turn is refused.
- Nobody waits for a dancer who has left. Their seat stays closed until the dance is over, even to
  them, and their couple stays on the floor and is scored. If all dancers leave, there's no score.
- Someone who sits out hears the steps and the scores, but sees no dirt. Dancers aren't told when
  onlookers come and go.
- A connection is closed after a line of over 256 bytes, or a minute in which it reads none of the
  output that's waiting. A mistyped line is only refused.
- Someone who falls 64 KiB behind misses the older half of it, and is told so. They never miss a
  warning of silence.
- The hall admits up to about 1,600 guests for each GiB of memory, and tells the next that it's full.
