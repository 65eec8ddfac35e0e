# Notes

## Open questions about the spec
- **Do a warning's five minutes count from when it's sent, or from when it's read?** Taken as sent, since
  the server can't see it being read. After a flood, a reader of 1,000 bytes a second has about four.
- **Do my own replies count as a flood?** Taken as no, so they're never slowed. A slow reader who asks for
  over 500 bytes a second of them, for long enough, can still fall too far behind to be warned in time.
- **Has someone stopped reading if their system still takes their output?** Taken as no, since the server
  can't tell. So a client that reads nothing and sends blank lines keeps its seat in a quiet room.

## Rules that must always hold
1. My partner and I finish every beat on neighboring squares, or we both stay where we were.
2. Nobody ends up on my square or off the floor, and no couple has the right of way.
3. A dusty square becomes clean only by being swept before it's mopped.
4. I'm never shown my partner's kind of dirt.
5. The leader plays the first step and the follower the second. The third is danced only if we both
   chose it, and nobody learns my choice until the beat is over.
6. We score for just the squares that we cleaned and the figures that we really danced.
7. A dancer who goes quiet or hangs up can't stop the music for the rest of us.
8. While I read 1,000 bytes a second and answer my warnings, no amount of news costs me my seat.
9. I'm never disconnected for silence without five minutes' warning, or within 30 minutes of the start
   of my dance.
10. A player who stays silent can't keep a seat for ever.
11. No command shows me my partner's kind of dirt, or anyone else's step before its beat is over.
12. A house dancer never cheats. Its choice depends only on what a person in its seat would have been
    shown, and on chance that's unrelated to the dirt.
13. Dancing with the house, I learn no more than I would from people who chose the same steps.
14. The house never keeps anyone waiting, and never dances or keeps a room open without a person.
15. A person never loses their seat to a newcomer.
16. Once I've cut in, the house never chooses a step for me.
17. Cutting in never changes a beat's deadline.
18. I'm given a seat in a dance under way only with a tool that I named.
19. Nobody can leave a house dancer's seat empty by cutting in during a dance.

## Other rules that a player would notice

### Settled by the owner
- A dusty square needs the mop too: it's clean once it has been swept and then mopped. Mud is for good.
- An "unswept" square is one that still has dust on it. A spill with no dust under it needs no sweep.
- Only brooms see mud, and the marks for the floor come at the end, as totals. A dancer may work out
  some of the other dirt from them, since that floor is out of play.
- Partners who choose different third steps stumble, and stay where they were. Once the beat is over,
  the room is told what each chose. Only the step is secret, and not that someone has chosen.
- Diagonal squares aren't neighbors. Partners always share a side.
- One person may hold two connections, and so see both kinds of dirt. The server can't tell.
- Someone who left a dance can't cut back in with the other tool. Until that dance is over, `join`
  passes over those seats for that connection. A new connection counts as a new person.
- Comings and goings aren't limited. A stranger can fill the screens of players who are waiting. The
  remedy is another room.
- Anyone seated may dismiss house dancers during a last call, and so put it off. The remedy is the same.
- Waiting counts as silence. It runs from the latest of when a player connected, their last whole line
  (even a blank or mistyped one), and the start of a dance that they're in. Nothing else restarts it.
- After 25 minutes of each silence the player alone is warned, once, seated or not. Five minutes after
  that warning they're disconnected, and their seat is given up.
- Dancers who let every beat run out are silent. If none sends a line in a dance of over 30 minutes,
  they're all disconnected, and an onlooker hears no scores.
- A full hall drops nobody to make room, so connections that never speak can fill it for 30 minutes.

### House dancers
- Plain `invite` fills my partner's seat. Then, if fewer than two couples are complete, it completes
  one more: a half-filled one if there is one, and the earliest letter first.
- During a dance, plain `invite` fills only my partner's seat, even if I'm an onlooker. The other forms
  and `dismiss` are refused. A stand-in plays from the current beat, and stays afterward. The leaver's
  choice stands, and so does the deadline.
- House dancers are announced as people are, by letter and broom first. Between dances, a room suggests
  `invite` if it has fewer than two complete couples, or my partner's seat is empty.
- If two couples are ready and neither has a person, I'm told that a dance needs a person in one.
- On a first or second beat, a house dancer plays the first step of the best way to finish the bar with
  clear steps. A way is worth its figure's points. A mop adds 3 for each spill. A broom adds 1 for each
  square that it sweeps and 3 for each swept one that its partner mops, and takes off 2 for new mud.
- Each first step that ties for the best is as likely as the others.
- On those beats it won't play a step on which its couple bumped in the last three, even before it
  stood in. Only another couple makes a bump, and a wall or a stumble doesn't.

### Cutting in
- `join` gives a house dancer's seat, a stand-in's included, only if no open, empty seat fits the request.
  It prefers one whose partner is a person, then the earliest letter, and then the broom.
- The others hear that the house dancer has left, and then that the newcomer has arrived. If the
  newcomer leaves, the seat is empty, unless they came and went during one dance that the seat is in.
  Then the house takes it back, announced as a stand-in is, even if that dance now stops for want of a
  person. Their step stands, and so does the deadline.
- A newcomer isn't ready until they say so, and a last call that needed their couple is put off. Their
  first view doesn't speak of that last call.
- In a dance, the newcomer plays from the current beat, and the couple keeps its squares, figures and
  points. A step that a person chose before leaving still stands.

### The rest
- The floor is 8 by 8, with 20 dusty squares and 14 spills. They're dealt apart, so a square may have
  both, and none is under a couple at the start.
- Brooms lead a room's first dance, and the lead changes hands with each dance.
- `join` alone goes to the room `ballroom`, and prefers a seat that completes a couple. Anyone may join
  any room. A name is up to 32 letters, digits and hyphens, other than a, b, c, broom and mop.
- A dance needs two ready couples, and a person in a ready couple. It starts at once if every person in
  the room is in one, and otherwise 30 seconds later. People say `ready` again for each dance.
- A beat is played as soon as everyone with a say has chosen, or when its time is up. A couple whose
  step is missing stays put.
- A choice is final, and counts for the beat on which it arrives. One that's out of turn is refused.
- Nobody waits for a dancer who has left. While their seat is empty, it's closed to people until the
  dance is over, even to them. Their couple stays on the floor and is scored. If no person is left in
  the dance, there's no score.
- Someone who sits out hears the steps and the scores, but sees no dirt. Dancers aren't told when
  onlookers come and go.
- A connection is closed after a line of over 256 bytes, or ten minutes in which it takes none of the
  output that's waiting. A mistyped line is only refused.
- News is paced: 55,000 bytes at once, and then 500 a second. Of what has to wait, only the newest 1 to
  2 KiB is kept, and the player is told of the gap. Starting a dance gives back 2 KiB.
- Replies, warnings and a dancer's own dance aren't paced. News that's waiting goes out just ahead of
  them, from a reserve of 5,000 more bytes. If that's spent, it's skipped, and the notice comes later.
- Someone whose connection is blocked, and who falls 64 KiB further behind, misses the older half of
  that, and is told so. They never miss a warning of silence.
- The hall admits up to about 1,600 guests for each GiB of memory, and tells the next that it's full.
