# Notes

## Rules that must always hold

### Dancing
- My partner and I finish every beat on neighboring squares, or we both stay where we were.
- Nobody ends up on my square or off the floor, and no couple has the right of way.
- A dusty square becomes clean only by being swept before it's mopped.
- We score for just the squares that we cleaned and the figures that we really danced.

### Turns and secrets
- The leader plays the first step and the follower the second, and the third is danced only if we both
  chose it. Whatever anyone says, I'm never shown someone else's step before its beat is over, or my
  partner's kind of dirt.
- The house neither cheats nor tells. Its choice depends only on what a person in its seat would have been
  shown, and on chance that's unrelated to the dirt. I learn no more from it than from people who chose
  the same steps.

### Seats
- A person never loses their seat to a newcomer.
- I'm given a seat in a dance under way only with a tool that I named.
- Cutting in never changes a beat's deadline, or leaves a house dancer's seat in a dance empty. While I
  hold the seat, the house never chooses a step for me.

### Waiting and silence
- Nobody can stop the music for the rest of us: not a dancer who goes quiet or hangs up, and not the
  house, which keeps nobody waiting.
- The house never dances, or keeps a room open, without a person.
- A player who stays silent can't keep a seat for ever. But I'm never disconnected for silence without
  five minutes' warning, or within 30 minutes of the start of my dance.
- While I read 1,000 bytes a second and answer my warnings, no amount of news costs me my seat.

## Other rules that a player would notice
These are the ones that neither SPEC.md nor README.md gives.

### The floor
- There are 20 dusty squares and 14 spills. A square may have both, and none is under a couple at the
  start. A spill needs a sweep first only if there's dust under it.
- Only brooms see mud. The marks for the floor come only at the end, as totals.

### Joining a room
- `join` alone goes to the room `ballroom`. Anyone may join any room. A name is up to 32 letters, digits
  and hyphens, other than a, b, c, broom and mop.
- Of empty seats, `join` prefers one that completes a couple. Of the house's, it prefers one whose partner
  is a person. Then it takes the earliest letter, and then the broom.
- When a newcomer takes a house dancer's seat, the others hear that the house dancer has left, and then
  that the newcomer has arrived.
- Someone who sits out hears the steps and the scores. Dancers aren't told when onlookers come and go.

### Starting a dance
- A dance needs two ready couples, and a person in a ready couple. It starts at once if every person in
  the room is in one, and otherwise after a last call of 30 seconds. People say `ready` again each time.
- A last call is put off if a couple that it needed stops being ready, as when someone leaves, dismisses
  a house dancer or takes one's seat. That newcomer's first view doesn't speak of the last call.
- Between dances, a view says what the room is waiting for: two ready couples, a person in one, or the end
  of the last call. It suggests `invite` if fewer than two couples are complete, or I have no partner.
- The view that closes a dance says that a dance needs two couples even if two are ready, with a person
  in one. The last call or the next dance then follows at once.
- Brooms lead a room's first dance, and the lead changes hands with each dance.

### Beats
- A beat is played as soon as everyone with a say has chosen, or when its time is up. A couple whose
  step is missing stays put.
- A choice is final. One that's out of turn is refused.
- If a fault in the server stops a dance, there's no score. The room is told, in news that's paced.
- Partners who stumble stay where they were. Once the beat is over, the room is told what each chose.

### Leaving a dance, and cutting in
- Nobody waits for a dancer who has left. A step that they chose stands, whoever takes the seat, and so
  does the deadline. The couple stays on the floor, keeps its figures and points, and is scored.
- A leaver's seat stays empty, unless they had cut in during that dance. Then the house takes it back,
  announced as a stand-in is, even if the dance now stops for want of a person.
- A stand-in plays from the current beat, and stays after the dance. An onlooker may invite a partner
  during a dance too.

### House dancers
- When plain `invite` completes a second couple, it picks a half-filled one if there is one, and the
  earliest letter first. House dancers are announced as people are, by letter and broom first.
- On a first or second beat, a house dancer plays the first step of the best way to finish the bar with
  clear steps. A way is worth its figure's points. A mop adds 3 for each spill. A broom adds 1 for each
  square that it sweeps and 3 for each swept one that its partner mops, and takes off 2 for new mud.
  Each first step that ties for the best is as likely as the others.
- On those beats it won't play a step on which its couple bumped in the last three, even before it
  stood in. Only another couple makes a bump, and a wall or a stumble doesn't.

### Silence
- A silence runs from the latest of when a player connected, their last whole line (even a blank or
  mistyped one), and the start of a dance that they're in. Nothing else restarts it, so a dancer who lets
  every beat run out is silent.
- Only the silent player is warned, seated or not. The five minutes count from when the warning is sent,
  and not from when it's read, so after a flood the slowest reader has about four.

### Floods and slow readers
- Of the news that has to wait in a flood, only the newest 1 to 2 KiB is kept. Starting a dance gives
  back 2 KiB of the 55 KB that may come at once.
- Warnings aren't paced, any more than replies or a dancer's own dance. News that's waiting goes out just
  ahead of these, from a reserve of 5,000 more bytes. If that's spent, it's skipped, and the notice comes
  later.
- My own replies never count as a flood. If I read slowly, and ask for over 500 bytes a second of them
  for long enough, I can fall too far behind to be warned in time.
- Someone whose connection is blocked, and who falls 64 KiB further behind, misses the older half of
  that, and is told so. They never miss a warning of silence.
- A client hasn't stopped reading while its system still takes its output. So one that reads nothing and
  sends blank lines keeps its seat in a quiet room.

### Connections
- A mistyped line is only refused, and doesn't close the connection.
- The hall admits up to about 1,600 guests for each GiB of memory, and tells the next that it's full. It
  drops nobody to make room.
