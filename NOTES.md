# Notes

## Open questions about the spec
- **Does a dusty square need the mop too?** Taken as yes: it's clean once it has been swept and then
  mopped. Mud is for good, since a muddy square can no longer be swept before it's mopped.
- **What is an "unswept" square?** Taken as one that still has dust on it. A spill with no dust
  under it can be mopped without a sweep.
- **Who sees mud, and the score?** Either would tell a mop where dust was. So only brooms see mud,
  and the marks for the floor come at the end, as totals that name no square.
- **What if partners choose different third steps?** They stumble, and stay where they were. Once
  the beat is over, the room is told what each chose.
- **Are diagonal squares neighbors?** Taken as no. Partners always share a side.

## Rules that must always hold
1. My partner and I finish every beat on neighboring squares, or we both stay where we were.
2. Nobody ends up on my square or off the floor, and no couple has the right of way.
3. A dusty square becomes clean only by being swept before it's mopped.
4. I'm never shown my partner's kind of dirt.
5. The leader plays the first step and the follower the second. The third is danced only if we both
   chose it, and nobody learns my choice until the beat is over.
6. We score for just the squares that we cleaned and the figures that we really danced.
7. A dancer who goes quiet or hangs up can't stop the music for the rest of us.
