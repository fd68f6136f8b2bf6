# Notes

## Open questions about the spec
- **Is a chain one move or two?** One. Its first leg alone may lose coverage, which the second wins
  back, so the threshold applies to the two together, and they're accepted together.
- **Where does a vehicle that's driving to a post count?** In the uncovered list, where it is now. In
  a move's gain, at the post it's driving to, or a second vehicle would be sent to the same gap.
- **Is a crew that's about to be free "available"?** No, so it never takes a district off the
  uncovered list. It can make a move unnecessary, but never excuses leaving a district behind.
- **What about a meal break that isn't protected?** That crew is available, and is spared like a
  tired one.
- **May a tired crew be moved at all?** Yes, as a last resort, since the spec's "never" doesn't list it.

## What must always hold
1. A crew on a call or a protected meal break is never moved, not even by accepting an old proposal.
2. A move is proposed only when its gain in covered demand passes the threshold. So no move leaves
   the town worse covered, and vehicles are never shuffled in circles.
3. The uncovered list names exactly the districts that no available vehicle can reach in time.
4. What the dispatcher has refused isn't proposed again while the refusal lasts.
5. A tired crew is left alone while rested crews have a move worth making.
6. A gap isn't left open when an allowed move is worth making.
7. A bad number from the simulator is refused, changes nothing, and doesn't crash it.
