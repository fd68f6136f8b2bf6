# Notes

README.md defines the terms, and gives the main rules.

## What must always hold
1. A crew on a call or a protected meal break is never moved, not even by accepting an old proposal,
   by insisting or by taking a move back.
2. A move is proposed only when its gain in covered demand passes the threshold. So no move leaves
   the town worse covered once its drives have ended, and a run of accepted moves always comes to an
   end.
3. The uncovered list names exactly the districts that no available vehicle can reach in time.
4. No gap is left open, no district is left behind and no gain is counted on the strength of a vehicle
   that's far off, or of a drive that a closed road prevents. Even so, no vehicle is diverted without
   counting the cover that's lost at its destination.
5. What the dispatcher has refused isn't proposed again while the refusal lasts. A refusal lapses on
   time, and rules out only what the dispatcher named.
6. A tired crew is left alone while rested crews have a move worth making within the limits.
7. Unless the dispatcher insists, the limits hold: no crew is moved beyond its allowance, sent back
   while it's settling, or disturbed while settling, tired or at a meal for a gain that isn't urgent.
8. No gap is left open in silence. If an allowed move is worth making within the limits, there's a
   proposal, and whenever insisting on some move would succeed, there's a proposal or a held-back move.
9. A move that's taken back straight away leaves no trace in the proposal, the held-back move, the
   uncovered list or anything that's read back about a crew. Taking it back later never undoes an
   arrival, a call, a break or another drive that has been reported since, and never leaves a crew idle
   anywhere but where it was waiting. An attempt that fails changes nothing.
10. Only the simulator's report changes where a vehicle is. Accepting a move or taking one back doesn't.
11. Valid input is never turned away, and an update changes only what it's about. A bad number is
    refused, changes nothing, and doesn't crash the simulator. That doesn't cover a made-up `kind` or
    `bool`, which is the caller's bug, like a false size.

## Other rules that a user would notice

### Times and input
- Every length of time includes its last second: `response_time`, `max_drive`, `lookahead`,
  `refusal_time` and `settle_time`. A gain equal to either threshold doesn't pass it.
- A district's travel time to itself counts, and times may differ by direction. `no_route` is beyond
  any limit.
- The clock never changes a status. A protected break stays protected past its expected end, until the
  simulator reports otherwise.
- Of several faults in one call, the one that's reported is the number of travel times before a post,
  and a post before the fleet. In a report or a refusal it's the vehicle first, and in a drive it's the
  district before the destination.

### Coverage
- The uncovered list is in order, and includes districts that have no demand. It counts a driving
  vehicle where it is, even one that's far off, and a crew that the limits would stop.
- A crew that's about to be free can make a move unnecessary, until it's past its expected release. It
  never takes a district off the uncovered list, and never excuses leaving a district behind.
- Whether a vehicle is far off goes by the latest report, travel times and settings, however its drive
  began. Neither a crew that's about to be free nor another far-off vehicle excuses the loss from
  diverting it, and no district is lost twice.
- A post has no limit on its vehicles. Sending one to a post that's already covered gains nothing.

### Moves
- Where README.md leaves a tie, the best move has the fewest vehicles, the least driving and the
  least workload, and then the lowest lead vehicle, post and backfill vehicle. So a chain is proposed
  only when its second vehicle may not drive straight to the gap, if only because that would send it
  back. A crew that's tired and settling counts as both.
- A chain is one move. Both thresholds apply to its two legs together, they're accepted together, and
  the brief gap while they drive isn't counted against it.
- A far-off vehicle can be a chain's backfill. A chain that it leads fails with `not_a_move`, whatever
  else is in its way. Sending it to its own destination is `not_a_move` too.
- Otherwise the obstacle that's reported is the lead's, then the backfill's, then legs that don't join
  up, and then `too_little_gain`. After those come `out_of_moves`, `sent_back` and `not_urgent`, each
  for the lead before the backfill.
- A refusal outlasts the vehicle's calls, can't be withdrawn, and doesn't recall a vehicle on its way.
  To overrule one, report the vehicle as driving.

### The limits
- Breaks shrink a workload down to 0, and no further.
- A further move restarts settling with the `settle_time` of that moment, so it shortens the settling
  if the setting has been lowered, and ends it if the setting is 0. A move that's made after a spell's
  last second begins a new spell, even one second after.
- A move takes a driving vehicle from its destination, even if it's far off or cut off, and any other
  from where it is.
- Moves are counted whatever the settings, and a count is compared with the latest `max_moves`.
- The limits don't change a gain, and an urgent gain still has to pass the ordinary threshold.

### Taking back
- A report of driving to the move's post keeps the chance open, from any district, even the post's own.
  So do the clock, a refused report, reports about other vehicles and a failed attempt to accept, insist
  or take back.
- `unavailable` and then `new_shift` are judged for the lead, and then both for the backfill. `too_late`
  also names the lead before the backfill.
- An earlier spell of settling gets its old last second back, even if that has passed.
- A crew drives back to where it was waiting even if that has no post. That's like a drive that's merely
  reported, so it may be far off or cut off, and can be diverted.
- Taking back needs no gain and isn't a refusal, so the same move may be proposed again.
