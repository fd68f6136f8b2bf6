# Notes

## Open questions
None.

## What must always hold
1. A crew on a call or a protected meal break is never moved, not even by accepting an old proposal,
   by insisting or by taking a move back.
2. A move is proposed only when its gain in covered demand passes the threshold. So no move leaves
   the town worse covered once its drives have ended, without relying on any vehicle that's far off,
   and a run of accepted moves always comes to an end. No gain rests on a drive that a closed road
   prevents.
3. The uncovered list names exactly the districts that no available vehicle can reach in time.
4. What the dispatcher has refused isn't proposed again while the refusal lasts. A refusal lapses on
   time, and rules out only what the dispatcher named.
5. A tired crew is left alone while rested crews have a move worth making within the limits.
6. A gap isn't left open when an allowed move within the limits is worth making.
7. A bad number from the simulator is refused, changes nothing, and doesn't crash it. This doesn't
   cover a made-up `kind` or `bool`, which is the caller's bug, like a false size.
8. Valid input is never turned away, and an update changes only what it's about.
9. Accepting a move, or taking one back, doesn't change where any vehicle is. Only the simulator's
   report does.
10. No gap is left open, and no district is left behind, on the strength of a vehicle that's far off.
11. No vehicle is diverted without counting the cover that's lost at its destination.
12. Unless the dispatcher insists, no crew is moved beyond its allowance, sent back while it's
    settling, or disturbed while settling, tired or at a meal for a gain that isn't urgent. Those
    three are "the limits".
13. The limits never leave a gap open in silence: whenever insisting on some move would succeed,
    there's a proposal or a held-back move.
14. A move that's taken back straight away leaves no trace: the proposal, the held-back move, the
    uncovered list and all that's read back about a crew are as they were before it.
15. An attempt to take back that fails changes nothing.
16. Taking back never undoes an arrival, a call, a break or another drive that has been reported since
    the move.
17. Taking back never leaves a crew idle anywhere but where it was waiting before the move.

## Other rules that a user would notice
- Every length of time includes its last second: `response_time`, `max_drive`, `lookahead`,
  `refusal_time` and `settle_time`. A gain equal to either threshold doesn't pass it, and a workload
  equal to `tired_after` isn't tired.
- A district's travel time to itself counts, and times may differ by direction. `no_route` is beyond
  any limit.
- The uncovered list is in order, and includes districts that have no demand.
- The clock never goes back, and never changes a status. A protected break stays protected past its
  expected end, until the simulator reports otherwise.
- A crew that's about to be free isn't available, so it never takes a district off the uncovered
  list. It can make a move unnecessary, but never excuses leaving a district behind.
- A release time is believed, however often it slips. A crew that's past its expected release no
  longer counts as about to be free.
- A tired crew may be moved, as a last resort and for an urgent gain. A crew on an unprotected meal
  break is available, and is spared like a tired one.
- A workload grows by each second on a call or driving, shrinks by each second on a break, down to 0,
  and is cleared by going off duty. Every crew starts an exercise at 0.
- The best move has the fewest crews that are tired or at a meal, then the fewest that are settling,
  then the greatest gain, the fewest vehicles, the least driving and the least workload, and then the
  lowest lead vehicle, post and backfill vehicle. A crew that's tired and settling counts as both.
- So a chain is proposed only when its second vehicle may not drive straight to the gap, if only
  because that would send it back. It has two vehicles at most, and the second takes exactly the post
  that the first gives up. A gap that needs anything more stays open.
- A chain is one move. Both thresholds apply to its two legs together, they're accepted together, and
  the brief gap while they drive isn't counted against it.
- Each move is judged alone, so one may call back a vehicle that an earlier one sent, once its crew
  has stopped settling.
- A vehicle that's driving to a post can be diverted. Moving a crew ends its unprotected break.
- The uncovered list counts a driving vehicle where it is, even if it's far off. A gain counts it at
  its destination, or nowhere if it's far off, or where it is if there's `no_route`.
- Whether a vehicle is far off goes by the latest report, travel times and settings, however its
  drive began. One that's cut off by `no_route` isn't far off.
- A crew that's about to be free doesn't excuse the loss from diverting a far-off vehicle, and nor
  does another far-off vehicle. No district is lost twice.
- A far-off vehicle can be a chain's backfill, but can't lead one. Accepting such a chain fails with
  `not_a_move`, whatever else is in its way, and so does sending the vehicle to its own destination.
- A post has no limit on its vehicles. Sending one to a post that's already covered gains nothing.
- A refusal outlasts the vehicle's calls, keeps the length that was set when it was made, and can't
  be withdrawn. It doesn't recall a vehicle on its way. Insisting doesn't get past it. To overrule
  the library even there, report the vehicle as driving.
- An accepted move leaves each of its crews settling for the `settle_time` set at that moment. A
  further move restarts that, so it shortens the settling if the setting has been lowered, and ends it
  if the setting is 0. Of reports, only a call or going off duty ends it.
- Each accepted move adds one to each of its crews' move counts, whatever the settings, unless it's
  taken back. Only going off duty clears a count. A drive that's merely reported neither counts nor
  starts settling.
- `out_of_moves`: the crew's count has reached the latest `max_moves`, unless that's 0.
- `sent_back`: the crew is settling, and a move in this unbroken spell of settling took it from that
  post. A move made after the spell's last second begins a new spell, even one second after.
- A move takes a driving vehicle from its destination, even if it's far off or cut off, and any other
  from where it is.
- `not_urgent`: the crew is settling, tired or at a meal, and the move's gain doesn't pass
  `urgent_threshold`. The ordinary threshold still applies.
- Every other obstacle comes before those three, which come in that order, and within each the lead
  comes before the backfill.
- The limits change neither a gain nor the uncovered list. A limited crew still covers its districts.
- A move is held back only when there's no proposal. It's the best that only the limits stop.
- Insisting gets past the limits and nothing else. The move counts, and starts settling, like any other.
- Only the latest move that was accepted or insisted on can be taken back, only once, and a chain only
  whole. A failed attempt to accept, insist or take back doesn't change which move is the latest.
- A move can be taken back only while each of its crews is still on the drive that the move gave it. A
  report of driving to that post, from any district, even the post's own, keeps the chance open. Any
  other valid report about one of those crews ends it for good. The clock, a refused report and
  reports about other vehicles don't.
- Taking back returns a crew to its meal break, with the same end even if that has passed, or to its
  drive to the earlier destination, in the district where it is now.
- A crew that was waiting is idle again if it's in the same district, and otherwise drives back there,
  whether or not that has a post. That's like a drive that's merely reported, so it may be far off or
  cut off, and can be diverted.
- Its move count and settling are then as if the move had never been made. An earlier spell has its old
  last second again, and the move doesn't count toward `sent_back`. The workload stays as it is.
- Taking back is neither a move nor a refusal. No gain is needed, no limit, refusal, closed road or
  length of drive stops it, and the same move may be proposed again.
- It fails with `unavailable` while one of the move's crews is on a call, on a protected break or off
  duty, and otherwise with `new_shift` if that vehicle has been off duty since the move. The lead is
  judged before the backfill. Only if neither crew has one of those does it fail with `too_late`, for
  the lead before the backfill.
