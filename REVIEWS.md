# Reviews

## 2027-01-09, at f45db95

I found no bug in the library, and a small one in the demo.

### What I tried
All of it was from C, against a release built by README.md's commands.
- 200,000 random exercises of 100 steps, on up to 7 districts and 5 vehicles, against a new
  brute-force model of NOTES.md that takes a move back by deleting it from the crew's history. They had
  many ties, closed roads, repeated posts, empty fleets, bad ids, and settings, demands and clocks at
  the top of their range. Every answer, obstacle and read-back agreed.
- An empty town, wrong sizes, accepting or taking back twice, four threads reading one mover, and a
  mover made on one thread and dropped on another. Memory stayed flat over 2 million take-backs.
- README.md's example, the demo and the C tests, which print what README.md says.
- Cities of 4,900 districts and 400 vehicles, spread out or bunched at one end, and the gaps below.

### Bug
**The demo drives a vehicle away from a post that it has already reached.** This was noticed before,
and is still there.
- Input: run the demo. In the shift with seed 7 and no limits, at second 5,580, vehicle 7 has the
  status "driving from 112 to 112", having been sent to the post in its own district.
- Right answer: it's reported idle at 112, since the demo's travel time from 112 to itself is 0.
- What it did: reported it in district 94, a row away, and driving back. That happens 23 times in the
  run. Without those detours the "With limits" row is 4472 (93.3%) and 6285 drives, where the demo and
  README.md give 4476 (93.4%) and 6283.

### For the owner to decide
These follow NOTES.md, but could hurt a user. The first three bear on its two open questions. The town
and settings are those of the `take_back` ticket: four posts 400 s apart, demands 0, 50, 0, 0, and one
vehicle, idle at 0.
1. **Taking back after arrival gets round all three limits.** With `max_moves` 1, accept the move to
   post 1, report the vehicle idle there at 400, and take it back. It stays at 1, with a count of 0, and
   isn't settling. With demands 90, 50, 0, 0 it's then proposed and accepted straight back to post 0
   for a gain of 40, which each of the limits would have stopped. That can be taken back in turn.
2. **A late take-back revives a meal or a drive that's long over.** With demands 0, 150, 0, 0, move the
   crew off an unprotected break that ends at 1,800. It arrives at 400, takes a call, and is idle at 1
   at 4,000, with a workload of 4,000, so it's tired. Taking back puts it on a break that ended at
   1,800. Unless the simulator reports otherwise, its workload is 0 by 8,000. Likewise, a crew that was
   diverted from a drive to post 0 sets off there again, though it has been on a call since.
3. **It also wipes out what was reported since.** A crew that was moved, took a call, and is driving
   from the hospital at 3 to post 1 becomes idle at 3. With a demand of 1,000 at 1, and 700 s to get
   there, that district stays uncovered with nothing proposed or held back. A crew that has begun an
   unprotected meal since the move becomes idle too, and stops resting.
4. **Proposals slow down when the fleet is bunched, and many gaps need a chain.** On a 70 by 70 grid
   with a minute between districts, a `response_time` of 480, a `max_drive` of 4,000 and all 400
   vehicles in the last seven rows, the slowest took 0.3 s with 200 posts, and 6.7 s with a post in
   every district. With 900 districts, all posts, and 100 vehicles in one half, it took 0.04 s.

These gaps are as README.md describes them, and earlier tickets settled or asked for them:
- A release time that slipped every 5 minutes kept a demand of 1,000 uncovered for two hours, with an
  idle vehicle 400 s away.
- A gap stayed open, with nothing held back, when the backfill could only reach a neighboring post.
- A chain's middle post was uncovered between the lead's leaving and the backfill's arrival.
- After five drives that were merely reported, a crew with `max_moves` 1 was still proposed.
- A made-up `kind` stops the call with a panic.

## 2027-01-09, at 3a2907b

A second review, of what the first left out. I found no new bug. The demo's detour, above, still
happens 23 times a run.

### What I tried
All of it was from C or C++, against a release built by README.md's commands.
- Larger towns with the limits on: 10,600 random exercises of 200 steps, on up to 267 districts and 75
  vehicles, against a new brute-force model. They had about 35,000 proposed chains, 297,000 held-back
  moves and 62,000 take-backs, bursts of refusals, and demands whose sums pass 32 bits. Every answer,
  obstacle and read-back agreed.
- The way in from C, in the same exercises: junk in padding and in unused fields, inputs freed straight
  after each call, the mover relocated at each step, and `standby_TRY` with and without a heap. 600 of
  them ran under sanitizers or valgrind, which found nothing. Nor did sanitizers in the demo.
- Running out of memory at each allocation of `new`, `propose`, `accept`, `refuse`, `set_travel` and
  `uncovered`. Each stop was reported as that.
- Two rules meeting: a call during a chain, a road that closes and reopens, a release on the last
  second, refused trips and posts, a `refusal_time` of 0, and an old proposal after the demand changed.
- Times, changing one argument at a time, on up to 10,000 districts and 1,000 vehicles. Nothing was
  slower than the first review's bunched fleet, and 1,000 lapsed refusals added about a third. Answering
  every proposal for such a fleet took 4 s with 200 posts, and 79 s with a post in all 4,900 districts.

### For the owner to decide
The first five follow NOTES.md or standby.h, but could hurt a user. Unless an item says otherwise, the
town and settings are those of the `take_back` ticket, with four posts 400 s apart.
1. **A rested crew's tiny move can shut out a tired crew's urgent one for good.** Demands are 1000, 11,
   900, 0. Every trip between districts takes 800 s, except that 0 to 1 and 3 to 2 take 400 s, and 3 to
   0 takes 200 s. Vehicle 0 is idle at 0. Vehicle 1 is idle at 3, with a workload of 3,601. The proposal
   is vehicle 0 to post 1, gain 11. Once that's accepted, vehicle 1 alone covers district 0, so the
   demand of 900 stays uncovered, with nothing proposed or held back, and insisting fails with
   `too_little_gain`. With a workload of 3,600, or a demand of 10 for the 11, the proposal is vehicle 1
   to post 2, gain 900. The dispatcher is never shown that this move was passed over.
2. **A call during a chain leaves the middle post empty for all of `settle_time`.** 0 to 2 takes 800 s,
   demands are 0, 1000, 50, 0, and vehicles 0 and 1 are idle at 0 and 1. Accept the chain of vehicle 1
   to post 2 and vehicle 0 to post 1, gain 50. At 10, vehicle 0 is called away. Vehicle 1 is still in
   district 1, but drives on and leaves the 1,000 behind. Taking back fails with `unavailable`, and its
   return, gain 950, is held back as `sent_back` until 901. Only insisting mends it sooner, so a
   simulator that doesn't ask `held_back` shows nothing.
3. **A diverted crew can't return to a post that it never reached.** Demands are 0, 1000, 50, 0, and the
   only vehicle is driving from 0 to 1 when that road closes. It's sent to post 2, gain 50. The road
   reopens at once, and its move to post 1, gain 950, is held back as `sent_back`.
4. **An old proposal is accepted for a far smaller gain than it showed.** With demands 0, 1000, 0, 0,
   the only vehicle is proposed from 0 to post 1, gain 1,000. Demands become 989, 1000, 0, 0. Accepting
   it succeeds, for a gain of 11, and the simulator isn't told the new gain.
5. **Waiting isn't rest, and a refusal outlasts the crew.** A crew with a workload of 3,601 is still
   tired after ten hours idle, and a gain of 50 is held back. A refusal of a vehicle still binds the
   fresh crew that takes it over after it has been off duty.
6. **A stopped call can lose more than README.md says.** It says that inside `standby_TRY` "the mover
   that the call was changing is lost". That's so with a NULL heap. With a `standby_Heap`, a made-up
   `kind` for one mover also lost a second mover on that heap, and running out of memory in `propose`,
   which changes nothing, lost its mover. Later calls gave `standby_HEAP_LOST`. standby_rt.h says so.
