# Reviews

## 2027-01-09, at f45db95

I found no bug in the library, and a small one in the demo.

### What I tried
All of it was from C, against a release built by README.md's commands.
- 200,000 random exercises of 100 steps, on up to 7 districts and 5 vehicles, against a new
  brute-force model of NOTES.md that takes a move back by deleting it from the crew's history. They had
  many ties, closed roads, repeated posts, empty fleets, bad ids, and settings, demands and clocks at
  the top of their range. Every answer, obstacle and read-back agreed.
- An empty town, wrong sizes, accepting or taking back twice, four threads reading one mover, and a
  mover made on one thread and dropped on another. Memory stayed flat over 2 million take-backs.
- README.md's example, the demo and the C tests, which print what README.md says.
- Cities of 4,900 districts and 400 vehicles, spread out or bunched at one end, and the gaps below.

### Bug
**The demo drives a vehicle away from a post that it has already reached.** This was noticed before,
and is still there.
- Input: run the demo. In the shift with seed 7 and no limits, at second 5,580, vehicle 7 has the
  status "driving from 112 to 112", having been sent to the post in its own district.
- Right answer: it's reported idle at 112, since the demo's travel time from 112 to itself is 0.
- What it did: reported it in district 94, a row away, and driving back. That happens 23 times in the
  run. Without those detours the "With limits" row is 4472 (93.3%) and 6285 drives, where the demo and
  README.md give 4476 (93.4%) and 6283.

### For the owner to decide
These follow NOTES.md, but could hurt a user. The first three bear on its two open questions. The town
and settings are those of the `take_back` ticket: four posts 400 s apart, demands 0, 50, 0, 0, and one
vehicle, idle at 0.
1. **Taking back after arrival gets round all three limits.** With `max_moves` 1, accept the move to
   post 1, report the vehicle idle there at 400, and take it back. It stays at 1, with a count of 0, and
   isn't settling. With demands 90, 50, 0, 0 it's then proposed and accepted straight back to post 0
   for a gain of 40, which each of the limits would have stopped. That can be taken back in turn.
2. **A late take-back revives a meal or a drive that's long over.** With demands 0, 150, 0, 0, move the
   crew off an unprotected break that ends at 1,800. It arrives at 400, takes a call, and is idle at 1
   at 4,000, with a workload of 4,000, so it's tired. Taking back puts it on a break that ended at
   1,800. Unless the simulator reports otherwise, its workload is 0 by 8,000. Likewise, a crew that was
   diverted from a drive to post 0 sets off there again, though it has been on a call since.
3. **It also wipes out what was reported since.** A crew that was moved, took a call, and is driving
   from the hospital at 3 to post 1 becomes idle at 3. With a demand of 1,000 at 1, and 700 s to get
   there, that district stays uncovered with nothing proposed or held back. A crew that has begun an
   unprotected meal since the move becomes idle too, and stops resting.
4. **Proposals slow down when the fleet is bunched, and many gaps need a chain.** On a 70 by 70 grid
   with a minute between districts, a `response_time` of 480, a `max_drive` of 4,000 and all 400
   vehicles in the last seven rows, the slowest took 0.3 s with 200 posts, and 6.7 s with a post in
   every district. With 900 districts, all posts, and 100 vehicles in one half, it took 0.04 s.

These gaps are as README.md describes them, and earlier tickets settled or asked for them:
- A release time that slipped every 5 minutes kept a demand of 1,000 uncovered for two hours, with an
  idle vehicle 400 s away.
- A gap stayed open, with nothing held back, when the backfill could only reach a neighboring post.
- A chain's middle post was uncovered between the lead's leaving and the backfill's arrival.
- After five drives that were merely reported, a crew with `max_moves` 1 was still proposed.
- A made-up `kind` stops the call with a panic.
