# Ambulance Standby Mover

A library for a dispatch training simulator in C. As ambulances are called away, it lists the
districts left beyond reach, and proposes moving idle vehicles between waiting posts to close the
gaps. The simulator keeps the map and the clock.

## Build it, and run the demo

    stet release standby.stet --lib c -o dist/c
    cc -O2 -iquote dist/c hosts/c/demo.c dist/c/libstandby.a -pthread -o dist/demo
    dist/demo

The demo is a small simulator. It logs an hour of calls and moves, and then compares 100 shifts with
and without the moves, and with and without the limits on them. With a `settle_time` of 15 minutes, an
`urgent_threshold` of 100 and a `max_moves` of 12, it ends:

                    Calls in time  Drives  Most by one crew
    Without limits   4501 (93.9%)    7749                22
    With limits      4472 (93.3%)    6285                12

## Call it

This compiles in the same way. `dist/c/standby.h` documents each function and setting.

```c
#include <stdio.h>
#include "standby.h"

int main(void) {
  // Three districts in a row, each with a post. Times are in seconds.
  uint32_t demand[] = {5, 90, 50};
  uint32_t travel[] = {60, 400, 800,  400, 60, 400,  800, 400, 60};
  int64_t posts[] = {0, 1, 2};
  standby_Status fleet[3];
  for (int i = 0; i < 3; i++) fleet[i] = (standby_Status){.kind = standby_Status_idle, .idle = i};
  standby_Settings settings = {.response_time = 300, .threshold = 10, .max_drive = 600,
                               .lookahead = 300, .tired_after = 4 * 3600, .refusal_time = 900};

  standby_MoverOrBadInput made = standby_Mover_new(
      (standby_U32Slice){demand, 3}, (standby_U32Slice){travel, 9}, (standby_IntSlice){posts, 3},
      (standby_StatusSlice){fleet, 3}, &settings, 0);
  if (made.kind != standby_MoverOrBadInput_ok) return 1;
  standby_Mover *mover = &made.ok;

  // A minute in, vehicle 2 is called away.
  standby_Status on_call = {.kind = standby_Status_on_call};
  if (standby_Mover_advance_to(mover, 60).kind != standby_NothingOrBadInput_ok) return 1;
  if (standby_Mover_report(mover, 2, &on_call).kind != standby_NothingOrBadInput_ok) return 1;

  for (standby_MoveOrNone next; (next = standby_Mover_propose(mover)).is_some;) {
    standby_Leg lead = next.value.lead, backfill = next.value.backfill.value;
    printf("%d to post %d", (int)lead.vehicle, (int)lead.post);
    if (next.value.backfill.is_some) printf(", %d to post %d", (int)backfill.vehicle, (int)backfill.post);
    printf(": gains %d\n", (int)next.value.gain);  // 1 to post 2, 0 to post 1: gains 45
    if (standby_Mover_accept(mover, &next.value).kind != standby_NothingOrObstacle_ok) return 1;
  }

  standby_drop_Mover(mover);
}
```

| `standby_Mover_…` | What it does |
|-|-|
| `new` | Copies in the map, the fleet, the settings and the time. A post is named by its district. |
| `advance_to`, `report` | Set the clock, and then say what a vehicle is doing and where it is. |
| `set_demand`, `set_travel`, `set_settings` | Replace those, at any time. |
| `uncovered` | Lists the districts out of reach now. Free it with `standby_drop_IntList`. |
| `propose` | Returns the best move within the limits, if any is worth making. Answer it, and ask again. |
| `accept` | Checks the move afresh, and marks its vehicles as driving. Report their progress and arrival. |
| `held_back` | When there's no proposal, returns the best move that only the limits stop, and its obstacle. |
| `insist` | Accepts a move in spite of the limits. Any other obstacle still stops it. |
| `take_back` | Undoes the latest move that was accepted or insisted on, once, while its crews are on their way. Read its vehicles' `status` afterwards. |
| `refuse` | Rules out one vehicle's trip to one post, any move of a vehicle, or any move to a post, for a while. |
| `status`, `workload`, `move_count`, `settling_until` | Read a vehicle's state back. |

A **move** is one vehicle's drive to a post, or a chain in which a second vehicle takes over the post
that the first gives up. Its **gain** is the demand in the gaps that it closes, less the demand that it
leaves out of reach. A district isn't a gap if it will be covered by a vehicle that's on its way and
isn't far off, or by a crew that's about to be free. A vehicle that a closed road has cut off from its
destination counts where it is.

A driving vehicle is **far off** if it has a route to its destination, and that takes more than
`max_drive`. In a gain it covers nothing, either there or where it is. It can be diverted, but the move
then also loses the demand that it would have reached from its destination, except in districts that
are covered after the move.

Three **limits** keep crews from being shuffled about. Their settings are off at 0, as in the example.
An accepted move adds one to each of its crews' **move counts**, until they go off duty. It also leaves
them **settling** for `settle_time`, or until a call or going off duty, and others are then moved first.

| Obstacle | It stops a move if either of its crews |
|-|-|
| `out_of_moves` | has a count that has reached `max_moves` |
| `sent_back` | is settling, and would go to a post that a move has taken it from in this spell of settling |
| `not_urgent` | is settling, tired or at a meal, and the gain doesn't pass `urgent_threshold` |

So when there's no proposal, ask `held_back`, and let the dispatcher decide whether to `insist`.

**Taking a move back** returns each of its crews to waiting, to its meal break or to its earlier drive,
with its move count and settling as if the move had never been made. Its workload stays, and so does
its district: a meal or a drive resumes from there, and a crew that has left the district where it was
waiting drives back. Report that drive's progress and arrival like any other. It isn't a move, and no
limit, refusal, closed road or length of drive stands in its way. A chain is taken back whole or not at
all, and only while each of its crews is still on the drive that it was given.

| `take_back` fails with | If |
|-|-|
| `nothing_to_take_back` | no move has been made, or the latest has been taken back already |
| `unavailable` | one of the move's crews is on a call, on a protected break or off duty |
| `new_shift` | one of its vehicles has been off duty since, and so has a fresh crew |
| `too_late` | neither crew has one of those, but one has been reported doing anything but driving to its post, even if it's now driving there again |

A release time is believed, however often it slips, so a crew that's always nearly free keeps a gap
open. A simulator that doubts one can report the call without it. [NOTES.md](NOTES.md) has the finer
rules.

## What's proved

These hold for every map and fleet, in whatever order the functions are used. In them:
- A vehicle is **available** if it's waiting, driving or on an unprotected meal break.
- A crew is **tired** if its workload, which is its time on calls and drives less its breaks, is more
  than `tired_after`.
- A move is **allowed** if each of its vehicles is available, and goes to a new post within
  `max_drive`, with no refusal in force against that. In a chain, the first vehicle can't be far off,
  and the second takes exactly the post that the first gives up.
- The **demand that will be covered** is what's in reach once the drives under way have ended. Far-off
  vehicles are left out of it, and one that's cut off by a closed road counts where it is.

[rules.stet](rules.stet) has the exact terms, and [laws.stet](laws.stet) has the rules about several
steps in a row.

**Proposals and the uncovered list**
- A crew on a call, on a protected break or off duty is never in a proposed, held-back or accepted
  move, even one that's insisted on. Only `report` changes its status.
- A proposal's gain is exactly as defined above, and is more than the threshold.
- A proposal that diverts a far-off vehicle raises the demand that will be covered by more than the
  threshold, even after taking off the districts that were waiting for that vehicle and are left out.
- The uncovered list has exactly the districts that no available vehicle can reach in time from where
  it is now.
- Every proposed or held-back move is allowed.
- If any allowed move within the limits passes the threshold, the best of them is proposed. That's the
  one with the fewest crews that are tired or at a meal, then the fewest that are settling, and then
  the greatest gain. Ties are broken in the order that NOTES.md gives.

**The limits**
- No move that's proposed, or that `accept` takes, meets any of the three obstacles above.
- When `accept` moves a crew that's settling, tired or at a meal, the demand that will be covered rises
  by more than `urgent_threshold`.
- Whenever `insist` would succeed for some move, there's a proposal or a held-back move, and never both.
- A held-back move is the best that only the limits stop, and has its exact gain. Insisting on it
  succeeds, and accepting it fails with the obstacle that's shown, which is the first in NOTES.md's
  order.
- With all three settings at 0 throughout, no crew is ever settling, and the limits stop no move.

**Accepting and refusing**
- `insist` succeeds exactly when the move is allowed and passes the threshold, and `accept` exactly when
  it's also within the limits. Each of its vehicles is then driving to its post from where it was, so
  neither changes the uncovered list. No other vehicle is touched.
- Either way, the move raises the demand that will be covered by more than the threshold.
- A move that leaves a far-off vehicle alone is accepted exactly when it would be if that vehicle
  were off duty.
- A refusal lasts for the `refusal_time` that was set when it was made, and then lapses. Repeating it
  never cuts it short. It rules out only what it names, and only `refuse` makes or extends one.

**Taking back**
- A move can always be taken back straight away. The proposal, the held-back move, the uncovered list
  and each crew's status, workload, count and settling are then as they were before it.
- `take_back` fails in just the four cases above, with that reason, and then changes nothing. Only a
  successful `accept` or `insist` makes a move the latest.
- After any number of reports and changes of the clock, a move can be taken back exactly when each
  report about its crews was of driving to the post that it gave them. So taking back never undoes an
  arrival, a call, a break or another drive.
- When it succeeds, a crew that was waiting is idle if it's in the same district, and otherwise is
  driving back there. Taking back leaves no crew idle anywhere else.
- Any other crew of the move goes back to its meal with the same end, even if that has passed, or to its
  drive to the earlier destination. It does so in the district where it was last reported.
- Each crew's count, its settling and the posts that it can't be sent back to are as if the move had
  never been made.
- Taking back changes no vehicle's district, no workload and no other crew, and leaves the uncovered
  list, the clock, the refusals, the map and the settings alone.

**The library's record of the exercise**
- `new` and each update succeed exactly when their input is valid: the sizes fit, the vehicles, posts
  and districts exist, and the clock doesn't go back.
- They store what they're given, and no function changes anything but its own part. For example,
  only `set_settings` changes the settings, and nothing changes the posts or the size of the fleet.
- A workload starts at 0, grows on calls and drives, shrinks on breaks and is cleared by going off
  duty. Nothing else changes it, and it doesn't depend on how often the clock is set. `status` and
  `workload` return what's stored.
- A move count starts at 0, grows by one with each move that's accepted or insisted on, and is cleared
  by going off duty. Each such move restarts settling with the `settle_time` of that moment, and a
  call or going off duty ends it. Nothing else changes either, except that settling runs out and a
  move can be taken back. `move_count` and `settling_until` return them.
- A function that fails changes nothing, and none can overflow or index out of range.

**If `standby.h` seems to disagree,** believe this list. The released header puts the three claims that
begin `every pub method` under "not proved", as Stet does with any claim of that form.
`stet prove --list-claims` shows each of them proved, method by method, and a release fails if one
isn't. Nothing above rests on them alone, since they follow from the functions' own claims, which the
header lists as proved.

### Where the proofs stop

They're about the Stet source. The compiler and the code that passes values to and from C aren't
proved. The library believes the simulator's times, demand and reports, so a crew whose call hasn't
been reported can still be moved.

A move has one vehicle or a chain of two, and each is judged alone. If no allowed move passes the
threshold, a gap stays open with nothing proposed or held back. A longer chain or a different order of
moves might do better, and one proposal may call back a vehicle that an earlier one sent, once its crew
has stopped settling.

The limits don't count a drive that's merely reported, or a move that was taken back. A crew keeps a few
bytes for each of its moves, until it goes off duty.

A gain is about the town once the drives of up to `max_drive` have ended, so a district can be out of
reach until then. It doesn't look further ahead, so a vehicle can be sent to a post that a far-off one
will reach later.

The caller has to pass true sizes and valid `kind` and `bool` values, and not use a mover on one thread
while another changes it.

## What's only tested

- Which error a bad input gets, and which obstacle a move that can't be accepted gets, unless it's the
  held-back one. Random exercises check those as they compare the library with a plain model, on small
  fleets and, without the limits, on ones of dozens.
- Calls from C, by the programs in hosts/c/.
- Speed. On a city of 4,900 districts, 200 posts and 400 vehicles, the slowest proposal or held-back
  move in those programs took under a tenth of a second. With the fleet bunched at one end, a review
  measured 0.3 s, and 7 s if every district also had a post.

## What's checked at run time

A status or refusal whose `kind` isn't one of the header's aborts the process, as running out of memory
does. So can a `bool` that's neither 0 nor 1, as in a struct that wasn't initialized. Inside
`standby_TRY` the process carries on, and what's lost depends on the heap that it was given.
- **With a `standby_Heap`,** everything that was made with that heap is freed and lost. That's every
  mover on it and every uncovered list, even if the call was about another mover, or only read one, as
  `propose` does. Later calls with that heap give `standby_HEAP_LOST`. So give each mover its own heap
  if one mustn't take the others with it.
- **With `NULL` for the heap,** only the mover that the call was changing is lost, so a call that only
  reads loses none. That mover's memory leaks, as does any that the call was using.

Never use or drop what has been lost.
