# Ambulance Standby Mover

When several ambulances are called away from one side of town, the next caller there faces a long wait.
This library lists the districts that are left beyond reach, and proposes moving idle vehicles between
waiting posts to close the gaps, while sparing tired crews.

It's written in Stet, for a dispatch training simulator in C. The simulator keeps the map and the clock,
and tells the library the travel times, the expected demand and what each vehicle is doing.

## Run the example

This is hosts/c/example.c. It sets up a small town, calls a vehicle away, and accepts what's proposed.

```c
#include <stdio.h>
#include "standby.h"

int main(void) {
  // Three districts in a row, each with a post. Times are in seconds.
  uint32_t demand[] = {5, 90, 50};
  uint32_t travel[] = {60, 400, 800,  400, 60, 400,  800, 400, 60};
  int64_t posts[] = {0, 1, 2};
  standby_Status fleet[3];
  for (int i = 0; i < 3; i++) fleet[i] = (standby_Status){.kind = standby_Status_idle, .idle = i};
  standby_Settings settings = {.response_time = 300, .threshold = 10, .max_drive = 600,
                               .lookahead = 300, .tired_after = 4 * 3600, .refusal_time = 900};

  standby_MoverOrBadInput made = standby_Mover_new(
      (standby_U32Slice){demand, 3}, (standby_U32Slice){travel, 9}, (standby_IntSlice){posts, 3},
      (standby_StatusSlice){fleet, 3}, &settings, 0);
  if (made.kind != standby_MoverOrBadInput_ok) return 1;
  standby_Mover *mover = &made.ok;

  // A minute in, vehicle 2 is called away.
  standby_Status on_call = {.kind = standby_Status_on_call};
  if (standby_Mover_advance_to(mover, 60).kind != standby_NothingOrBadInput_ok) return 1;
  if (standby_Mover_report(mover, 2, &on_call).kind != standby_NothingOrBadInput_ok) return 1;

  // Accept each proposal, until there are no more.
  for (standby_MoveOrNone next; (next = standby_Mover_propose(mover)).is_some;) {
    standby_Leg lead = next.value.lead, backfill = next.value.backfill.value;
    printf("Send vehicle %d to post %d.\n", (int)lead.vehicle, (int)lead.post);
    if (next.value.backfill.is_some)
      printf("Send vehicle %d to post %d in its place.\n", (int)backfill.vehicle, (int)backfill.post);
    printf("The gain is %d.\n", (int)next.value.gain);
    if (standby_Mover_accept(mover, &next.value).kind != standby_NothingOrObstacle_ok) return 1;
  }

  standby_drop_Mover(mover);
}
```

From the top of the project, build the library, and then compile and run the example:

    stet release standby.stet --lib c -o dist/c
    cc -O2 -iquote dist/c hosts/c/example.c dist/c/libstandby.a -pthread -o dist/example
    dist/example

It prints:

    Send vehicle 1 to post 2.
    Send vehicle 0 to post 1 in its place.
    The gain is 45.

Vehicle 0 has too far to go to post 2, so two vehicles go a short way each. That covers a demand of 50
in district 2, and gives up 5 in district 0.

## Run the demo

The demo is a small simulator. Once the library is built, these commands run it:

    cc -O2 -iquote dist/c hosts/c/demo.c dist/c/libstandby.a -pthread -o dist/demo
    dist/demo

It logs an hour of calls and moves, and then compares 100 shifts with and without the moves, and with
and without the [limits](#the-limits) on them. With a `settle_time` of 15 minutes, an `urgent_threshold`
of 100 and a `max_moves` of 12, it ends:

                    Calls in time  Drives  Most by one crew
    Without limits   4501 (93.9%)    7749                22
    With limits      4472 (93.3%)    6285                12

## The functions

`dist/c/standby.h` documents each function and setting.

| `standby_Mover_…` | What it does |
|-|-|
| `new` | Copies in the map, the fleet, the settings and the time. A post is named by its district. |
| `advance_to`, `report` | Set the clock, and then say what a vehicle is doing and where it is. |
| `set_demand`, `set_travel`, `set_settings` | Replace those, at any time. |
| `uncovered` | Lists the districts out of reach now. Free it with `standby_drop_IntList`. |
| `propose` | Returns the best move, if any is worth making. Accept or refuse it, and ask again. |
| `accept` | Checks a move afresh, and marks its vehicles as driving. Report their progress and arrival. |
| `refuse` | Rules out one vehicle's trip to one post, any move of a vehicle, or any move to a post. |
| `held_back` | Returns a move that only the limits stop. Ask for it when there's no proposal. |
| `insist` | Accepts a move in spite of the limits. |
| `take_back` | Undoes the latest move. Read its vehicles' `status` afterwards. |
| `status`, `workload`, `move_count`, `settling_until` | Read a vehicle's state back. |

## The rules

These are the main rules, and [NOTES.md](NOTES.md) has the finer ones.

### Crews and coverage

A vehicle is **available** if it's waiting, driving or on an unprotected meal break. Only an available
vehicle is ever moved. A district is **covered** if one can reach it within `response_time`, and the
uncovered list has exactly the districts that none can reach in time from where it is now.

A crew's **workload** starts at 0, grows with each second on a call or a drive, shrinks with each second
on a break, and is cleared by going off duty. A crew is **tired** if its workload is more than
`tired_after`. One that's tired or at a meal is **spared**, which means that it's moved only as a last
resort.

Moves are judged by what **will be covered** once the drives under way have ended, so a driving vehicle
counts at its destination. There are two exceptions.
- It's **cut off** if a closed road leaves it no route there, and then it counts where it is.
- It's **far off** if it has a route, but that takes more than `max_drive`. It then counts nowhere.

A **gap** is a district that won't be covered, even by a crew that's **about to be free**. That's a crew
whose call or protected break is expected to end within `lookahead`.

### Moves

A **move** is one vehicle's drive to a post, or a **chain** of two, in which the **backfill** takes over
exactly the post that the **lead** gives up. It's **allowed** if each of its vehicles is available and
goes to a new post within `max_drive`, with no refusal in force against that. A far-off vehicle can't
lead a chain. A refusal rules out only what it names. It lasts for the `refusal_time` that was set when
it was made, and repeating it never cuts it short.

A move's **gain** is the demand in the gaps that it closes, less the demand that it leaves out of reach.
If it diverts a far-off vehicle, it also loses the demand that the vehicle would have reached from its
destination, except in districts that will be covered after the move. A move is **worthwhile** if it's
allowed and its gain is more than `threshold`.

`propose` returns the best worthwhile move within the limits below. That's the one with the fewest
spared crews, then the fewest that are still settling after an earlier move, and then the greatest gain.
Ties are broken in the order that NOTES.md gives. `accept` takes any worthwhile move within the limits,
and no other. Each of its vehicles is then driving to its post from where it was.

### The limits

Three **limits** keep crews from being shuffled about. Their settings are off at 0, as in the example.
Each move adds one to its crews' **move counts**, which only going off duty clears. It also leaves them
**settling** for `settle_time`, or until a call or going off duty. A drive that's merely reported does
neither.

| Obstacle | It stops a move if either of its crews |
|-|-|
| `out_of_moves` | has a count that has reached `max_moves` |
| `sent_back` | is settling, and would go to a post that a move has taken it from in this spell of settling |
| `not_urgent` | is settling, tired or at a meal, and the gain doesn't pass `urgent_threshold` |

When there's no proposal, the best move that only the limits stop is **held back**. `held_back` returns
it with its obstacle, so that the dispatcher can decide whether to insist. `insist` takes any worthwhile
move, and no other, and that move counts like one that was accepted.

### Taking a move back

The latest move can be taken back once, while each of its crews is still on the drive that it was given.
A chain is taken back whole or not at all. Each crew's move count and settling are then as if the move
had never been made, but its workload and its district stay as they are.

A crew resumes its earlier drive or its meal from where it is now, and the meal has the same end, even
if that has passed. A crew that was waiting is idle again if it's in the same district, and otherwise
drives back. That drive isn't a move, so no limit, refusal, closed road or length of drive stands in its
way. The simulator reports its progress and arrival like any other's.

| `take_back` fails with | If |
|-|-|
| `nothing_to_take_back` | no move has been made, or the latest has been taken back already |
| `unavailable` | one of the move's crews is on a call, on a protected break or off duty |
| `new_shift` | one of its vehicles has been off duty since, and so has a fresh crew |
| `too_late` | neither crew has one of those, but one has been reported doing anything but driving to its post, even if it's now driving there again |

## Where it falls short

- A move has two vehicles at most, and each move is judged alone. A gap that needs a longer chain or a
  different order of moves stays open, with nothing proposed or held back. One proposal may call back a
  vehicle that an earlier one sent, once its crew has stopped settling.
- A rested crew's small move can shut out a tired crew's urgent one, and nothing is then held back.
- If a chain's backfill is called away, the lead drives on, and its return is held back as `sent_back`.
  That obstacle also holds for a post that a diverted crew never reached.
- `accept` doesn't return the fresh gain, which may be far smaller than the one that was proposed.
- Waiting isn't rest, and a refusal outlasts a change of crew.
- A district can be out of reach until the drives under way have ended. A gain looks no further ahead
  than `max_drive`, so a vehicle can be sent to a post that a far-off one will reach later.
- The library believes the simulator, so a crew whose call hasn't been reported can still be moved. It
  also believes a release time, however often that slips, so a crew that's always nearly free keeps a gap
  open. A simulator that doubts one can report the call without it.
- A crew keeps a few bytes for each of its moves, until it goes off duty.

## What's proved

What [The rules](#the-rules) says the library does is proved, for every map and fleet, in whatever order
the functions are used. So are these promises.
- Only `report` changes the status of a crew that's on a call, on a protected break or off duty.
- No move leaves the town worse off. Each raises the demand that will be covered by more than
  `threshold`, and a proposal does so even after paying for the districts that were waiting for a
  far-off vehicle that it diverts. When `accept` moves a crew that's settling, tired or at a meal, the
  rise is also more than `urgent_threshold`.
- A move that leaves a far-off vehicle alone is accepted exactly when it would be if that vehicle were
  off duty.
- Whenever `insist` would succeed for some move, there's a proposal or a held-back move, and never both.
  Insisting on a held-back move succeeds, and accepting it fails with the obstacle that's shown.
- A move can always be taken back straight away. The proposal, the held-back move, the uncovered list
  and all that's read back about a crew are then as they were before it.
- `new` and each update succeed exactly when their input is valid: the sizes fit, the vehicles, posts and
  districts exist, and the clock doesn't go back. They store what they're given.
- No function changes anything but its own part, and one that fails changes nothing. None can overflow
  or index out of range.

[rules.stet](rules.stet) has the exact terms, and [laws.stet](laws.stet) has the proofs about several
calls in a row. They're about the Stet source, so the compiler and the code that passes values to and
from C aren't proved. The caller has to pass true sizes and valid `kind` and `bool` values, and not use a
mover on one thread while another changes it.

`standby.h` lists the three claims that begin `every pub method` as "not proved", as Stet does with any
claim of that form. `stet prove --list-claims` shows each of them proved, and a release fails if one
isn't.

## What's only tested

- Tests check which error a bad input gets, and which obstacle stops a move other than the held-back
  one. They include random exercises that compare the library with a plain model, on small fleets and,
  without the limits, on ones of dozens.
- The programs in hosts/c/ test the calls from C, and the speed. On a city of 4,900 districts, 200 posts
  and 400 vehicles, the slowest proposal or held-back move took under a tenth of a second.
- A bunched fleet is slower, and has only been timed by hand. With all 400 vehicles at one end of such a
  city, the slowest proposal took 0.3 s, or 7 s if every district had a post. Answering every proposal
  took 4 s, or 79 s with a post in every district.

`stet prove --thorough` checks the proofs, and `stet test --thorough --scripts` runs all the tests.

## What's checked at run time

A status or refusal whose `kind` isn't one of the header's aborts the process, as running out of memory
does. So can a `bool` that's neither 0 nor 1, as in a struct that wasn't initialized. Inside
`standby_TRY` the process carries on, and what's lost depends on the heap that it was given.
- **With a `standby_Heap`,** everything that was made with that heap is freed and lost. That's every
  mover on it and every uncovered list, even if the call was about another mover, or only read one, as
  `propose` does. Later calls with that heap give `standby_HEAP_LOST`. So give each mover its own heap
  if one mustn't take the others with it.
- **With `NULL` for the heap,** only the mover that the call was changing is lost, so a call that only
  reads loses none. That mover's memory leaks, as does any that the call was using.

Never use or drop what has been lost.
