// A small dispatch simulator. It plays the same shifts without standby moves, with them, and with
// them under the limits that spare crews.
// Its town is a grid, and its clock ticks once a minute, in which a vehicle crosses one district.
#include <stdio.h>
#include <stdlib.h>

#include "standby.h"

enum { WIDTH = 18, HEIGHT = 12, DISTRICTS = WIDTH * HEIGHT, VEHICLES = 9 };
enum { MINUTE = 60, HOUR = 60 * MINUTE, SHIFT = 12 * HOUR, LOG_UNTIL = HOUR };

#define AT(x, y) ((y) * WIDTH + (x))

// Vehicle n goes back to post n after a call. The last three posts are spare.
static const int64_t posts[] = {AT(4, 6),  AT(13, 6), AT(2, 2),  AT(15, 9), AT(9, 2), AT(9, 9),
                                AT(15, 2), AT(2, 9),  AT(9, 6),  AT(6, 4),  AT(6, 8), AT(12, 4)};

static const standby_Settings settings = {
    .response_time = 6 * MINUTE,
    .threshold = 25,
    .max_drive = 7 * MINUTE,
    .lookahead = 5 * MINUTE,
    .tired_after = 4 * HOUR,
    .refusal_time = 20 * MINUTE,
};

static standby_Settings with_limits(standby_Settings limited) {
  limited.settle_time = 15 * MINUTE;
  limited.urgent_threshold = 100;
  limited.max_moves = 12;
  return limited;
}

typedef enum { NO_MOVES, NO_LIMITS, WITH_LIMITS } Policy;

typedef struct {
  standby_Mover mover;
  uint32_t now, demand[DISTRICTS], total_demand;
  uint64_t random;
  bool has_eaten[VEHICLES];
  int calls, calls_in_time, proposals, moves, chains;
} Simulator;

typedef struct {
  int calls, calls_in_time, moves, chains;
  // The drives that moves asked for, and the most that one crew made in a shift.
  int drives, most_drives;
} Totals;

static void require(bool is_true, const char *what) {
  if (is_true) return;
  fprintf(stderr, "Couldn't %s.\n", what);
  exit(1);
}

static uint32_t random_below(Simulator *sim, uint32_t limit) {
  sim->random = sim->random * 6364136223846793005u + 1442695040888963407u;
  return (sim->random >> 33) % limit;
}

static uint32_t travel_time(int from, int to) {
  return MINUTE * (abs(from % WIDTH - to % WIDTH) + abs(from / WIDTH - to / WIDTH));
}

static standby_Status status_of(const Simulator *sim, int vehicle) {
  return standby_Mover_status(&sim->mover, vehicle).value;
}

// Whether a minute of this drive leads to that status. The vehicle is idle at its destination if it
// had no more than that to go, and otherwise is a minute nearer.
static bool is_progress(standby_Drive drive, standby_Status next) {
  uint32_t left = travel_time(drive.district, drive.destination);
  if (left <= MINUTE) return next.kind == standby_Status_idle && next.idle == drive.destination;
  return next.kind == standby_Status_driving && next.driving.destination == drive.destination &&
         travel_time(next.driving.district, drive.destination) == left - MINUTE;
}

static void report(Simulator *sim, int vehicle, standby_Status status) {
  standby_Status was = status_of(sim, vehicle);
  if (was.kind == standby_Status_driving && status.kind != standby_Status_on_call)
    require(is_progress(was.driving, status), "keep a vehicle on its way to its post");

  standby_NothingOrBadInput result = standby_Mover_report(&sim->mover, vehicle, &status);
  require(result.kind == standby_NothingOrBadInput_ok, "report a status");
}

static standby_Status heading(int from, int to) {
  if (from == to) return (standby_Status){.kind = standby_Status_idle, .idle = to};
  return (standby_Status){.kind = standby_Status_driving, .driving = {from, to}};
}

static void begin(Simulator *sim, standby_Settings chosen) {
  static uint32_t travel[DISTRICTS * DISTRICTS];
  for (int from = 0; from < DISTRICTS; from++) {
    // The west has the town center, and so most of the calls.
    sim->demand[from] = 1 + 40 / (2 + travel_time(from, AT(4, 6)) / MINUTE);
    sim->total_demand += sim->demand[from];
    for (int to = 0; to < DISTRICTS; to++) travel[from * DISTRICTS + to] = travel_time(from, to);
  }

  standby_Status fleet[VEHICLES];
  for (int vehicle = 0; vehicle < VEHICLES; vehicle++)
    fleet[vehicle] = heading(posts[vehicle], posts[vehicle]);

  standby_MoverOrBadInput made = standby_Mover_new(
      (standby_U32Slice){sim->demand, DISTRICTS}, (standby_U32Slice){travel, DISTRICTS * DISTRICTS},
      (standby_IntSlice){posts, sizeof posts / sizeof *posts},
      (standby_StatusSlice){fleet, VEHICLES}, &chosen, 0);
  require(made.kind == standby_MoverOrBadInput_ok, "set up the town");
  sim->mover = made.ok;
}

static int next_district(int from, int to) {
  // A move can send a driving vehicle to the post in the district that it's passing through.
  if (from == to) return to;
  if (from % WIDTH != to % WIDTH) return from + (from % WIDTH < to % WIDTH ? 1 : -1);
  return from + (from < to ? WIDTH : -WIDTH);
}

// Drives a vehicle on, ends its call or break when that's due, or begins its meal.
static void tick_vehicle(Simulator *sim, int vehicle) {
  standby_Status status = status_of(sim, vehicle);
  bool is_hungry = !sim->has_eaten[vehicle] && sim->now >= 4u * HOUR + vehicle * 25u * MINUTE;
  if (status.kind == standby_Status_driving) {
    int to = status.driving.destination;
    report(sim, vehicle, heading(next_district(status.driving.district, to), to));
  } else if (status.kind == standby_Status_on_call && status.on_call.value.at <= sim->now) {
    report(sim, vehicle, heading(status.on_call.value.district, posts[vehicle]));
  } else if (status.kind == standby_Status_on_break && status.on_break.ends_at <= sim->now) {
    report(sim, vehicle, heading(status.on_break.district, status.on_break.district));
  } else if (status.kind == standby_Status_idle && is_hungry) {
    standby_MealBreak meal = {
        .district = status.idle, .is_protected = true, .ends_at = sim->now + 30 * MINUTE};
    report(sim, vehicle, (standby_Status){.kind = standby_Status_on_break, .on_break = meal});
    sim->has_eaten[vehicle] = true;
  }
}

// Sends the nearest free vehicle to a new call. If there's none, a neighboring service takes it.
static void take_call(Simulator *sim, bool is_logged) {
  int scene = 0;
  for (int64_t left = random_below(sim, sim->total_demand); (left -= sim->demand[scene]) >= 0;)
    scene++;
  uint32_t time_on_scene = (25 + random_below(sim, 30)) * MINUTE, wait = UINT32_MAX;

  int nearest = -1;
  for (int vehicle = 0; vehicle < VEHICLES; vehicle++) {
    standby_Status status = status_of(sim, vehicle);
    if (status.kind != standby_Status_idle && status.kind != standby_Status_driving) continue;
    int from = status.kind == standby_Status_idle ? status.idle : status.driving.district;
    if (travel_time(from, scene) < wait) wait = travel_time(from, scene), nearest = vehicle;
  }

  sim->calls++;
  sim->calls_in_time += wait <= settings.response_time;
  if (nearest < 0) return;
  standby_Release release = {.district = scene, .at = sim->now + wait + time_on_scene};
  report(sim, nearest, (standby_Status){.kind = standby_Status_on_call, .on_call = {true, release}});
  if (!is_logged) return;

  standby_IntList uncovered = standby_Mover_uncovered(&sim->mover);
  printf("%02u:%02u  call in district %d for vehicle %d, which leaves %zu districts uncovered\n",
         sim->now / HOUR, sim->now / MINUTE % 60, scene, nearest, uncovered.size);
  standby_drop_IntList(&uncovered);
}

static void log_move(const Simulator *sim, standby_Move move, bool is_refused) {
  printf("%02u:%02u    move vehicle %d to post %d", sim->now / HOUR, sim->now / MINUTE % 60,
         (int)move.lead.vehicle, (int)move.lead.post);
  if (move.backfill.is_some)
    printf(" and vehicle %d to post %d", (int)move.backfill.value.vehicle,
           (int)move.backfill.value.post);
  printf(", gaining %d: %s\n", (int)move.gain, is_refused ? "refused" : "accepted");
}

// Puts each proposal to the dispatcher, who turns down every fifth.
static void review_proposals(Simulator *sim, bool is_logged) {
  for (standby_MoveOrNone next; (next = standby_Mover_propose(&sim->mover)).is_some;) {
    standby_Move move = next.value;
    bool is_refused = ++sim->proposals % 5 == 0;
    if (is_logged) log_move(sim, move, is_refused);
    if (is_refused) {
      standby_Refusal refusal = {.kind = standby_Refusal_vehicle, .vehicle = move.lead.vehicle};
      standby_NothingOrBadInput result = standby_Mover_refuse(&sim->mover, &refusal);
      require(result.kind == standby_NothingOrBadInput_ok, "refuse a move");
    } else {
      standby_NothingOrObstacle result = standby_Mover_accept(&sim->mover, &move);
      require(result.kind == standby_NothingOrObstacle_ok, "accept a move");
      sim->moves++;
      sim->chains += move.backfill.is_some;
    }
  }
}

static void play_shift(uint64_t seed, Policy policy, bool has_log, Totals *totals) {
  Simulator sim = {.random = seed};
  begin(&sim, policy == WITH_LIMITS ? with_limits(settings) : settings);
  for (; sim.now < SHIFT; sim.now += MINUTE) {
    bool is_logged = has_log && sim.now < LOG_UNTIL;
    standby_NothingOrBadInput result = standby_Mover_advance_to(&sim.mover, sim.now);
    require(result.kind == standby_NothingOrBadInput_ok, "set the clock");
    for (int vehicle = 0; vehicle < VEHICLES; vehicle++) tick_vehicle(&sim, vehicle);
    if (random_below(&sim, 15) == 0) take_call(&sim, is_logged);
    if (policy != NO_MOVES) review_proposals(&sim, is_logged);
  }

  totals->calls += sim.calls;
  totals->calls_in_time += sim.calls_in_time;
  totals->moves += sim.moves;
  totals->chains += sim.chains;

  // Nobody goes off duty, so a crew's count is for the whole shift.
  for (int vehicle = 0; vehicle < VEHICLES; vehicle++) {
    int drives = standby_Mover_move_count(&sim.mover, vehicle).value;
    totals->drives += drives;
    if (drives > totals->most_drives) totals->most_drives = drives;
  }

  standby_drop_Mover(&sim.mover);
}

static void print_row(const char *name, Totals totals) {
  printf("%-14s  %5d (%.1f%%)  %6d  %16d\n", name, totals.calls_in_time,
         100.0 * totals.calls_in_time / totals.calls, totals.drives, totals.most_drives);
}

int main(void) {
  enum { SHIFTS = 100, FIRST_SEED = 5 };
  Totals still = {0}, moved = {0}, limited = {0};
  for (int shift = 0; shift < SHIFTS; shift++) {
    play_shift(FIRST_SEED + shift, NO_MOVES, false, &still);
    play_shift(FIRST_SEED + shift, NO_LIMITS, shift == 0, &moved);
    play_shift(FIRST_SEED + shift, WITH_LIMITS, false, &limited);
  }

  printf("...\n%d shifts had %d calls and %d moves, of which %d were chains.\n", SHIFTS, moved.calls,
         moved.moves, moved.chains);
  printf("Reached in time: %d%% without moves, %d%% with them.\n",
         100 * still.calls_in_time / moved.calls, 100 * moved.calls_in_time / moved.calls);
  require(moved.calls_in_time > still.calls_in_time, "improve on leaving the vehicles alone");

  printf("\n%14s  Calls in time  Drives  Most by one crew\n", "");
  print_row("Without limits", moved);
  print_row("With limits", limited);
  require(limited.calls_in_time > still.calls_in_time, "improve on that within the limits");
  require(limited.drives < moved.drives, "cut the driving");
  require(limited.most_drives <= (int)with_limits(settings).max_moves, "keep to the allowance");
}
