// Times the library on a city far larger than a training map, from a full fleet to an empty one,
// and checks its uncovered list against the test's own record of where each vehicle is.
#include <stdio.h>
#include <stdlib.h>
#include <time.h>

#include "standby.h"

enum { SIDE = 70, DISTRICTS = SIDE * SIDE, POSTS = 200, VEHICLES = 400, RESPONSE_TIME = 480 };

// This is many times what a call takes, so only a change in how the work grows would pass it.
static const double limit_ms = 2000;

static void expect(bool is_true, const char *what) {
  if (is_true) return;
  fprintf(stderr, "failed: %s\n", what);
  exit(1);
}

static double cpu_ms(void) { return 1000.0 * clock() / CLOCKS_PER_SEC; }

// Gives the call's result, and raises `slowest` to the time that it took, if that's longer.
#define TIMED(call, slowest)                \
  ({                                        \
    double start = cpu_ms();                \
    __auto_type answer = (call);            \
    double took = cpu_ms() - start;         \
    if (took > (slowest)) (slowest) = took; \
    answer;                                 \
  })

// Nobody reports any progress, so a vehicle stays in this district until it's called away.
static int64_t position[VEHICLES];

static uint32_t travel_time(int a, int b) {
  return 60 * (abs(a % SIDE - b % SIDE) + abs(a / SIDE - b / SIDE));
}

static standby_Mover city(uint32_t max_drive) {
  static uint32_t demand[DISTRICTS], travel[DISTRICTS * DISTRICTS];
  for (int a = 0; a < DISTRICTS; a++) {
    demand[a] = UINT32_MAX - a;
    for (int b = 0; b < DISTRICTS; b++) travel[a * DISTRICTS + b] = travel_time(a, b);
  }

  int64_t posts[POSTS];
  standby_Status fleet[VEHICLES];
  for (int post = 0; post < POSTS; post++) posts[post] = post * DISTRICTS / POSTS + post * 7 % 24;
  for (int vehicle = 0; vehicle < VEHICLES; vehicle++) {
    position[vehicle] = posts[vehicle * POSTS / VEHICLES];
    fleet[vehicle] = (standby_Status){.kind = standby_Status_idle, .idle = position[vehicle]};
  }

  standby_Settings settings = {.response_time = RESPONSE_TIME, .max_drive = max_drive};
  standby_MoverOrBadInput made = standby_Mover_new(
      (standby_U32Slice){demand, DISTRICTS}, (standby_U32Slice){travel, DISTRICTS * DISTRICTS},
      (standby_IntSlice){posts, POSTS}, (standby_StatusSlice){fleet, VEHICLES}, &settings, 0);
  expect(made.kind == standby_MoverOrBadInput_ok, "the city is accepted");
  return made.ok;
}

static void report(standby_Mover *mover, int vehicle, standby_Status status) {
  standby_NothingOrBadInput result = standby_Mover_report(mover, vehicle, &status);
  expect(result.kind == standby_NothingOrBadInput_ok, "a status is recorded");
}

// The vehicles before `first_free` are on calls.
static void check_uncovered(const standby_Mover *mover, int first_free) {
  standby_IntList uncovered = standby_Mover_uncovered(mover);
  int64_t count = 0, size = uncovered.size;
  for (int district = 0; district < DISTRICTS; district++) {
    bool is_covered = false;
    for (int vehicle = first_free; vehicle < VEHICLES; vehicle++)
      is_covered |= travel_time(position[vehicle], district) <= RESPONSE_TIME;
    if (is_covered) continue;
    expect(count < size && uncovered.data[count++] == district, "an uncovered district is listed");
  }

  expect(count == size, "no other district is listed");
  standby_drop_IntList(&uncovered);
}

// Takes every move proposed, and returns how many there were.
static int accept_all(standby_Mover *mover, int first_free, double *slowest) {
  for (int moves = 0;; moves++) {
    standby_MoveOrNone move = TIMED(standby_Mover_propose(mover), *slowest);
    if (!move.is_some) return moves;
    standby_LegOrNone backfill = move.value.backfill;
    expect(move.value.lead.vehicle >= first_free &&
               (!backfill.is_some || backfill.value.vehicle >= first_free),
           "no crew on a call is moved");
    standby_NothingOrObstacle result = standby_Mover_accept(mover, &move.value);
    expect(result.kind == standby_NothingOrObstacle_ok, "a fresh proposal is accepted");
  }
}

// Calls the vehicles away from the north, a quarter at a time, and takes every move proposed.
static void drain(uint32_t max_drive) {
  standby_Mover mover = city(max_drive);
  standby_Status on_call = {.kind = standby_Status_on_call};
  double slowest = 0;
  int moves = 0;
  for (int vehicle = 0; vehicle < VEHICLES; vehicle++) {
    report(&mover, vehicle, on_call);
    if ((vehicle + 1) % (VEHICLES / 4) != 0) continue;

    moves += accept_all(&mover, vehicle + 1, &slowest);
    check_uncovered(&mover, vehicle + 1);
  }

  standby_IntList uncovered = standby_Mover_uncovered(&mover);
  expect(uncovered.size == DISTRICTS, "nothing is covered at the end");
  standby_drop_IntList(&uncovered);
  standby_drop_Mover(&mover);

  printf("Drives of up to %u s: %d moves, and the slowest proposal took %.1f ms.\n", max_drive,
         moves, slowest);
  expect(moves > 0 && slowest < limit_ms, "moves are found in good time");
}

// Every vehicle is driving to the far side of the city, so each district is a gap until some of them
// have been diverted.
static void divert(void) {
  standby_Mover mover = city(600);
  for (int vehicle = 0; vehicle < VEHICLES; vehicle++) {
    standby_Drive drive = {position[vehicle], (position[vehicle] + DISTRICTS / 2) % DISTRICTS};
    report(&mover, vehicle, (standby_Status){.kind = standby_Status_driving, .driving = drive});
  }

  double slowest = 0;
  int moves = accept_all(&mover, 0, &slowest);
  check_uncovered(&mover, 0);
  standby_drop_Mover(&mover);

  printf("A fleet that's far off: %d moves, and the slowest proposal took %.1f ms.\n", moves, slowest);
  expect(moves > 0 && slowest < limit_ms, "diversions are found in good time");
}

// The northern half of the fleet is on calls and the rest are tired, so the limits stop the smaller
// gains. The dispatcher insists on every move that's held back.
static void overrule(uint32_t max_drive) {
  standby_Mover mover = city(max_drive);
  standby_Settings settings = {.response_time = RESPONSE_TIME, .max_drive = max_drive,
                               .settle_time = 900, .urgent_threshold = 60, .max_moves = 1};
  standby_Mover_set_settings(&mover, &settings);
  static uint32_t demand[DISTRICTS];
  for (int district = 0; district < DISTRICTS; district++) demand[district] = 1;
  standby_NothingOrBadInput set = standby_Mover_set_demand(&mover, (standby_U32Slice){demand, DISTRICTS});
  expect(set.kind == standby_NothingOrBadInput_ok, "the demand is accepted");

  for (int vehicle = 0; vehicle < VEHICLES; vehicle++)
    report(&mover, vehicle, (standby_Status){.kind = standby_Status_on_call});
  expect(standby_Mover_advance_to(&mover, 60).kind == standby_NothingOrBadInput_ok, "the clock is set");
  for (int vehicle = VEHICLES / 2; vehicle < VEHICLES; vehicle++)
    report(&mover, vehicle, (standby_Status){.kind = standby_Status_idle, .idle = position[vehicle]});

  double slowest = 0;
  int moves = 0, insisted = 0;
  for (;; insisted++) {
    moves += accept_all(&mover, VEHICLES / 2, &slowest);
    standby_HeldBackOrNone held = TIMED(standby_Mover_held_back(&mover), slowest);
    if (!held.is_some) break;
    standby_NothingOrObstacle result = standby_Mover_insist(&mover, &held.value.move);
    expect(result.kind == standby_NothingOrObstacle_ok, "a held-back move can be insisted on");
  }

  check_uncovered(&mover, VEHICLES / 2);
  standby_drop_Mover(&mover);

  printf("Limits, and drives of up to %u s: %d moves, %d more by insisting, and the slowest answer took %.1f ms.\n",
         max_drive, moves, insisted, slowest);
  expect(moves > 0 && insisted > 0 && slowest < limit_ms, "held-back moves are found in good time");
}

// The northern half of the fleet is on calls. Each move is taken back, and then made after all.
static void hesitate(void) {
  standby_Mover mover = city(2400);
  for (int vehicle = 0; vehicle < VEHICLES / 2; vehicle++)
    report(&mover, vehicle, (standby_Status){.kind = standby_Status_on_call});

  double slowest = 0;
  int moves = 0;
  for (standby_MoveOrNone move; (move = standby_Mover_propose(&mover)).is_some; moves++) {
    expect(standby_Mover_accept(&mover, &move.value).kind == standby_NothingOrObstacle_ok,
           "a fresh proposal is accepted");
    standby_NothingOrCannotTakeBack result = TIMED(standby_Mover_take_back(&mover), slowest);
    expect(result.kind == standby_NothingOrCannotTakeBack_ok, "the move is taken back");

    standby_MoveOrNone again = standby_Mover_propose(&mover);
    expect(again.is_some && again.value.lead.vehicle == move.value.lead.vehicle &&
               again.value.lead.post == move.value.lead.post && again.value.gain == move.value.gain,
           "it's proposed again");
    expect(standby_Mover_accept(&mover, &again.value).kind == standby_NothingOrObstacle_ok,
           "it's accepted again");
  }

  check_uncovered(&mover, VEHICLES / 2);
  standby_drop_Mover(&mover);

  printf("Second thoughts: %d moves, and the slowest was taken back in %.3f ms.\n", moves, slowest);
  expect(moves > 0 && slowest < limit_ms, "moves are taken back in good time");
}

int main(void) {
  drain(600);
  drain(2400);
  drain(UINT32_MAX);
  divert();
  overrule(2400);
  overrule(UINT32_MAX);
  hesitate();
}
