// Tests what crosses between C and the library. The rules themselves are tested in Stet.
#include <stdio.h>
#include <stdlib.h>

#include "standby.h"

#define EXPECT(condition) expect(condition, #condition, __LINE__)

static void expect(bool is_true, const char *condition, int line) {
  if (is_true) return;
  fprintf(stderr, "line %d failed: %s\n", line, condition);
  exit(1);
}

// A mover's contents are private, but the simulator sets aside the room for it.
_Static_assert(sizeof(standby_Mover) == 288, "a mover's size is part of the C interface");

enum { DISTRICTS = 7, OK = standby_NothingOrBadInput_ok };

static const standby_Settings settings = {.response_time = 100, .threshold = 10, .max_drive = 200};
static const standby_Status on_call = {.kind = standby_Status_on_call};

static standby_Status idle(int64_t district) {
  return (standby_Status){.kind = standby_Status_idle, .idle = district};
}

// Seven districts in a row, 100 seconds apart, with a vehicle at each of the posts 1, 3 and 5. The
// arrays are gone when this returns, so the library has to have copied them.
static standby_Mover street(void) {
  uint32_t demand[DISTRICTS] = {1, 1, 5, 5, 5, 20, 20}, travel[DISTRICTS * DISTRICTS];
  for (int from = 0; from < DISTRICTS; from++)
    for (int to = 0; to < DISTRICTS; to++) travel[from * DISTRICTS + to] = 100 * abs(from - to);
  int64_t posts[] = {1, 3, 5};
  standby_Status fleet[] = {idle(1), idle(3), idle(5)};

  standby_MoverOrBadInput made = standby_Mover_new(
      (standby_U32Slice){demand, DISTRICTS}, (standby_U32Slice){travel, DISTRICTS * DISTRICTS},
      (standby_IntSlice){posts, 3}, (standby_StatusSlice){fleet, 3}, &settings, 0);
  EXPECT(made.kind == standby_MoverOrBadInput_ok);
  return made.ok;
}

static void a_call_leaves_a_gap(void) {
  standby_Mover mover = street();
  EXPECT(standby_Mover_report(&mover, 2, &on_call).kind == OK);

  standby_IntList uncovered = standby_Mover_uncovered(&mover);
  EXPECT(uncovered.size == 2 && uncovered.data[0] == 5 && uncovered.data[1] == 6);
  standby_drop_IntList(&uncovered);
  standby_drop_Mover(&mover);
}

static void a_chain_is_proposed_and_accepted(void) {
  standby_Mover mover = street();
  EXPECT(!standby_Mover_propose(&mover).is_some);
  EXPECT(standby_Mover_report(&mover, 2, &on_call).kind == OK);

  standby_MoveOrNone move = standby_Mover_propose(&mover);
  EXPECT(move.is_some && move.value.lead.vehicle == 1 && move.value.lead.post == 5);
  EXPECT(move.value.backfill.is_some);
  EXPECT(move.value.backfill.value.vehicle == 0 && move.value.backfill.value.post == 3);
  EXPECT(move.value.gain == 38);
  EXPECT(standby_Mover_accept(&mover, &move.value).kind == standby_NothingOrObstacle_ok);

  standby_Status status = standby_Mover_status(&mover, 1).value;
  EXPECT(status.kind == standby_Status_driving && status.driving.destination == 5);
  EXPECT(!standby_Mover_propose(&mover).is_some);
  standby_drop_Mover(&mover);
}

static void a_stale_move_is_turned_down(void) {
  standby_Mover mover = street();
  EXPECT(standby_Mover_report(&mover, 2, &on_call).kind == OK);
  standby_MoveOrNone move = standby_Mover_propose(&mover);
  EXPECT(move.is_some);
  EXPECT(standby_Mover_report(&mover, 1, &on_call).kind == OK);

  standby_NothingOrObstacle result = standby_Mover_accept(&mover, &move.value);
  EXPECT(result.kind == standby_NothingOrObstacle_failed);
  EXPECT(result.failed.kind == standby_Obstacle_unavailable && result.failed.unavailable == 1);
  standby_drop_Mover(&mover);
}

static void a_refusal_brings_another_proposal(void) {
  standby_Mover mover = street();
  EXPECT(standby_Mover_report(&mover, 2, &on_call).kind == OK);
  standby_Refusal refusal = {.kind = standby_Refusal_vehicle, .vehicle = 0};
  EXPECT(standby_Mover_refuse(&mover, &refusal).kind == OK);

  standby_MoveOrNone move = standby_Mover_propose(&mover);
  EXPECT(move.is_some && move.value.lead.vehicle == 1 && !move.value.backfill.is_some);
  EXPECT(move.value.gain == 35);
  standby_drop_Mover(&mover);
}

static void updates_and_the_clock_reach_the_library(void) {
  standby_Mover mover = street();
  EXPECT(standby_Mover_report(&mover, 2, &on_call).kind == OK);
  EXPECT(standby_Mover_advance_to(&mover, 70).kind == OK);
  EXPECT(standby_Mover_workload(&mover, 2).is_some && standby_Mover_workload(&mover, 2).value == 70);
  EXPECT(!standby_Mover_workload(&mover, 3).is_some);

  uint32_t demand[DISTRICTS] = {1, 1, 5, 5, 5, 20, 30};
  EXPECT(standby_Mover_set_demand(&mover, (standby_U32Slice){demand, DISTRICTS}).kind == OK);
  standby_MoveOrNone move = standby_Mover_propose(&mover);
  EXPECT(move.is_some && move.value.gain == 48);

  standby_Settings strict = settings;
  strict.threshold = 48;
  standby_Mover_set_settings(&mover, &strict);
  EXPECT(!standby_Mover_propose(&mover).is_some);
  standby_drop_Mover(&mover);
}

static void a_vehicle_that_is_cut_off_is_replaced(void) {
  standby_Mover mover = street();
  standby_Settings long_drives = settings;
  long_drives.max_drive = 400;
  standby_Mover_set_settings(&mover, &long_drives);
  standby_Status on_its_way = {.kind = standby_Status_driving, .driving = {1, 5}};
  EXPECT(standby_Mover_report(&mover, 2, &on_its_way).kind == OK);
  EXPECT(!standby_Mover_propose(&mover).is_some);

  // The bridge between districts 1 and 2 closes.
  uint32_t travel[DISTRICTS * DISTRICTS];
  for (int from = 0; from < DISTRICTS; from++)
    for (int to = 0; to < DISTRICTS; to++)
      travel[from * DISTRICTS + to] = (from < 2) == (to < 2) ? 100u * abs(from - to) : standby_no_route;
  EXPECT(standby_Mover_set_travel(&mover, (standby_U32Slice){travel, DISTRICTS * DISTRICTS}).kind == OK);

  standby_MoveOrNone move = standby_Mover_propose(&mover);
  EXPECT(move.is_some && move.value.lead.vehicle == 1 && move.value.lead.post == 5);
  EXPECT(move.value.gain == 30);
  standby_drop_Mover(&mover);
}

static void a_vehicle_that_is_far_off_is_not_waited_for(void) {
  standby_Mover mover = street();
  standby_Status on_its_way = {.kind = standby_Status_driving, .driving = {3, 5}};
  EXPECT(standby_Mover_report(&mover, 2, &on_its_way).kind == OK);
  EXPECT(!standby_Mover_propose(&mover).is_some);

  on_its_way.driving.district = 0;
  EXPECT(standby_Mover_report(&mover, 2, &on_its_way).kind == OK);
  standby_MoveOrNone move = standby_Mover_propose(&mover);
  EXPECT(move.is_some && move.value.lead.vehicle == 1 && move.value.lead.post == 5);
  EXPECT(move.value.gain == 38);
  standby_drop_Mover(&mover);
}

static void a_move_is_held_back_until_the_dispatcher_insists(void) {
  standby_Mover mover = street();
  standby_Settings limited = settings;
  limited.settle_time = 900, limited.urgent_threshold = 100, limited.max_moves = 2;
  standby_Mover_set_settings(&mover, &limited);
  EXPECT(standby_Mover_report(&mover, 0, &on_call).kind == OK);
  EXPECT(standby_Mover_report(&mover, 2, &on_call).kind == OK);
  standby_MoveOrNone move = standby_Mover_propose(&mover);
  EXPECT(move.is_some && !standby_Mover_held_back(&mover).is_some);
  EXPECT(!standby_Mover_settling_until(&mover, 1).is_some);
  EXPECT(standby_Mover_accept(&mover, &move.value).kind == standby_NothingOrObstacle_ok);

  // Vehicle 1 has barely left post 3 when the demand shifts to the west.
  uint32_t demand[DISTRICTS] = {60, 60, 5, 5, 5, 10, 10};
  EXPECT(standby_Mover_advance_to(&mover, 30).kind == OK);
  EXPECT(standby_Mover_set_demand(&mover, (standby_U32Slice){demand, DISTRICTS}).kind == OK);
  limited.max_moves = 1;
  standby_Mover_set_settings(&mover, &limited);
  standby_HeldBackOrNone held = standby_Mover_held_back(&mover);
  EXPECT(held.is_some && held.value.obstacle.kind == standby_Obstacle_out_of_moves);

  limited.max_moves = 2;
  standby_Mover_set_settings(&mover, &limited);
  held = standby_Mover_held_back(&mover);
  EXPECT(held.is_some && !standby_Mover_propose(&mover).is_some);
  EXPECT(held.value.move.lead.vehicle == 1 && held.value.move.lead.post == 1);
  EXPECT(held.value.move.gain == 100);
  EXPECT(held.value.obstacle.kind == standby_Obstacle_not_urgent && held.value.obstacle.not_urgent == 1);

  EXPECT(standby_Mover_insist(&mover, &held.value.move).kind == standby_NothingOrObstacle_ok);
  standby_IntOrNone count = standby_Mover_move_count(&mover, 1);
  standby_IntOrNone until = standby_Mover_settling_until(&mover, 1);
  EXPECT(count.is_some && count.value == 2 && until.is_some && until.value == 930);
  EXPECT(!standby_Mover_move_count(&mover, 3).is_some);
  standby_drop_Mover(&mover);
}

static void a_chain_is_taken_back_only_while_its_crews_are_on_their_way(void) {
  standby_Mover mover = street();
  standby_NothingOrCannotTakeBack result = standby_Mover_take_back(&mover);
  EXPECT(result.kind == standby_NothingOrCannotTakeBack_failed);
  EXPECT(result.failed.kind == standby_CannotTakeBack_nothing_to_take_back);

  EXPECT(standby_Mover_report(&mover, 2, &on_call).kind == OK);
  standby_MoveOrNone move = standby_Mover_propose(&mover);
  EXPECT(move.is_some && move.value.backfill.is_some);
  EXPECT(standby_Mover_accept(&mover, &move.value).kind == standby_NothingOrObstacle_ok);
  standby_Status on_its_way = {.kind = standby_Status_driving, .driving = {4, 5}};
  EXPECT(standby_Mover_report(&mover, 1, &on_its_way).kind == OK);
  EXPECT(standby_Mover_take_back(&mover).kind == standby_NothingOrCannotTakeBack_ok);
  standby_Status status = standby_Mover_status(&mover, 0).value;
  EXPECT(status.kind == standby_Status_idle && status.idle == 1);
  status = standby_Mover_status(&mover, 1).value;
  EXPECT(status.kind == standby_Status_driving);
  EXPECT(status.driving.district == 4 && status.driving.destination == 3);
  EXPECT(standby_Mover_move_count(&mover, 0).value == 0 && standby_Mover_move_count(&mover, 1).value == 0);

  EXPECT(standby_Mover_accept(&mover, &move.value).kind == standby_NothingOrObstacle_ok);
  EXPECT(standby_Mover_report(&mover, 1, &on_call).kind == OK);
  result = standby_Mover_take_back(&mover);
  EXPECT(result.kind == standby_NothingOrCannotTakeBack_failed);
  EXPECT(result.failed.kind == standby_CannotTakeBack_unavailable && result.failed.unavailable == 1);

  standby_Status free_again = idle(3);
  EXPECT(standby_Mover_report(&mover, 1, &free_again).kind == OK);
  result = standby_Mover_take_back(&mover);
  EXPECT(result.kind == standby_NothingOrCannotTakeBack_failed);
  EXPECT(result.failed.kind == standby_CannotTakeBack_too_late && result.failed.too_late == 1);
  standby_drop_Mover(&mover);
}

static void bad_numbers_come_back_as_failures(void) {
  standby_Mover mover = street();
  standby_NothingOrBadInput result = standby_Mover_report(&mover, INT64_MIN, &on_call);
  EXPECT(result.kind != OK && result.failed.kind == standby_BadInput_unknown_vehicle);

  standby_Status lost = idle(DISTRICTS);
  result = standby_Mover_report(&mover, 0, &lost);
  EXPECT(result.kind != OK && result.failed.kind == standby_BadInput_unknown_district);
  EXPECT(result.failed.unknown_district == DISTRICTS);

  result = standby_Mover_set_travel(&mover, (standby_U32Slice){NULL, 0});
  EXPECT(result.kind != OK && result.failed.kind == standby_BadInput_wrong_travel_count);

  EXPECT(standby_Mover_advance_to(&mover, UINT32_MAX).kind == OK);
  result = standby_Mover_advance_to(&mover, 0);
  EXPECT(result.kind != OK && result.failed.kind == standby_BadInput_clock_went_back);

  standby_StatusOrNone status = standby_Mover_status(&mover, 0);
  EXPECT(status.is_some && status.value.kind == standby_Status_idle && status.value.idle == 1);
  standby_drop_Mover(&mover);
}

// The compiler can't stop C from making up a `kind`. The call stops, and its mover is lost.
static void a_bad_kind_stops_the_call(void) {
  standby_Mover first = street(), second = street();
  standby_Status status = {.kind = 99};
  standby_Refusal refusal = {.kind = 99};
  EXPECT(standby_TRY(NULL, standby_Mover_report(&first, 0, &status)) == standby_PANICKED);
  EXPECT(standby_TRY(NULL, standby_Mover_refuse(&second, &refusal)) == standby_PANICKED);
}

// Without a heap, that's the only mover that's lost.
static void a_stop_without_a_heap_spares_other_movers(void) {
  standby_Mover first = street(), second = street();
  standby_Status status = {.kind = 99};
  EXPECT(standby_TRY(NULL, standby_Mover_report(&first, 0, &status)) == standby_PANICKED);
  EXPECT(standby_TRY(NULL, standby_Mover_report(&second, 2, &on_call)) == standby_RETURNED);
  EXPECT(standby_Mover_propose(&second).is_some);
  standby_drop_Mover(&second);
}

static void a_stop_loses_every_mover_on_its_heap_and_no_other(void) {
  static standby_Heap shared, apart;
  static standby_Mover first, second, third;
  EXPECT(standby_TRY(&shared, first = street()) == standby_RETURNED);
  EXPECT(standby_TRY(&shared, second = street()) == standby_RETURNED);
  EXPECT(standby_TRY(&apart, third = street()) == standby_RETURNED);

  standby_Status status = {.kind = 99};
  EXPECT(standby_TRY(&shared, standby_Mover_report(&first, 0, &status)) == standby_PANICKED);
  EXPECT(standby_TRY(&shared, standby_Mover_report(&second, 2, &on_call)) == standby_HEAP_LOST);
  EXPECT(standby_TRY(&apart, standby_Mover_report(&third, 2, &on_call)) == standby_RETURNED);
  EXPECT(standby_Mover_propose(&third).is_some);
  standby_free_heap(&apart);
}

static void a_stop_loses_its_heap_even_if_the_call_only_reads(void) {
  static standby_Heap heap;
  static standby_Mover mover;
  EXPECT(standby_TRY(&heap, mover = street()) == standby_RETURNED);
  heap.limit = 1;
  EXPECT(standby_TRY(&heap, standby_Mover_propose(&mover)) == standby_OUT_OF_MEMORY);
  heap.limit = 0;
  EXPECT(standby_TRY(&heap, standby_Mover_propose(&mover)) == standby_HEAP_LOST);
}

int main(void) {
  a_call_leaves_a_gap();
  a_chain_is_proposed_and_accepted();
  a_stale_move_is_turned_down();
  a_refusal_brings_another_proposal();
  updates_and_the_clock_reach_the_library();
  a_vehicle_that_is_cut_off_is_replaced();
  a_vehicle_that_is_far_off_is_not_waited_for();
  a_move_is_held_back_until_the_dispatcher_insists();
  a_chain_is_taken_back_only_while_its_crews_are_on_their_way();
  bad_numbers_come_back_as_failures();
  a_bad_kind_stops_the_call();
  a_stop_without_a_heap_spares_other_movers();
  a_stop_loses_every_mover_on_its_heap_and_no_other();
  a_stop_loses_its_heap_even_if_the_call_only_reads();
  puts("The C tests passed.");
}
