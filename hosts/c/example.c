#include <stdio.h>
#include "standby.h"

int main(void) {
  // Three districts in a row, each with a post. Times are in seconds.
  uint32_t demand[] = {5, 90, 50};
  uint32_t travel[] = {60, 400, 800,  400, 60, 400,  800, 400, 60};
  int64_t posts[] = {0, 1, 2};
  standby_Status fleet[3];
  for (int i = 0; i < 3; i++) fleet[i] = (standby_Status){.kind = standby_Status_idle, .idle = i};
  standby_Settings settings = {.response_time = 300, .threshold = 10, .max_drive = 600,
                               .lookahead = 300, .tired_after = 4 * 3600, .refusal_time = 900};

  standby_MoverOrBadInput made = standby_Mover_new(
      (standby_U32Slice){demand, 3}, (standby_U32Slice){travel, 9}, (standby_IntSlice){posts, 3},
      (standby_StatusSlice){fleet, 3}, &settings, 0);
  if (made.kind != standby_MoverOrBadInput_ok) return 1;
  standby_Mover *mover = &made.ok;

  // A minute in, vehicle 2 is called away.
  standby_Status on_call = {.kind = standby_Status_on_call};
  if (standby_Mover_advance_to(mover, 60).kind != standby_NothingOrBadInput_ok) return 1;
  if (standby_Mover_report(mover, 2, &on_call).kind != standby_NothingOrBadInput_ok) return 1;

  // Accept each proposal, until there are no more.
  for (standby_MoveOrNone next; (next = standby_Mover_propose(mover)).is_some;) {
    standby_Leg lead = next.value.lead, backfill = next.value.backfill.value;
    printf("Send vehicle %d to post %d.\n", (int)lead.vehicle, (int)lead.post);
    if (next.value.backfill.is_some)
      printf("Send vehicle %d to post %d in its place.\n", (int)backfill.vehicle, (int)backfill.post);
    printf("The gain is %d.\n", (int)next.value.gain);
    if (standby_Mover_accept(mover, &next.value).kind != standby_NothingOrObstacle_ok) return 1;
  }

  standby_drop_Mover(mover);
}
