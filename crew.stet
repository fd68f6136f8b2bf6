// How hard a crew has worked, and whether to spare it.

import ./status { Status }
import ./town { Seconds }

pub data Crew {
  status: Status,
  // The time spent on calls and driving in this shift, less the time since made up by breaks.
  workload: Seconds = 0,
}

// Returns the workload after some more time in the same status.
pub fn Crew.workload_after(self, elapsed: Seconds) -> Seconds {
  proved require @workload + elapsed <= u32.max_value()

  match @status {
    :on_call(_) | :driving(_) => @workload + elapsed
    // Rest can't be saved up.
    :on_break(_) => @workload - min(@workload, elapsed)
    :idle(_) | :off_duty => @workload
  }
}

// Whether this crew should be moved only as a last resort.
pub fn Crew.is_spared(self, tired_after: Seconds) -> Bool {
  @workload > tired_after or @status is :on_break(_)
}
