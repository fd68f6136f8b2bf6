// What a vehicle is doing, as the simulator reports it.

import ./town { DistrictId, Seconds, Town }

pub type Status =
  | off_duty
  // Waiting in this district, which needn't have a post.
  | idle(DistrictId)
  | driving(Drive)
  | on_break(MealBreak)
  // With when and where the crew expects to be free, if that's known.
  | on_call(Release?)

// A vehicle that's free for calls, and is in `district` on its way to `destination`.
pub data Drive { district: DistrictId, destination: DistrictId }

pub data MealBreak { district: DistrictId, is_protected: Bool, ends_at: Seconds }

pub data Release { district: DistrictId, at: Seconds }

// Returns where an available vehicle is now, or none if it can't take a call.
pub fn Status.position(self) -> DistrictId? {
  match self {
    :idle(district) => district
    :driving(drive) => drive.district
    :on_break(meal) => if meal.is_protected { none } else { meal.district }
    :on_call(_) | :off_duty => none
  }
}

// Returns where an available vehicle will be waiting once it has finished any drive. One that a
// closed road has cut off from its destination stays where it is.
pub fn Status.base(self, town: Town) -> DistrictId? {
  proved require @unknown_district(town) is none

  if self is :driving(drive) and town.has_route(drive.district, drive.destination) {
    drive.destination
  } else {
    @position()
  }
}

// Returns the status of an available vehicle that takes this one up again from the given district.
// A meal or a drive can go on anywhere, but a crew has to drive back to where it was waiting.
pub fn Status.resumed_from(self, district: DistrictId) -> Status {
  proved require @position() is not none

  match self {
    :idle(home) if home == district => self
    :idle(home) => :driving(Drive { district, destination: home })
    :driving(drive) => :driving(Drive { ..drive, district })
    :on_break(meal) => :on_break(MealBreak { ..meal, district })
    :on_call(_) | :off_duty => panic("it's available")
  }
}

// Returns when and where a busy crew expects to be free, if that's known.
pub fn Status.release(self) -> Release? {
  match self {
    :on_call(release) => release
    :on_break(meal) if meal.is_protected => Release { district: meal.district, at: meal.ends_at }
    :on_break(_) | :idle(_) | :driving(_) | :off_duty => none
  }
}

// Returns a district that this status names and the town doesn't have.
pub fn Status.unknown_district(self, town: Town) -> DistrictId? {
  (first, second) = match self {
    :idle(district) => (district, district)
    :driving(drive) => (drive.district, drive.destination)
    :on_break(meal) => (meal.district, meal.district)
    :on_call(some(release)) => (release.district, release.district)
    :on_call(none) | :off_duty => return none
  }

  if not town.has(first) { first } else if not town.has(second) { second } else { none }
}
