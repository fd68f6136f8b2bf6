// Undoing a move that was accepted by mistake.

part of standby

// Why no move was taken back. The call has changed nothing.
pub type CannotTakeBack =
  // No move has been made, or the latest has been taken back already.
  | nothing_to_take_back
  // One of the move's crews is on a call, on a protected break or off duty.
  | unavailable(VehicleId)
  // The vehicle has been off duty since the move, so it has a fresh crew.
  | new_shift(VehicleId)
  // Since the move, the vehicle has been reported doing something other than driving to its post.
  | too_late(VehicleId)

// One of the latest move's crews, and the drive that the move gave it.
data SentCrew { leg: Leg, chance: Chance }

// Whether a crew's part in a move can still be taken back.
type Chance =
  // It has been on the move's drive ever since, and this is what it would go back to.
  | open(BeforeMove)
  // It has been reported doing something else.
  | too_late
  // Its vehicle has been off duty, whatever else has been reported.
  | new_shift

// Returns what's left of the chance once this status has been reported for the crew.
fn SentCrew.chance_after(self, status: Status) -> Chance {
  claim result == @chance_after_spec(status)

  match status {
    :off_duty => :new_shift
    :driving(drive) if drive.destination == @leg.post => @chance
    else => if @chance is :new_shift { :new_shift } else { :too_late }
  }
}

// Undoes the latest move that was accepted or insisted on, and a chain as a whole, so long as each
// of its crews is still on the drive that the move gave it. Each resumes its meal or its earlier
// drive from where it is now, or drives back to where it was waiting, unless it's there already.
// Its move count and settling are as if the move had never been made, but its workload stays.
export fn Mover.take_back(edit self) fails CannotTakeBack {
  claim if (old self).why_not_take_back_spec() is some(reason) { fails reason } else { succeeds }
  claim if fails { identical(self, old self) } else { @latest_move.is_empty() }
  claim @crews.size == old @crews.size
  claim identical(self, Mover { ..old self, crews: @crews, latest_move: @latest_move })
  claim every vehicle, crew in old @crews {
    (old self).is_in_latest_move(vehicle) or @crews[vehicle] == crew
  }

  claim if succeeds {
    every sent in old @latest_move { sent.has_gone_back(@crews, old @crews) }
  }

  // A crew on a call or a protected meal break is never moved.
  claim every vehicle, crew in old @crews {
    if is_on_call_or_protected_break(crew.status) { @crews[vehicle] == crew }
  }

  // All that's ever undone is a drive to the post that the move gave the crew.
  claim every vehicle, crew in old @crews {
    @crews[vehicle] == crew or any sent in old @latest_move {
      sent.leg.vehicle == vehicle and is_driving_to(crew.status, sent.leg.post)
    }
  }

  // No vehicle changes its district, so none comes off the uncovered list, or goes on it.
  claim every vehicle, crew in old @crews {
    every district: Int {
      is_in(@crews[vehicle].status, district) == is_in(crew.status, district)
    }
  }

  claim every district: Int {
    @is_covered_now_spec(district) == (old self).is_covered_now_spec(district)
  }

  if @why_not_take_back() is some(reason) { fail reason }
  for at, sent in @latest_move {
    invariant every done in @latest_move[..at] { done.has_gone_back(@crews, old @crews) }
    invariant every vehicle, crew in old @crews {
      @latest_move[..at].any(done => done.leg.vehicle == vehicle) or @crews[vehicle] == crew
    }

    :open(before) = sent.chance else panic("nothing stands in the way")
    @crews[sent.leg.vehicle].take_back_move(before)
  }

  @latest_move.clear()
}

fn Mover.why_not_take_back(self) -> CannotTakeBack? {
  claim result == @why_not_take_back_spec()

  if @latest_move.is_empty() { return :nothing_to_take_back }
  for sent in @latest_move {
    vehicle = sent.leg.vehicle
    if @crews[vehicle].status.position() is none { return :unavailable(vehicle) }
    if sent.chance is :new_shift { return :new_shift(vehicle) }
  }

  late = try @latest_move.first_where(sent => sent.chance is :too_late)
  :too_late(late.leg.vehicle)
}
