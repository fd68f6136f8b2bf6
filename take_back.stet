// Undoing a move that was accepted by mistake.

part of standby

// Why no move was taken back. The call has changed nothing.
pub type CannotTakeBack =
  // No move has been made, or the latest has been taken back already.
  | nothing_to_take_back
  // One of the move's crews is on a call, on a protected break or off duty.
  | unavailable(VehicleId)
  // The vehicle has been off duty since the move, so it has a fresh crew.
  | new_shift(VehicleId)
  // Since the move, the vehicle has been reported doing something other than driving to its post.
  | too_late(VehicleId)

// Undoes the latest move that was accepted or insisted on, and a chain as a whole, so long as each
// of its crews is still on the drive that the move gave it. Each resumes its meal or its earlier
// drive from where it is now, or drives back to where it was waiting, unless it's there already.
// Its move count and settling are as if the move had never been made, but its workload stays.
export fn Mover.take_back(edit self) fails CannotTakeBack {
  claim if (old self).bar_to_taking_back() is some(reason) { fails reason } else { succeeds }
  claim if fails { identical(self, old self) } else { @latest_move is none }
  claim @crews.size == old @crews.size
  claim identical(self, Mover { ..old self, crews: @crews, latest_move: @latest_move })
  claim every vehicle, crew in old @crews {
    if succeeds and old @latest_move is some(move) and move.shifts(vehicle) {
      @has_gone_back(old self, vehicle) and @crews[vehicle].workload == crew.workload
    } else {
      @crews[vehicle] == crew
    }
  }

  // A crew on a call or a protected meal break is never moved.
  claim every vehicle, crew in old @crews {
    if is_on_call_or_protected_break(crew.status) { @crews[vehicle] == crew }
  }

  // All that's ever undone is a drive to the post that the move gave the crew.
  claim if succeeds and old @latest_move is some(move) {
    every vehicle, crew in old @crews {
      @crews[vehicle] == crew or move.is_followed_by(vehicle, crew.status)
    }
  }

  // No vehicle changes its district, so none comes off the uncovered list, or goes on it.
  claim every vehicle, crew in old @crews {
    every district: Int {
      is_in(@crews[vehicle].status, district) == is_in(crew.status, district)
    }
  }

  claim every district: Int {
    @is_covered_now_spec(district) == (old self).is_covered_now_spec(district)
  }

  move = @latest_move else fail :nothing_to_take_back
  @check_same_crew_is_free(move.lead.vehicle)
  @check_same_crew_is_free(move.donor())
  @check_still_on_its_way(move.lead.vehicle)
  @check_still_on_its_way(move.donor())

  @crews[move.lead.vehicle].take_back_move()
  if move.backfill is some(backfill) { @crews[backfill.vehicle].take_back_move() }
  @latest_move = none
}

fn Mover.check_same_crew_is_free(self, vehicle: VehicleId) fails CannotTakeBack {
  proved require @has_vehicle(vehicle)

  crew = @crews[vehicle]
  if crew.status.position() is none { fail :unavailable(vehicle) }

  // The move added to this count, and only going off duty can have cleared it.
  if crew.move_count() == 0 { fail :new_shift(vehicle) }
}

fn Mover.check_still_on_its_way(self, vehicle: VehicleId) fails CannotTakeBack {
  proved require @has_vehicle(vehicle)

  if @crews[vehicle].before_move is none { fail :too_late(vehicle) }
}
