// Undoing a move that was accepted by mistake.

part of standby

// Why no move was taken back. The call has changed nothing.
pub type CannotTakeBack =
  // No move has been made, or the latest has been taken back already.
  | nothing_to_take_back
  // One of the move's crews is on a call, on a protected break or off duty.
  | unavailable(VehicleId)
  // The vehicle has been off duty since the move, so it has a fresh crew.
  | new_shift(VehicleId)

// Undoes the latest move that was accepted or insisted on, and a chain as a whole. Each of its
// crews goes back to what it was doing, in the district where it is now. Its move count and
// settling are as if the move had never been made, but its workload stays.
export fn Mover.take_back(edit self) fails CannotTakeBack {
  move = @latest_move else fail :nothing_to_take_back
  @check_take_back(move.lead.vehicle)
  if move.backfill is some(backfill) { @check_take_back(backfill.vehicle) }

  @crews[move.lead.vehicle].take_back_move()
  if move.backfill is some(backfill) { @crews[backfill.vehicle].take_back_move() }
  @latest_move = none
}

fn Mover.check_take_back(self, vehicle: VehicleId) fails CannotTakeBack {
  proved require @has_vehicle(vehicle)

  crew = @crews[vehicle]
  if crew.status.position() is none { fail :unavailable(vehicle) }
  if crew.before_move is none { fail :new_shift(vehicle) }
}
