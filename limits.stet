// The limits that keep crews from being shuffled about.

part of standby

// Returns the first limit that stops a move.
fn Mover.limit_on(self, move: Move) -> Obstacle? {
  proved require @is_fair(move)

  legs = [move.lead, move.last_leg()]
  if legs.first_where(leg => @is_out_of_moves(leg.vehicle)) is some(leg) {
    return :out_of_moves(leg.vehicle)
  }

  if legs.first_where(leg => @sends_back(leg)) is some(leg) { return :sent_back(leg.vehicle) }
  none
}

fn Mover.is_out_of_moves(self, vehicle: VehicleId) -> Bool {
  proved require @has_vehicle(vehicle)

  @crews[vehicle].is_out_of_moves(@settings.max_moves)
}

fn Mover.sends_back(self, leg: Leg) -> Bool {
  proved require @has_vehicle(leg.vehicle)

  @crews[leg.vehicle].has_just_left(leg.post, @now)
}
