// The limits that keep crews from being shuffled about.

part of standby

// Returns the first limit that stops a move, given that its `gain` is right.
fn Mover.limit_on(self, move: Move) -> Obstacle? {
  proved require @is_fair(move)

  legs = [move.lead, move.last_leg()]
  if legs.first_where(leg => @is_out_of_moves(leg.vehicle)) is some(leg) {
    return :out_of_moves(leg.vehicle)
  }

  if legs.first_where(leg => @sends_back(leg)) is some(leg) { return :sent_back(leg.vehicle) }
  if legs.first_where(leg => @disturbs_lightly(leg.vehicle, move.gain)) is some(leg) {
    return :not_urgent(leg.vehicle)
  }

  none
}

fn Mover.is_out_of_moves(self, vehicle: VehicleId) -> Bool {
  proved require @has_vehicle(vehicle)

  @crews[vehicle].is_out_of_moves(@settings.max_moves)
}

fn Mover.sends_back(self, leg: Leg) -> Bool {
  proved require @has_vehicle(leg.vehicle)

  @crews[leg.vehicle].has_just_left(leg.post, @now)
}

// Whether this gain is too small to disturb a crew that's settling, tired or at a meal.
fn Mover.disturbs_lightly(self, vehicle: VehicleId, gain: Int) -> Bool {
  proved require @has_vehicle(vehicle)

  crew = @crews[vehicle]
  gain <= @settings.urgent_threshold
    and (crew.spell_at(@now) is not none or crew.is_spared(@settings.tired_after))
}
