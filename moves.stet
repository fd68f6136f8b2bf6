// What a move is, and how one is carried out.

part of standby

// One vehicle's drive to a post.
pub data Leg { vehicle: VehicleId, post: DistrictId }

// One vehicle's drive, or a chain of two that set off together.
pub data Move {
  // The drive to the post that closes the gap.
  lead: Leg,
  // In a chain, a second vehicle's drive to the post that the lead gives up.
  backfill: Leg? = none,
  // The demand in the gaps that the move closes, less the demand that it leaves out of reach. That
  // loss includes what a far-off vehicle that it diverts would have reached from its destination.
  gain: Int,
}

// Returns the vehicle that nobody replaces. A chain covers just what it would if that vehicle drove
// all the way to the gap.
fn Move.donor(self) -> VehicleId {
  claim result == @donor_spec()

  (@backfill else @lead).vehicle
}

// Carries out a move, so that its vehicles are driving to their posts. The town may have changed
// since the move was proposed, so it's judged afresh, whatever its `gain` says. If it no longer
// passes, nothing changes.
export fn Mover.accept(edit self, move: Move) fails Obstacle {
  claim succeeds == (old self).is_acceptable(move)
  claim if fails { identical(self, old self) }
  claim @crews.size == old @crews.size
  claim identical(self, Mover { ..old self, crews: @crews, latest_move: @latest_move })
  claim if succeeds { @latest_move == move }
  claim every vehicle, crew in old @crews { move.shifts(vehicle) or @crews[vehicle] == crew }
  claim every vehicle, crew in old @crews { @crews[vehicle].workload == crew.workload }

  // Each vehicle is now driving to its post, and is still where it was.
  claim if succeeds { @has_set_off(old self, move.lead) }
  claim if succeeds and move.backfill is some(leg) { @has_set_off(old self, leg) }

  // The move counts for each of its crews, and leaves them settling.
  claim if succeeds { @has_noted_move(old self, move.lead.vehicle) }
  claim if succeeds and move.backfill is some(leg) { @has_noted_move(old self, leg.vehicle) }

  // No district comes off the uncovered list, or goes on it, before anyone has driven anywhere.
  claim every district: Int {
    @is_covered_now_spec(district) == (old self).is_covered_now_spec(district)
  }

  // This can only rise so far, so a run of accepted moves always comes to an end.
  claim if succeeds {
    @covered_demand() > (old self).covered_demand() + @settings.threshold
  }

  gain = @check_move(move)
  if @first_limit(Move { ..move, gain }) is some(obstacle) { fail obstacle }
  @carry_out(move)
}

// Accepts a move in spite of `out_of_moves`, `sent_back` and `not_urgent`. Any other obstacle still
// stops it. It counts, and starts settling, like any accepted move.
export fn Mover.insist(edit self, move: Move) fails Obstacle {
  claim succeeds == (old self).is_worthwhile(move)

  // A crew on a call or a protected meal break is never moved.
  claim every vehicle, crew in old @crews {
    if crew.status is :on_call(_) or (crew.status is :on_break(meal) and meal.is_protected) {
      @crews[vehicle] == crew
    }
  }

  // The rest is just as for `accept`.
  claim if fails { identical(self, old self) }
  claim @crews.size == old @crews.size
  claim identical(self, Mover { ..old self, crews: @crews, latest_move: @latest_move })
  claim if succeeds { @latest_move == move }
  claim every vehicle, crew in old @crews { move.shifts(vehicle) or @crews[vehicle] == crew }
  claim every vehicle, crew in old @crews { @crews[vehicle].workload == crew.workload }
  claim if succeeds { @has_set_off(old self, move.lead) }
  claim if succeeds and move.backfill is some(leg) { @has_set_off(old self, leg) }
  claim if succeeds { @has_noted_move(old self, move.lead.vehicle) }
  claim if succeeds and move.backfill is some(leg) { @has_noted_move(old self, leg.vehicle) }
  claim every district: Int {
    @is_covered_now_spec(district) == (old self).is_covered_now_spec(district)
  }

  claim if succeeds {
    @covered_demand() > (old self).covered_demand() + @settings.threshold
  }

  _ = @check_move(move)
  @carry_out(move)
}

fn Mover.carry_out(edit self, move: Move) {
  proved require @is_allowed(move)

  settle_time = @settings.settle_time
  @crews[move.lead.vehicle].set_off(move.lead.post, @now, settle_time)
  if move.backfill is some(leg) { @crews[leg.vehicle].set_off(leg.post, @now, settle_time) }
  @latest_move = move
  proof coverage_follows(old self, self, move)
}
