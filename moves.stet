// What a move is, and how one is carried out.

part of standby

// One vehicle's drive to a post.
pub data Leg { vehicle: VehicleId, post: DistrictId }

// One vehicle's drive, or a chain of two that set off together.
pub data Move {
  // The drive to the post that closes the gap.
  lead: Leg,
  // In a chain, a second vehicle's drive to the post that the lead gives up.
  backfill: Leg? = none,
  // The demand in the gaps that the move closes, less the demand that it leaves out of reach. That
  // loss includes what a far-off vehicle that it diverts would have reached from its destination.
  gain: Int,
}

// Returns the vehicle that nobody replaces. A chain covers just what it would if that vehicle drove
// all the way to the gap.
fn Move.donor(self) -> VehicleId {
  claim result == @donor_spec()

  (@backfill else @lead).vehicle
}

// Carries out a move, so that its vehicles are driving to their posts. The town may have changed
// since the move was proposed, so it's judged afresh, whatever its `gain` says. If it no longer
// passes, nothing changes.
export fn Mover.accept(edit self, move: Move) fails Obstacle {
  claim succeeds == (old self).is_acceptable(move)
  claim if succeeds { @has_carried_out(old self, move) } else { identical(self, old self) }

  gain = @check_move(move)
  if @first_limit(Move { ..move, gain }) is some(obstacle) { fail obstacle }
  @carry_out(move)
}

// Accepts a move in spite of `out_of_moves`, `sent_back` and `not_urgent`. Any other obstacle still
// stops it. It counts, and starts settling, like any accepted move.
export fn Mover.insist(edit self, move: Move) fails Obstacle {
  claim succeeds == (old self).is_worthwhile(move)
  claim if succeeds { @has_carried_out(old self, move) } else { identical(self, old self) }

  // A crew on a call or a protected meal break is never moved.
  claim every vehicle, crew in old @crews {
    if is_on_call_or_protected_break(crew.status) { @crews[vehicle] == crew }
  }

  _ = @check_move(move)
  @carry_out(move)
}

fn Mover.carry_out(edit self, move: Move) {
  proved require @is_allowed(move)

  @latest_move.clear()
  @send(move.lead)
  if move.backfill is some(backfill) { @send(backfill) }
  proof coverage_follows(old self, self, move)
}

fn Mover.send(edit self, leg: Leg) {
  proved require @has_vehicle(leg.vehicle), is_available(@crews[leg.vehicle].status)
  proved require @town.has(leg.post), @latest_move.size < 2, not @is_in_latest_move(leg.vehicle)

  before = @crews[leg.vehicle].set_off(leg.post, @now, @settings.settle_time)
  @latest_move.push(SentCrew { leg, chance: :open(before) })
}
