// The search for the best move.

part of standby

// Returns the best move within the limits whose gain passes the threshold, or none if there isn't
// one. It changes nothing, so accept or refuse the move, and then ask again until there's none.
export fn Mover.propose(self) -> Move? {
  claim if result is some(move) { @is_acceptable(move) and move.gain == @gain_of(move) }

  // No worthwhile move within the limits is missed, and none would be kinder to tired crews, or
  // else to settling ones, or else gain more, or else win a tie.
  claim every other: Move {
    if @is_acceptable(other) { @goes_before(result, other, @gain_of(other)) }
  }

  // A crew on a call or a protected meal break is never moved.
  claim every vehicle, crew in @crews {
    if is_on_call_or_protected_break(crew.status) {
      not (result is some(move) and move.shifts(vehicle))
    }
  }

  @best_move(:kept)
}

fn Mover.best_move(self, limits: Limits) -> Move? {
  claim if result is some(move) {
    @is_worthwhile(move)
      and move.gain == @gain_of(move)
      and @is_in_play_spec(move, move.gain, limits)
  }

  claim every other: Move {
    if @is_worthwhile(other) and @is_in_play_spec(other, @gain_of(other), limits) {
      @goes_before(result, other, @gain_of(other))
    }
  }

  gaps = @gaps()
  dependents = List.filled_by(@crews.size, vehicle => @dependents(vehicle))

  var best: Move? = none
  for post in @town.posts {
    invariant if best is some(move) {
      @is_candidate(move) and @is_in_play_spec(move, move.gain, limits)
    }

    invariant every other: Move {
      _rest.has(other.lead.post) or @rules_out(best, other, limits)
    }

    if @best_move_to(post, gaps, dependents, limits) is some(move) { best = @better(best, move) }
  }

  prove every other: Move {
    if @is_allowed(other) { @gain_of(other) == @quick_gain(other) }
  } by {
    gain_splits(self, other)
  }

  best
}

// `dependents` has, for each vehicle, the districts that it reaches from its base and that no other
// will cover.
fn Mover.best_move_to(
  self,
  post: DistrictId,
  gaps: [DistrictId],
  dependents: [List<DistrictId>],
  limits: Limits,
) -> Move? {
  proved require @town.has(post), gaps == @gaps_spec(), @is_on_map(gaps)
  proved require dependents.size == @crews.size
  proved require every vehicle, districts in dependents {
    districts == @dependents_spec(vehicle) and @is_on_map(districts)
  }

  claim if result is some(move) {
    @is_candidate(move) and @is_in_play_spec(move, move.gain, limits)
  }

  claim every other: Move {
    if other.lead.post == post { @rules_out(result, other, limits) }
  }

  closed = @demand_within_reach(post, gaps)
  if closed <= @settings.threshold { return none }

  leads = @vehicles().filter(vehicle => @is_allowed_leg(Leg { vehicle, post }))
  var best: Move? = none
  for donor, districts in dependents {
    invariant if best is some(move) {
      @is_candidate(move) and @is_in_play_spec(move, move.gain, limits)
    }

    invariant every other: Move {
      if other.lead.post == post and other.donor_spec() < donor { @rules_out(best, other, limits) }
    }

    gain = closed - @demand_out_of_reach(post, districts)
    if gain <= @settings.threshold { continue }

    if @best_route(donor, post, leads, gain, limits) is some(move) { best = @better(best, move) }
  }

  best
}

// Finds the best way to fill `post` at the expense of the donor's base. `leads` has the vehicles
// that may drive to that post.
fn Mover.best_route(
  self,
  donor: VehicleId,
  post: DistrictId,
  leads: [VehicleId],
  gain: Int,
  limits: Limits,
) -> Move? {
  proved require @has_vehicle(donor)
  proved require gain == @closed_by(post) - @opened_by(donor, post), gain > @settings.threshold
  proved require every vehicle in leads { @is_allowed_leg(Leg { vehicle, post }) }
  proved require every vehicle in 0..@crews.size {
    if @is_allowed_leg_spec(Leg { vehicle, post }) { leads.has(vehicle) }
  }

  claim if result is some(move) {
    @is_candidate(move) and @is_in_play_spec(move, move.gain, limits)
  }

  claim every other: Move {
    if other.lead.post == post and other.donor_spec() == donor { @rules_out(result, other, limits) }
  }

  // No route gets round these, so don't try every chain.
  if limits is :kept and (@is_out_of_moves(donor) or @is_not_urgent(donor, gain)) { return none }

  // A chain would only disturb another crew for the same gain.
  direct = Move { lead: Leg { vehicle: donor, post }, gain }
  if @is_allowed_leg(direct.lead) and @is_in_play(direct, limits) { return direct }

  var best: Move? = none
  for at, vehicle in leads {
    invariant every other: Move {
      if other.lead.post == post
          and other.donor_spec() == donor
          and leads[..at].has(other.lead.vehicle) {
        @rules_out(best, other, limits)
      }
    }

    vacated = @reliable_base(@crews[vehicle].status) else continue
    backfill = Leg { vehicle: donor, post: vacated }
    if not @is_allowed_leg(backfill) { continue }

    chain = Move { lead: Leg { vehicle, post }, backfill, gain }
    if @is_in_play(chain, limits) { best = @better(best, chain) }
  }

  best
}
