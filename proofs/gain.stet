// Why the search may work out a move's gain from just its post and the vehicle that isn't replaced.

part of standby

spec fn Mover.will_be_covered_by_another(self, vehicle: Int, district: Int) -> Bool {
  any other, crew in @crews { other != vehicle and @will_cover(crew.status, district) }
}

spec fn Mover.depends_on(self, vehicle: Int, district: Int) -> Bool {
  0 <= vehicle < @crews.size
    and @reaches_in_the_end(@crews[vehicle].status, district)
    and not @will_be_covered_by_another(vehicle, district)
}

spec fn Mover.gaps_spec(self) -> List<Int> {
  @districts_spec().filter(district => @is_gap_spec(district))
}

spec fn Mover.dependents_spec(self, vehicle: Int) -> List<Int> {
  @districts_spec().filter(district => @depends_on(vehicle, district))
}

spec fn Mover.reached(self, post: Int, district: Int) -> Int {
  @demand_if(district, @can_drive(post, district, @settings.response_time))
}

spec fn Mover.missed(self, post: Int, district: Int) -> Int {
  @demand_if(district, not @can_drive(post, district, @settings.response_time))
}

spec fn Mover.closed_by(self, post: Int) -> Int {
  @gaps_spec().sum(district => @reached(post, district))
}

spec fn Mover.opened_by(self, donor: Int, post: Int) -> Int {
  @dependents_spec(donor).sum(district => @missed(post, district))
}

spec fn Move.donor_spec(self) -> Int {
  if @backfill is some(backfill) { backfill.vehicle } else { @lead.vehicle }
}

spec fn Mover.quick_gain(self, move: Move) -> Int {
  @closed_by(move.lead.post) - @opened_by(move.donor_spec(), move.lead.post)
}

// Whether the search could pick this move.
spec fn Mover.is_candidate(self, move: Move) -> Bool {
  @is_allowed(move) and move.gain > @settings.threshold and move.gain == @quick_gain(move)
}

// Whether a search with these limits may return a move that has this gain.
spec fn Mover.is_in_play_spec(self, move: Move, gain: Int, limits: Limits) -> Bool {
  limits is :waived or @is_within_limits(move, gain)
}

// Whether the search may pass over `other`, given the best that it has found.
spec fn Mover.rules_out(self, best: Move?, other: Move, limits: Limits) -> Bool {
  if @is_allowed(other)
      and @quick_gain(other) > @settings.threshold
      and @is_in_play_spec(other, @quick_gain(other), limits) {
    @goes_before(best, other, @quick_gain(other))
  }
}

proof fn gain_splits(mover: Mover, move: Move) {
  require mover.is_allowed(move)
  claim mover.gain_of(move) == mover.quick_gain(move)

  spec post = move.lead.post
  spec donor = move.donor_spec()
  spec all = mover.districts_spec()

  // A chain refills the lead's post, so it covers just what its donor would by driving all the way.
  // A district is won if it's a gap that the post reaches, and lost if only the donor reached it.
  prove every d in all {
    mover.gain_in(move, d)
      == (if mover.is_gap_spec(d) { mover.reached(post, d) } else { 0 })
        - (if mover.depends_on(donor, d) { mover.missed(post, d) } else { 0 })
  }
}

// Once a move's vehicles have set off, covered demand is higher by at least the move's gain.
proof fn coverage_follows(before: Mover, after: Mover, move: Move) {
  require before.is_allowed(move)
  require identical(after.town, before.town), after.settings == before.settings
  require after.crews.size == before.crews.size
  require every vehicle, crew in before.crews {
    move.shifts(vehicle) or after.crews[vehicle] == crew
  }

  require after.has_set_off(before, move.lead)
  require if move.backfill is some(leg) { after.has_set_off(before, leg) }
  claim after.covered_demand() >= before.covered_demand() + before.gain_of(move)

  prove every d: Int {
    after.will_be_covered(d) == before.will_be_covered_after(move, d)
  }

  prove after.covered_demand() == before.covered_demand_after(move)
}

// Taking a far-off vehicle off duty changes nothing about a move that leaves it alone.
proof fn absence_is_not_felt(mover: Mover, without: Mover, vehicle: VehicleId, move: Move) {
  require identical(without, Mover {
    ..mover,
    crews: without.crews,
    latest_move: without.latest_move,
  })

  require without.crews.size == mover.crews.size, 0 <= vehicle < mover.crews.size
  require without.crews[vehicle].status is :off_duty
  require every other, crew in mover.crews { other == vehicle or without.crews[other] == crew }
  claim if mover.is_far_off_spec(mover.crews[vehicle].status) and not move.shifts(vehicle) {
    without.is_worthwhile(move) == mover.is_worthwhile(move)
      and without.is_acceptable(move) == mover.is_acceptable(move)
  }

  if mover.is_far_off_spec(mover.crews[vehicle].status) and not move.shifts(vehicle) {
    prove every d: Int { without.will_be_covered(d) == mover.will_be_covered(d) }
    prove every d: Int { without.is_gap_spec(d) == mover.is_gap_spec(d) }
    prove every d: Int {
      without.will_be_covered_after(move, d) == mover.will_be_covered_after(move, d)
    }

    prove every d: Int { without.gain_in(move, d) == mover.gain_in(move, d) }
    prove without.is_allowed(move) == mover.is_allowed(move)
  }
}
