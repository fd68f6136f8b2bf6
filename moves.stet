// Which moves are allowed, and which of them is best.

part of standby

// One vehicle's drive to a post.
pub data Leg { vehicle: VehicleId, post: DistrictId }

// One vehicle's drive, or a chain of two that set off together.
pub data Move {
  // The drive to the post that closes the gap.
  lead: Leg,
  // In a chain, a second vehicle's drive to the post that the lead gives up.
  backfill: Leg? = none,
  // The demand in the gaps that the move closes, less the demand that it leaves out of reach. That
  // loss includes what a far-off vehicle that it diverts would have reached from its destination.
  gain: Int,
}

// Returns the vehicle that nobody replaces. A chain covers just what it would if that vehicle drove
// all the way to the gap.
fn Move.donor(self) -> VehicleId {
  claim result == @donor_spec()

  (@backfill else @lead).vehicle
}

// The fields are in order of importance, and less is better.
data Rank {
  spared_crews: Int = 0,
  settling_crews: Int = 0,
  forgone_gain: Int,
  vehicles: Int = 0,
  drive: Int = 0,
  workload: Int = 0,
  lead: VehicleId,
  post: DistrictId,
  donor: VehicleId,
}

Rank is Ordered

// Returns the best move within the limits whose gain passes the threshold, or none if there isn't
// one. It changes nothing, so accept or refuse the move, and then ask again until there's none.
export fn Mover.propose(self) -> Move? {
  claim if result is some(move) { @is_acceptable(move) and move.gain == @gain_of(move) }

  // No worthwhile move within the limits is missed, and none would be kinder to tired crews, or
  // else to settling ones, or else gain more.
  claim every other: Move {
    if @is_acceptable(other) { @is_as_good(result, other, @gain_of(other)) }
  }

  // A tie goes to the fewest vehicles, then the least driving, and then the least workload.
  claim every other: Move {
    if @is_acceptable(other) { @goes_before(result, other, @gain_of(other)) }
  }

  // A crew on a call or a protected meal break is never moved.
  claim every vehicle, crew in @crews {
    if crew.status is :on_call(_) or (crew.status is :on_break(meal) and meal.is_protected) {
      not (result is some(move) and move.shifts(vehicle))
    }
  }

  @best_move(:kept)
}

fn Mover.best_move(self, limits: Limits) -> Move? {
  claim if result is some(move) {
    @is_worthwhile(move)
      and move.gain == @gain_of(move)
      and @is_in_play_spec(move, move.gain, limits)
  }

  claim every other: Move {
    if @is_worthwhile(other) and @is_in_play_spec(other, @gain_of(other), limits) {
      @goes_before(result, other, @gain_of(other))
    }
  }

  gaps = @gaps()
  dependents = List.filled_by(@crews.size, vehicle => @dependents(vehicle))

  var best: Move? = none
  for post in @town.posts {
    invariant if best is some(move) {
      @is_candidate(move) and @is_in_play_spec(move, move.gain, limits)
    }

    invariant every other: Move {
      _rest.has(other.lead.post) or @rules_out(best, other, limits)
    }

    if @best_move_to(post, gaps, dependents, limits) is some(move) { best = @better(best, move) }
  }

  prove every other: Move {
    if @is_allowed(other) { @gain_of(other) == @quick_gain(other) }
  } by {
    gain_splits(self, other)
  }

  best
}

// `dependents` has, for each vehicle, the districts that it reaches from its base and that no other
// will cover.
fn Mover.best_move_to(
  self,
  post: DistrictId,
  gaps: [DistrictId],
  dependents: [List<DistrictId>],
  limits: Limits,
) -> Move? {
  proved require @town.has(post), gaps == @gaps_spec(), @is_on_map(gaps)
  proved require dependents.size == @crews.size
  proved require every vehicle, districts in dependents {
    districts == @dependents_spec(vehicle) and @is_on_map(districts)
  }

  claim if result is some(move) {
    @is_candidate(move) and @is_in_play_spec(move, move.gain, limits)
  }

  claim every other: Move {
    if other.lead.post == post { @rules_out(result, other, limits) }
  }

  closed = @demand_within_reach(post, gaps)
  if closed <= @settings.threshold { return none }

  leads = @vehicles().filter(vehicle => @is_allowed_leg(Leg { vehicle, post }))
  var best: Move? = none
  for donor, districts in dependents {
    invariant if best is some(move) {
      @is_candidate(move) and @is_in_play_spec(move, move.gain, limits)
    }

    invariant every other: Move {
      if other.lead.post == post and other.donor_spec() < donor { @rules_out(best, other, limits) }
    }

    gain = closed - @demand_out_of_reach(post, districts)
    if gain <= @settings.threshold { continue }

    if @best_route(donor, post, leads, gain, limits) is some(move) { best = @better(best, move) }
  }

  best
}

// Finds the best way to fill `post` at the expense of the donor's base. `leads` has the vehicles
// that may drive to that post.
fn Mover.best_route(
  self,
  donor: VehicleId,
  post: DistrictId,
  leads: [VehicleId],
  gain: Int,
  limits: Limits,
) -> Move? {
  proved require @has_vehicle(donor)
  proved require gain == @closed_by(post) - @opened_by(donor, post), gain > @settings.threshold
  proved require every vehicle in leads { @is_allowed_leg(Leg { vehicle, post }) }
  proved require every vehicle in 0..@crews.size {
    if @is_allowed_leg_spec(Leg { vehicle, post }) { leads.has(vehicle) }
  }

  claim if result is some(move) {
    @is_candidate(move) and @is_in_play_spec(move, move.gain, limits)
  }

  claim every other: Move {
    if other.lead.post == post and other.donor_spec() == donor { @rules_out(result, other, limits) }
  }

  // No route gets round these, so don't try every chain.
  if limits is :kept and (@is_out_of_moves(donor) or @is_not_urgent(donor, gain)) { return none }

  // A chain would only disturb another crew for the same gain.
  direct = Move { lead: Leg { vehicle: donor, post }, gain }
  if @is_allowed_leg(direct.lead) and @is_in_play(direct, limits) { return direct }

  var best: Move? = none
  for at, vehicle in leads {
    invariant every other: Move {
      if other.lead.post == post
          and other.donor_spec() == donor
          and leads[..at].has(other.lead.vehicle) {
        @rules_out(best, other, limits)
      }
    }

    vacated = @reliable_base(@crews[vehicle].status) else continue
    backfill = Leg { vehicle: donor, post: vacated }
    if not @is_allowed_leg(backfill) { continue }

    chain = Move { lead: Leg { vehicle, post }, backfill, gain }
    if @is_in_play(chain, limits) { best = @better(best, chain) }
  }

  best
}

// Carries out a move, so that its vehicles are driving to their posts. The town may have changed
// since the move was proposed, so it's judged afresh, whatever its `gain` says. If it no longer
// passes, nothing changes.
export fn Mover.accept(edit self, move: Move) fails Obstacle {
  claim succeeds == (old self).is_acceptable(move)
  claim if fails { identical(self, old self) }
  claim @crews.size == old @crews.size
  claim identical(self, Mover { ..old self, crews: @crews, latest_move: @latest_move })
  claim if succeeds { @latest_move == move }
  claim every vehicle, crew in old @crews { move.shifts(vehicle) or @crews[vehicle] == crew }
  claim every vehicle, crew in old @crews { @crews[vehicle].workload == crew.workload }

  // Each vehicle is now driving to its post, and is still where it was.
  claim if succeeds { @has_set_off(old self, move.lead) }
  claim if succeeds and move.backfill is some(leg) { @has_set_off(old self, leg) }

  // The move counts for each of its crews, and leaves them settling.
  claim if succeeds { @has_noted_move(old self, move.lead.vehicle) }
  claim if succeeds and move.backfill is some(leg) { @has_noted_move(old self, leg.vehicle) }

  // No district comes off the uncovered list, or goes on it, before anyone has driven anywhere.
  claim every district: Int {
    @is_covered_now_spec(district) == (old self).is_covered_now_spec(district)
  }

  // This can only rise so far, so a run of accepted moves always comes to an end.
  claim if succeeds {
    @covered_demand() > (old self).covered_demand() + @settings.threshold
  }

  gain = @check_move(move)
  if @first_limit(Move { ..move, gain }) is some(obstacle) { fail obstacle }
  @carry_out(move)
}

// Accepts a move in spite of `out_of_moves`, `sent_back` and `not_urgent`. Any other obstacle still
// stops it. It counts, and starts settling, like any accepted move.
export fn Mover.insist(edit self, move: Move) fails Obstacle {
  claim succeeds == (old self).is_worthwhile(move)

  // A crew on a call or a protected meal break is never moved.
  claim every vehicle, crew in old @crews {
    if crew.status is :on_call(_) or (crew.status is :on_break(meal) and meal.is_protected) {
      @crews[vehicle] == crew
    }
  }

  // The rest is just as for `accept`.
  claim if fails { identical(self, old self) }
  claim @crews.size == old @crews.size
  claim identical(self, Mover { ..old self, crews: @crews, latest_move: @latest_move })
  claim if succeeds { @latest_move == move }
  claim every vehicle, crew in old @crews { move.shifts(vehicle) or @crews[vehicle] == crew }
  claim every vehicle, crew in old @crews { @crews[vehicle].workload == crew.workload }
  claim if succeeds { @has_set_off(old self, move.lead) }
  claim if succeeds and move.backfill is some(leg) { @has_set_off(old self, leg) }
  claim if succeeds { @has_noted_move(old self, move.lead.vehicle) }
  claim if succeeds and move.backfill is some(leg) { @has_noted_move(old self, leg.vehicle) }
  claim every district: Int {
    @is_covered_now_spec(district) == (old self).is_covered_now_spec(district)
  }

  claim if succeeds {
    @covered_demand() > (old self).covered_demand() + @settings.threshold
  }

  _ = @check_move(move)
  @carry_out(move)
}

// Returns a move's gain, or fails if anything but the limits is in its way.
fn Mover.check_move(self, move: Move) -> Int fails Obstacle {
  claim succeeds == @is_worthwhile(move)
  claim if succeeds { result == @gain_of(move) }

  if @is_led_from_far_off(move) { fail :not_a_move }
  if @obstacle_to(move.lead) is some(obstacle) { fail obstacle }
  if move.backfill is some(backfill) {
    if @obstacle_to(backfill) is some(obstacle) { fail obstacle }
    if @crews[move.lead.vehicle].status.base(@town) != backfill.post { fail :not_a_move }
  }

  proof gain_splits(self, move)
  post = move.lead.post
  closed = @demand_within_reach(post, @gaps())
  opened = @demand_out_of_reach(post, @dependents(move.donor()))
  gain = closed - opened
  if gain <= @settings.threshold { fail :too_little_gain }
  gain
}

fn Mover.carry_out(edit self, move: Move) {
  proved require @is_allowed(move)

  settle_time = @settings.settle_time
  @crews[move.lead.vehicle].set_off(move.lead.post, @now, settle_time)
  if move.backfill is some(leg) { @crews[leg.vehicle].set_off(leg.post, @now, settle_time) }
  @latest_move = move
  proof coverage_follows(old self, self, move)
}

// A far-off vehicle has no post to give up, so a chain that it leads is no move at all.
fn Mover.is_led_from_far_off(self, move: Move) -> Bool {
  move.backfill is not none
    and @crews.get(move.lead.vehicle) is some(crew)
    and @is_far_off(crew.status)
}

// Why a move can't be made.
pub type Obstacle =
  // It names a vehicle or a post that doesn't exist, or sends a vehicle to where it's already
  // based or going, or its backfill isn't to the post that its lead gives up. A far-off vehicle has
  // no post to give up.
  | not_a_move
  // The crew is on a call, on a protected break or off duty.
  | unavailable(VehicleId)
  | too_far(VehicleId)
  | refused(Leg)
  | too_little_gain
  // The crew's move count has reached `max_moves`.
  | out_of_moves(VehicleId)
  // The crew is settling, and a move in this spell of settling has taken it from that post.
  | sent_back(VehicleId)
  // The crew is settling, tired or at a meal, and the gain doesn't pass `urgent_threshold`.
  | not_urgent(VehicleId)

fn Mover.obstacle_to(self, leg: Leg) -> Obstacle? {
  claim (result is none) == @is_allowed_leg_spec(leg)

  if not @has_vehicle(leg.vehicle) or not @town.posts.has(leg.post) { return :not_a_move }
  status = @crews[leg.vehicle].status
  from = status.position() else return :unavailable(leg.vehicle)
  if status.base(@town) == leg.post { return :not_a_move }
  if not @town.is_within(from, leg.post, @settings.max_drive) { return :too_far(leg.vehicle) }
  if @is_refused(leg) { return :refused(leg) }
  none
}

fn Mover.is_allowed_leg(self, leg: Leg) -> Bool {
  claim result == @is_allowed_leg_spec(leg)

  @obstacle_to(leg) is none
}

fn Mover.better(self, best: Move?, other: Move) -> Move {
  proved require @is_candidate(other), if best is some(move) { @is_candidate(move) }
  claim result == other or result == best
  claim @goes_before(result, other, other.gain)
  claim if best is some(move) { @goes_before(result, move, move.gain) }

  if best is some(move) and @rank(move) <= @rank(other) { move } else { other }
}

fn Mover.rank(self, move: Move) -> Rank {
  proved require @is_candidate(move)
  claim result.spared_crews == @spared_crews_in(move) and result.forgone_gain == -move.gain
  claim result.settling_crews == @settling_crews_in(move)
  claim @tie_breaks(move)
    == (result.vehicles, result.drive, result.workload, result.lead, result.post, result.donor)

  var rank = Rank {
    forgone_gain: -move.gain,
    lead: move.lead.vehicle,
    post: move.lead.post,
    donor: move.donor(),
  }

  @add_costs(edit rank, move.lead)
  if move.backfill is some(backfill) { @add_costs(edit rank, backfill) }
  rank
}

inline fn Mover.add_costs(self, edit rank: Rank, leg: Leg) {
  crew = @crews[leg.vehicle]
  if crew.is_spared(@settings.tired_after) { rank.spared_crews += 1 }
  if crew.spell_at(@now) is not none { rank.settling_crews += 1 }
  rank.vehicles += 1
  rank.drive += @town.travel_time(@start_of(leg), leg.post)
  rank.workload += crew.workload
}

fn Mover.start_of(self, leg: Leg) -> DistrictId {
  proved require @is_allowed_leg(leg)

  @crews[leg.vehicle].status.position() else panic("an allowed leg's vehicle is available")
}
