// What can stop a move. limits.stet has the three obstacles that insisting gets past.

part of standby

// Why a move can't be made.
pub type Obstacle =
  // It names a vehicle or a post that doesn't exist, or sends a vehicle to where it's already
  // based or going, or its backfill isn't to the post that its lead gives up. A far-off vehicle has
  // no post to give up.
  | not_a_move
  // The crew is on a call, on a protected break or off duty.
  | unavailable(VehicleId)
  | too_far(VehicleId)
  | refused(Leg)
  | too_little_gain
  // The crew's move count has reached `max_moves`.
  | out_of_moves(VehicleId)
  // The crew is settling, and a move in this spell of settling has taken it from that post.
  | sent_back(VehicleId)
  // The crew is settling, tired or at a meal, and the gain doesn't pass `urgent_threshold`.
  | not_urgent(VehicleId)

// Returns a move's gain, or fails if anything but the limits is in its way.
fn Mover.check_move(self, move: Move) -> Int fails Obstacle {
  claim succeeds == @is_worthwhile(move)
  claim if succeeds { result == @gain_of(move) }

  if @is_led_from_far_off(move) { fail :not_a_move }
  if @obstacle_to(move.lead) is some(obstacle) { fail obstacle }
  if move.backfill is some(backfill) {
    if @obstacle_to(backfill) is some(obstacle) { fail obstacle }
    if @crews[move.lead.vehicle].status.base(@town) != backfill.post { fail :not_a_move }
  }

  proof gain_splits(self, move)
  post = move.lead.post
  closed = @demand_within_reach(post, @gaps())
  opened = @demand_out_of_reach(post, @dependents(move.donor()))
  gain = closed - opened
  if gain <= @settings.threshold { fail :too_little_gain }
  gain
}

// A far-off vehicle has no post to give up, so a chain that it leads is no move at all.
fn Mover.is_led_from_far_off(self, move: Move) -> Bool {
  move.backfill is not none
    and @crews.get(move.lead.vehicle) is some(crew)
    and @is_far_off(crew.status)
}

fn Mover.obstacle_to(self, leg: Leg) -> Obstacle? {
  claim (result is none) == @is_allowed_leg_spec(leg)

  if not @has_vehicle(leg.vehicle) or not @town.posts.has(leg.post) { return :not_a_move }
  status = @crews[leg.vehicle].status
  from = status.position() else return :unavailable(leg.vehicle)
  if status.base(@town) == leg.post { return :not_a_move }
  if not @town.is_within(from, leg.post, @settings.max_drive) { return :too_far(leg.vehicle) }
  if @is_refused(leg) { return :refused(leg) }
  none
}

fn Mover.is_allowed_leg(self, leg: Leg) -> Bool {
  claim result == @is_allowed_leg_spec(leg)

  @obstacle_to(leg) is none
}
