// The limits that keep crews from being shuffled about.

part of standby

// Whether a search keeps to the limits, or looks for a move to insist on.
type Limits = kept | waived

// A move that only the limits stop.
pub data HeldBack {
  move: Move,
  // What accepting it would fail with, which is `out_of_moves`, `sent_back` or `not_urgent`.
  obstacle: Obstacle,
}

// When there's no proposal, returns the best move that only the limits stop, so that the dispatcher
// can decide whether to insist on it. It's none if there's a proposal, or no such move. It changes
// nothing.
export fn Mover.held_back(self) -> HeldBack? {
  claim if result is some(held) {
    @is_worthwhile(held.move)
      and held.move.gain == @gain_of(held.move)
      and held.obstacle == @first_limit_spec(held.move, held.move.gain)
  }

  // Nothing is held back while there's a move to propose.
  claim every other: Move {
    if @is_acceptable(other) { result is none }
  }

  // Otherwise no worthwhile move is missed, and none would come before it.
  claim if @propose() is none {
    every other: Move {
      if @is_worthwhile(other) { @goes_before(result?.move, other, @gain_of(other)) }
    }
  }

  if @propose() is not none { return none }

  move = try @best_move(:waived)
  obstacle = @first_limit(move) else panic("a move within the limits would have been proposed")
  HeldBack { move, obstacle }
}

// Whether a search may return this move, given that its `gain` is right.
fn Mover.is_in_play(self, move: Move, limits: Limits) -> Bool {
  proved require @is_allowed(move)
  claim result == @is_in_play_spec(move, move.gain, limits)

  limits is :waived or @first_limit(move) is none
}

// Returns the first limit that stops a move, given that its `gain` is right.
fn Mover.first_limit(self, move: Move) -> Obstacle? {
  proved require @is_allowed(move)
  claim result == @first_limit_spec(move, move.gain)
  claim (result is none) == @is_within_limits(move, move.gain)

  legs = [move.lead, move.backfill else move.lead]
  if legs.first_where(leg => @is_out_of_moves(leg.vehicle)) is some(leg) {
    return :out_of_moves(leg.vehicle)
  }

  if legs.first_where(leg => @is_sent_back(leg)) is some(leg) { return :sent_back(leg.vehicle) }
  if legs.first_where(leg => @is_not_urgent(leg.vehicle, move.gain)) is some(leg) {
    return :not_urgent(leg.vehicle)
  }

  none
}

fn Mover.is_out_of_moves(self, vehicle: VehicleId) -> Bool {
  proved require @has_vehicle(vehicle)
  claim result == @is_out_of_moves_spec(vehicle)

  @crews[vehicle].is_out_of_moves(@settings.max_moves)
}

fn Mover.is_sent_back(self, leg: Leg) -> Bool {
  proved require @has_vehicle(leg.vehicle)
  claim result == @is_sent_back_spec(leg)

  @crews[leg.vehicle].has_just_left(leg.post, @now)
}

// Whether this gain is too small to disturb a crew that's settling, tired or at a meal.
fn Mover.is_not_urgent(self, vehicle: VehicleId, gain: Int) -> Bool {
  proved require @has_vehicle(vehicle)
  claim result == @is_not_urgent_spec(vehicle, gain)

  crew = @crews[vehicle]
  gain <= @settings.urgent_threshold
    and (crew.spell_at(@now) is not none or crew.is_spared(@settings.tired_after))
}
