// Which of two moves is better.

part of standby

// The fields are in order of importance, and less is better.
data Rank {
  spared_crews: Int = 0,
  settling_crews: Int = 0,
  forgone_gain: Int,
  vehicles: Int = 0,
  drive: Int = 0,
  workload: Int = 0,
  lead: VehicleId,
  post: DistrictId,
  donor: VehicleId,
}

Rank is Ordered

fn Mover.better(self, best: Move?, other: Move) -> Move {
  proved require @is_candidate(other), if best is some(move) { @is_candidate(move) }
  claim result == other or result == best
  claim @goes_before(result, other, other.gain)
  claim if best is some(move) { @goes_before(result, move, move.gain) }

  if best is some(move) and @rank(move) <= @rank(other) { move } else { other }
}

fn Mover.rank(self, move: Move) -> Rank {
  proved require @is_candidate(move)
  claim result.spared_crews == @spared_crews_in(move) and result.forgone_gain == -move.gain
  claim result.settling_crews == @settling_crews_in(move)
  claim @tie_breaks(move)
    == (result.vehicles, result.drive, result.workload, result.lead, result.post, result.donor)

  var rank = Rank {
    forgone_gain: -move.gain,
    lead: move.lead.vehicle,
    post: move.lead.post,
    donor: move.donor(),
  }

  @add_costs(edit rank, move.lead)
  if move.backfill is some(backfill) { @add_costs(edit rank, backfill) }
  rank
}

// This is `inline` so that it's proved as part of `rank`, where the leg is known to be allowed, and
// the sums start at 0 and so can't overflow.
inline fn Mover.add_costs(self, edit rank: Rank, leg: Leg) {
  crew = @crews[leg.vehicle]
  if crew.is_spared(@settings.tired_after) { rank.spared_crews += 1 }
  if crew.spell_at(@now) is not none { rank.settling_crews += 1 }
  rank.vehicles += 1
  rank.drive += @town.travel_time(@start_of(leg), leg.post)
  rank.workload += crew.workload
}

fn Mover.start_of(self, leg: Leg) -> DistrictId {
  proved require @is_allowed_leg(leg)

  @crews[leg.vehicle].status.position() else panic("an allowed leg's vehicle is available")
}
