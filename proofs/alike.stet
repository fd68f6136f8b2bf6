// Why a mover whose move has been taken back answers like one that never made it.

part of standby

// Whether two movers differ only in what they keep for taking a move back.
spec fn Mover.is_like(self, other: Mover) -> Bool {
  identical(self, Mover { ..other, latest_move: @latest_move })
}

proof fn judged_alike(a: Mover, b: Mover, move: Move) {
  require a.is_like(b)
  claim a.gain_of(move) == b.gain_of(move)
  claim a.is_worthwhile(move) == b.is_worthwhile(move)
  claim a.is_acceptable(move) == b.is_acceptable(move)
  claim a.first_limit_spec(move, move.gain) == b.first_limit_spec(move, move.gain)
  claim a.spared_crews_in(move) == b.spared_crews_in(move)
    and a.settling_crews_in(move) == b.settling_crews_in(move)
  claim a.tie_breaks(move) == b.tie_breaks(move)

  prove every d: Int { a.will_be_covered(d) == b.will_be_covered(d) }
  prove every d: Int { a.is_gap_spec(d) == b.is_gap_spec(d) }
  prove every d: Int {
    a.will_be_covered_after(move, d) == b.will_be_covered_after(move, d)
  }

  prove every d: Int { a.diverts_from(move, d) == b.diverts_from(move, d) }
  prove every d: Int { a.gain_in(move, d) == b.gain_in(move, d) }
  prove a.is_allowed(move) == b.is_allowed(move)
}

// Each one's best move goes before the other's, and no two moves tie.
proof fn answered_alike(a: Mover, b: Mover) {
  require a.is_like(b)
  claim a.propose() == b.propose()
  claim a.held_back() == b.held_back()

  if a.propose() is some(move) { judged_alike(a, b, move) }
  if b.propose() is some(move) { judged_alike(a, b, move) }
  if a.held_back() is some(held) { judged_alike(a, b, held.move) }
  if b.held_back() is some(held) { judged_alike(a, b, held.move) }
}

// Whether a crew's moves and spell differ from those in `other` only by the latest move, so long as
// that can still be taken back.
spec fn Mover.is_one_move_ahead_of(self, other: Mover, vehicle: Int) -> Bool {
  if @crews.size != other.crews.size { return false }
  crew = @crews.get(vehicle) else return true
  unmoved = other.crews[vehicle]
  (@is_in_latest_move(vehicle)
      or (crew.taken_from == unmoved.taken_from and crew.spell == unmoved.spell))
    and every sent in @latest_move {
      if sent.leg.vehicle == vehicle and sent.chance is :open(before) {
        crew.taken_from.last() is some(from)
          and crew.taken_from == unmoved.taken_from + [from]
          and before.spell == unmoved.spell
      }
    }
}
