// Rules about what follows from a call, or from several in a row. Each law makes the real calls,
// and is proved for every mover and argument. They're only here to be proved, so nothing calls
// them.

part of standby

// No proposal leaves the town worse off. Covered demand does rise by more than the threshold,
// without any vehicle that's far off.
pub proof fn proposals_raise_coverage(mover: Mover) {
  claim if mover.propose() is some(move) {
    mover.covered_demand_after(move) > mover.covered_demand() + mover.settings.threshold
  }
}

// The demand that the vehicle would have brought into cover, and that's left out after the move.
spec fn Mover.let_down_by(self, move: Move, status: Status) -> Int {
  @districts_spec().sum(district => {
    was_waiting = @reaches_in_the_end(status, district) and not @will_be_covered(district)
    @demand_if(district, was_waiting and not @will_be_covered_after(move, district))
  })
}

// No vehicle is diverted for free. The rise also makes up for the districts that were waiting for
// it.
pub proof fn diversions_are_paid_for(mover: Mover, vehicle: VehicleId) {
  claim if mover.propose() is some(move) and move.shifts(vehicle) {
    mover.covered_demand_after(move) - mover.let_down_by(move, mover.crews[vehicle].status)
      > mover.covered_demand() + mover.settings.threshold
  }
}

// Until a refusal's time is up, nothing that's proposed goes against it, whatever the settings
// become.
pub fn refusals_hold(mover: Mover, refusal: Refusal, settings: Settings, later: Seconds) -> Move? {
  claim if succeeds and later <= mover.now + mover.settings.refusal_time and result is some(move) {
    not goes_against(move.lead, refusal)
      and not (move.backfill is some(leg) and goes_against(leg, refusal))
  }

  var told = copy mover
  told.refuse(refusal)
  told.set_settings(settings)
  told.advance_to(later)
  told.propose()
}

// A refusal is no obstacle to a leg that it doesn't name, or to any leg once its time is up.
pub fn refusals_lapse(mover: Mover, refusal: Refusal, later: Seconds, leg: Leg) -> Bool {
  claim if succeeds
      and (later > mover.now + mover.settings.refusal_time or not goes_against(leg, refusal)) {
    result
  }

  var told = copy mover, untold = copy mover
  told.refuse(refusal)
  told.advance_to(later)
  untold.advance_to(later)
  told.is_allowed_leg(leg) == untold.is_allowed_leg(leg)
}

spec fn goes_against(leg: Leg, refusal: Refusal) -> Bool {
  match refusal {
    :leg(refused) => leg == refused
    :vehicle(vehicle) => leg.vehicle == vehicle
    :post(post) => leg.post == post
  }
}

// A crew that's just back from a call of more than `tired_after` isn't moved while a move by rested
// crews is worth making within the limits. The mover that's returned is the one to ask for a
// proposal.
pub fn long_calls_earn_a_rest(
  mover: Mover,
  vehicle: VehicleId,
  release: Release?,
  free_at: Seconds,
  district: DistrictId,
) -> Mover {
  claim if succeeds
      and free_at - mover.now > mover.settings.tired_after
      and result.propose() is some(move)
      and move.shifts(vehicle) {
    every other: Move {
      if result.is_acceptable(other) { result.spared_crews_in(other) > 0 }
    }
  }

  var after = copy mover
  after.report(vehicle, :on_call(release))
  after.advance_to(free_at)
  after.report(vehicle, :idle(district))
  after
}

// No gap is left open, and no district is left behind, on the strength of a far-off vehicle. Any
// move of the others is judged just as if that one were off duty.
pub fn far_off_is_as_good_as_absent(mover: Mover, vehicle: VehicleId, move: Move) -> Bool {
  claim if mover.status(vehicle) is some(status)
      and mover.is_far_off_spec(status)
      and not move.shifts(vehicle) {
    succeeds and result
  }

  var without = copy mover
  without.report(vehicle, :off_duty)
  proof absence_is_not_felt(mover, without, vehicle, move)
  would_accept(mover, move) == would_accept(without, move)
    and would_insist(mover, move) == would_insist(without, move)
}

fn would_accept(take mover: Mover, move: Move) -> Bool {
  mover.accept(move) catch _ { return false }
  true
}

fn would_insist(take mover: Mover, move: Move) -> Bool {
  mover.insist(move) catch _ { return false }
  true
}

// The limits never leave a gap open in silence.
pub fn gaps_are_shown(mover: Mover, move: Move) -> Bool {
  claim result

  not would_insist(mover, move) or mover.propose() is not none or mover.held_back() is not none
}

// A held-back move can be insisted on, and accepting it fails with the obstacle that's shown.
pub fn held_back_is_truthful(mover: Mover) -> Bool {
  claim result

  held = mover.held_back() else return true
  var asked = copy mover
  asked.accept(held.move) catch obstacle {
    return obstacle == held.obstacle and would_insist(mover, held.move)
  }

  false
}

// Unless the dispatcher insists, no crew is moved beyond its allowance. A crew that's settling,
// tired or at a meal is moved only if the town ends up better covered by more than
// `urgent_threshold`.
pub fn crews_are_spared(mover: Mover, move: Move, vehicle: VehicleId) -> Mover {
  claim if succeeds and move.shifts(vehicle) and mover.settings.max_moves > 0 {
    result.move_count(vehicle) is some(count) and 1 <= count <= mover.settings.max_moves
  }

  claim if succeeds
      and move.shifts(vehicle)
      and (mover.settling_until(vehicle) is not none
        or mover.status(vehicle) is some(:on_break(_))
        or (mover.workload(vehicle) is some(workload) and workload > mover.settings.tired_after)) {
    result.covered_demand() > mover.covered_demand() + mover.settings.urgent_threshold
  }

  var after = copy mover
  after.accept(move)
  after
}

// A crew isn't sent round in a circle. Once it has been moved off a post, and moved again while
// it's settling, a move back there isn't accepted until it has settled, whatever the demand
// becomes.
pub fn crews_are_not_sent_back(
  mover: Mover,
  home: Leg,
  moves: (Move, Move, Move),
  times: (Seconds, Seconds),
  demands: (List<Demand>, List<Demand>),
) -> Bool {
  claim if succeeds
      and mover.status(home.vehicle) == :idle(home.post)
      and moves.0.shifts(home.vehicle)
      and moves.1.shifts(home.vehicle)
      and (moves.2.lead == home or moves.2.backfill == home)
      and mover.settings.settle_time > 0
      and times.0 <= mover.now + mover.settings.settle_time
      and times.1 <= times.0 + mover.settings.settle_time {
    not result
  }

  var after = copy mover
  after.insist(moves.0)
  after.advance_to(times.0)
  after.set_demand(demands.0)
  after.insist(moves.1)
  after.advance_to(times.1)
  after.set_demand(demands.1)
  would_accept(after, moves.2)
}

// With all three settings at 0 throughout, no crew has begun settling, and the limits stop no move.
pub fn limits_can_be_turned_off(mover: Mover, move: Move) -> Bool {
  claim if mover.settings.urgent_threshold == 0
      and mover.settings.max_moves == 0
      and every crew in mover.crews { crew.spell is none } {
    result
  }

  would_accept(mover, move) == would_insist(mover, move)
}

// A workload doesn't depend on how often the simulator sets the clock.
pub fn ticks_add_up(mover: Mover, sooner: Seconds, later: Seconds, vehicle: VehicleId) -> Bool {
  claim if mover.now <= sooner <= later { succeeds and result }

  var in_two = copy mover, in_one = copy mover
  in_two.advance_to(sooner)
  in_two.advance_to(later)
  in_one.advance_to(later)
  in_two.workload(vehicle) == in_one.workload(vehicle)
}

// A move can always be taken back straight away, and then leaves no trace.
pub fn taking_back_leaves_no_trace(mover: Mover, move: Move, is_insisting: Bool) -> Mover {
  claim succeeds == if is_insisting { mover.is_worthwhile(move) } else { mover.is_acceptable(move) }
  claim if succeeds { result.propose() == mover.propose() }
  claim if succeeds { result.held_back() == mover.held_back() }
  claim if succeeds { result.uncovered() == mover.uncovered() }
  claim if succeeds {
    every vehicle: VehicleId {
      result.status(vehicle) == mover.status(vehicle)
        and result.workload(vehicle) == mover.workload(vehicle)
        and result.move_count(vehicle) == mover.move_count(vehicle)
        and result.settling_until(vehicle) == mover.settling_until(vehicle)
    }
  }

  var after = copy mover
  if is_insisting { after.insist(move) } else { after.accept(move) }
  after.take_back()
  proof answered_alike(after, mover)
  after
}

// What the simulator says of one vehicle, and when.
pub data Report { at: Seconds, vehicle: VehicleId, status: Status }

// Whatever is reported before a move is taken back, a crew's count, its settling and the posts that
// it can't be sent back to are as if the move had never been made.
pub fn taking_back_late_is_as_if_never_made(
  mover: Mover,
  move: Move,
  reports: [Report],
  later: Seconds,
  leg: Leg,
) -> Bool {
  claim if succeeds { result }

  var made = copy mover, never_made = copy mover
  made.insist(move)
  for report in reports {
    invariant made.is_one_move_ahead_of(never_made, leg.vehicle)

    made.advance_to(report.at)
    made.report(report.vehicle, report.status)
    never_made.advance_to(report.at)
    never_made.report(report.vehicle, report.status)
  }

  made.advance_to(later)
  never_made.advance_to(later)
  made.take_back()

  never_made.check_vehicle(leg.vehicle)
  made.move_count(leg.vehicle) == never_made.move_count(leg.vehicle)
    and made.settling_until(leg.vehicle) == never_made.settling_until(leg.vehicle)
    and made.is_sent_back(leg) == never_made.is_sent_back(leg)
}

// Taking back never undoes an arrival, a call, a break or another drive, however many reports have
// come since. Nothing else ends the chance to take a move back.
pub fn taking_back_undoes_no_report(mover: Mover, move: Move, reports: [Report]) -> Bool {
  claim if succeeds {
    result == every report in reports {
      if move.shifts(report.vehicle) { move.is_followed_by(report.vehicle, report.status) }
    }
  }

  var after = copy mover
  after.insist(move)
  for at, report in reports {
    invariant after.is_latest(move)
    invariant every sent in after.latest_move {
      (sent.chance is :open(_)) == every earlier in reports[..at] {
        if earlier.vehicle == sent.leg.vehicle { is_driving_to(earlier.status, sent.leg.post) }
      }
    }

    after.advance_to(report.at)
    after.report(report.vehicle, report.status)
  }

  after.take_back() catch _ { return false }
  true
}

// Taking back never leaves a crew idle anywhere but where it was waiting before the move, and one
// that was waiting is there or on its way there. This returns one crew's status afterwards.
pub fn taking_back_strands_no_crew(
  mover: Mover,
  move: Move,
  reports: [Report],
  vehicle: VehicleId,
) -> Status? {
  claim if succeeds and move.shifts(vehicle) and result is some(:idle(_)) {
    result == mover.status(vehicle)
  }

  claim if succeeds and move.shifts(vehicle) and mover.status(vehicle) is some(:idle(home)) {
    result is some(status) and (status == :idle(home) or is_driving_to(status, home))
  }

  var after = copy mover
  after.insist(move)
  for report in reports {
    invariant after.is_latest(move)
    invariant every sent in after.latest_move {
      if sent.chance is :open(before) { before.status == mover.status(sent.leg.vehicle) }
    }

    after.advance_to(report.at)
    after.report(report.vehicle, report.status)
  }

  after.take_back()
  after.status(vehicle)
}
