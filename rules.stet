// The terms that the claims use. None of this runs, and none of it calls the code that it judges.
//
// Where the code works out the same thing, `NAME_spec` judges the function `NAME`. The two are kept
// apart however alike they look, so that one slip can't change both.

part of standby

spec fn is_available(status: Status) -> Bool {
  status is :idle(_) | :driving(_) or (status is :on_break(meal) and not meal.is_protected)
}

// These are the crews that SPEC.md says are never moved. It doesn't use `is_available`, so that the
// claims about them would catch a slip there.
spec fn is_on_call_or_protected_break(status: Status) -> Bool {
  status is :on_call(_) or (status is :on_break(meal) and meal.is_protected)
}

// Whether a map with this many districts has each one that the status names. This judges
// `Status.unknown_district`.
spec fn fits_map(status: Status, size: Int) -> Bool {
  match status {
    :idle(district) => 0 <= district < size
    :driving(drive) => 0 <= drive.district < size and 0 <= drive.destination < size
    :on_break(meal) => 0 <= meal.district < size
    :on_call(some(release)) => 0 <= release.district < size
    :on_call(none) | :off_duty => true
  }
}

// Whether the vehicle and the post that a refusal names exist.
spec fn Mover.knows_of(self, refusal: Refusal) -> Bool {
  match refusal {
    :leg(leg) => 0 <= leg.vehicle < @crews.size and @town.posts.has(leg.post)
    :vehicle(vehicle) => 0 <= vehicle < @crews.size
    :post(post) => @town.posts.has(post)
  }
}

// This judges `Town.is_within`.
spec fn Mover.can_drive(self, from: Int, to: Int, limit: Int) -> Bool {
  @town.travel.get(from * @town.demand.size + to) is some(time)
    and time != no_route
    and time <= limit
}

// Whether the vehicle is available, and could drive there within the limit from where it is now.
spec fn Mover.can_get_to(self, status: Status, to: Int, limit: Int) -> Bool {
  is_available(status) and match status {
    :idle(district) => @can_drive(district, to, limit)
    :driving(drive) => @can_drive(drive.district, to, limit)
    :on_break(meal) => @can_drive(meal.district, to, limit)
    :on_call(_) | :off_duty => false
  }
}

spec fn Mover.is_covered_now_spec(self, district: Int) -> Bool {
  any crew in @crews { @can_get_to(crew.status, district, @settings.response_time) }
}

spec fn Mover.districts_spec(self) -> List<Int> { range_list(0, @town.demand.size) }

spec fn Mover.is_in_force_spec(self, refusal: Refusal) -> Bool {
  @refused_until.has(refusal) and @refused_until[refusal] >= @now
}

// Whether this is an available vehicle's short drive to a post, which nobody has refused.
spec fn Mover.is_allowed_leg_spec(self, leg: Leg) -> Bool {
  0 <= leg.vehicle < @crews.size
    and is_available(@crews[leg.vehicle].status)
    and @town.posts.has(leg.post)
    and not @is_based_at(@crews[leg.vehicle].status, leg.post)
    and @can_get_to(@crews[leg.vehicle].status, leg.post, @settings.max_drive)
    and not @is_in_force_spec(:leg(leg))
    and not @is_in_force_spec(:vehicle(leg.vehicle))
    and not @is_in_force_spec(:post(leg.post))
}

// Where a drive will leave its vehicle. No length of time gets it past a closed road.
spec fn Mover.end_of(self, drive: Drive) -> Int {
  is_open = @can_drive(drive.district, drive.destination, u32.max_value())
  if is_open { drive.destination } else { drive.district }
}

// Whether the vehicle has a route to its destination, and that takes more than `max_drive`.
spec fn Mover.is_far_off_spec(self, status: Status) -> Bool {
  status is :driving(drive)
    and @can_drive(drive.district, drive.destination, u32.max_value())
    and not @can_drive(drive.district, drive.destination, @settings.max_drive)
}

// Whether the vehicle is available, and will end up in this district. This judges `Status.base`.
spec fn Mover.is_based_at(self, status: Status, district: Int) -> Bool {
  match status {
    :idle(here) => here == district
    :driving(drive) => @end_of(drive) == district
    :on_break(meal) => not meal.is_protected and meal.district == district
    :on_call(_) | :off_duty => false
  }
}

// Whether the vehicle is available, and is in this district now. This judges `Status.position`.
spec fn is_in(status: Status, district: Int) -> Bool {
  match status {
    :idle(here) => here == district
    :driving(drive) => drive.district == district
    :on_break(meal) => not meal.is_protected and meal.district == district
    :on_call(_) | :off_duty => false
  }
}

// Whether the leg's vehicle is driving to its post, and is still in the district that it was in.
spec fn Mover.has_set_off(self, before: Mover, leg: Leg) -> Bool {
  before.crews.get(leg.vehicle) is some(crew)
    and @crews.get(leg.vehicle)?.status is some(:driving(drive))
    and drive.destination == leg.post
    and is_in(crew.status, drive.district)
}

// Whether both legs are allowed, and the backfill takes the post that the lead gives up.
spec fn Mover.is_allowed(self, move: Move) -> Bool {
  @is_allowed_leg_spec(move.lead)
    and if move.backfill is some(backfill) {
      @is_allowed_leg_spec(backfill)
        and @is_based_at(@crews[move.lead.vehicle].status, backfill.post)
        and not @is_far_off_spec(@crews[move.lead.vehicle].status)
    }
}

spec fn Move.shifts(self, vehicle: Int) -> Bool {
  @lead.vehicle == vehicle or (@backfill is some(backfill) and backfill.vehicle == vehicle)
}

// Whether the vehicle is available, and reaches the district in time from where it will end up.
spec fn Mover.reaches_in_the_end(self, status: Status, district: Int) -> Bool {
  match status {
    :idle(here) => @can_drive(here, district, @settings.response_time)
    :driving(drive) => @can_drive(@end_of(drive), district, @settings.response_time)
    :on_break(meal) =>
      not meal.is_protected and @can_drive(meal.district, district, @settings.response_time)
    :on_call(_) | :off_duty => false
  }
}

// Whether a gain may rely on this vehicle to cover the district.
spec fn Mover.will_cover(self, status: Status, district: Int) -> Bool {
  @reaches_in_the_end(status, district) and not @is_far_off_spec(status)
}

spec fn Mover.will_be_covered(self, district: Int) -> Bool {
  any crew in @crews { @will_cover(crew.status, district) }
}

spec fn Mover.will_be_covered_after(self, move: Move, district: Int) -> Bool {
  @can_drive(move.lead.post, district, @settings.response_time)
    or (move.backfill is some(leg) and @can_drive(leg.post, district, @settings.response_time))
    or any vehicle, crew in @crews {
      not move.shifts(vehicle) and @will_cover(crew.status, district)
    }
}

// Whether the move diverts a far-off vehicle that would have reached the district.
spec fn Mover.diverts_from(self, move: Move, district: Int) -> Bool {
  any vehicle, crew in @crews {
    move.shifts(vehicle)
      and @is_far_off_spec(crew.status)
      and @reaches_in_the_end(crew.status, district)
  }
}

// Whether a busy crew is about to be free, and within reach of the district.
spec fn Mover.covers_once_free(self, status: Status, district: Int) -> Bool {
  match status {
    :on_call(some(release)) => 0 <= release.at - @now <= @settings.lookahead
      and @can_drive(release.district, district, @settings.response_time)
    :on_break(meal) => meal.is_protected
      and 0 <= meal.ends_at - @now <= @settings.lookahead
      and @can_drive(meal.district, district, @settings.response_time)
    else => false
  }
}

spec fn Mover.is_gap_spec(self, district: Int) -> Bool {
  not any crew in @crews {
    @will_cover(crew.status, district) or @covers_once_free(crew.status, district)
  }
}

spec fn Mover.demand_if(self, district: Int, condition: Bool) -> Int {
  if condition and 0 <= district < @town.demand.size { @town.demand[district] } else { 0 }
}

// The demand that's covered once every vehicle has driven as far as it can, leaving out those that
// are far off.
spec fn Mover.covered_demand(self) -> Int {
  @districts_spec().sum(district => @demand_if(district, @will_be_covered(district)))
}

spec fn Mover.covered_demand_after(self, move: Move) -> Int {
  @districts_spec().sum(district => @demand_if(district, @will_be_covered_after(move, district)))
}

spec fn Mover.gain_in(self, move: Move, district: Int) -> Int {
  if @will_be_covered_after(move, district) {
    @demand_if(district, @is_gap_spec(district))
  } else {
    -@demand_if(district, @will_be_covered(district) or @diverts_from(move, district))
  }
}

spec fn Mover.gain_of(self, move: Move) -> Int {
  @districts_spec().sum(district => @gain_in(move, district))
}

spec fn Mover.is_worthwhile(self, move: Move) -> Bool {
  @is_allowed(move) and @gain_of(move) > @settings.threshold
}

// What a crew's workload should be after this many more seconds in the same status.
spec fn workload_after_spec(crew: Crew, elapsed: Int) -> Int {
  if crew.status is :on_call(_) | :driving(_) { return crew.workload + elapsed }
  if crew.status is :on_break(_) { max(crew.workload - elapsed, 0) } else { crew.workload }
}

// Whether the crew is tired or at a meal.
spec fn Mover.is_spared_spec(self, vehicle: Int) -> Bool {
  @crews.get(vehicle) is some(crew)
    and (crew.workload > @settings.tired_after or crew.status is :on_break(_))
}

spec fn Mover.spared_crews_in(self, move: Move) -> Int {
  (if @is_spared_spec(move.lead.vehicle) { 1 } else { 0 })
    + if move.backfill is some(leg) and @is_spared_spec(leg.vehicle) { 1 } else { 0 }
}

spec fn Mover.is_settling(self, vehicle: Int) -> Bool {
  @crews.get(vehicle) is some(crew) and crew.spell is some(spell) and spell.last_second >= @now
}

spec fn Mover.settling_crews_in(self, move: Move) -> Int {
  (if @is_settling(move.lead.vehicle) { 1 } else { 0 })
    + if move.backfill is some(leg) and @is_settling(leg.vehicle) { 1 } else { 0 }
}

spec fn Mover.is_out_of_moves_spec(self, vehicle: Int) -> Bool {
  @crews.get(vehicle) is some(crew) and 0 < @settings.max_moves <= crew.taken_from.size
}

// Whether the leg's crew is settling, and one of the moves in this spell took it from that post.
spec fn Mover.is_sent_back_spec(self, leg: Leg) -> Bool {
  @is_settling(leg.vehicle)
    and @crews.get(leg.vehicle) is some(crew)
    and crew.spell is some(spell)
    and any at, post in crew.taken_from { at >= spell.first_move and post == leg.post }
}

// Whether the crew is settling, tired or at a meal, and this gain isn't urgent.
spec fn Mover.is_not_urgent_spec(self, vehicle: Int, gain: Int) -> Bool {
  (@is_settling(vehicle) or @is_spared_spec(vehicle)) and not gain > @settings.urgent_threshold
}

spec fn Mover.is_leg_within_limits(self, leg: Leg, gain: Int) -> Bool {
  not (@is_out_of_moves_spec(leg.vehicle)
    or @is_sent_back_spec(leg)
    or @is_not_urgent_spec(leg.vehicle, gain))
}

spec fn Mover.is_within_limits(self, move: Move, gain: Int) -> Bool {
  @is_leg_within_limits(move.lead, gain)
    and if move.backfill is some(leg) { @is_leg_within_limits(leg, gain) }
}

spec fn Mover.is_acceptable(self, move: Move) -> Bool {
  @is_worthwhile(move) and @is_within_limits(move, @gain_of(move))
}

// Which limit is reported, for a move with this gain.
spec fn Mover.first_limit_spec(self, move: Move, gain: Int) -> Obstacle? {
  lead = move.lead
  last = move.backfill else lead
  if @is_out_of_moves_spec(lead.vehicle) { return :out_of_moves(lead.vehicle) }
  if @is_out_of_moves_spec(last.vehicle) { return :out_of_moves(last.vehicle) }
  if @is_sent_back_spec(lead) { return :sent_back(lead.vehicle) }
  if @is_sent_back_spec(last) { return :sent_back(last.vehicle) }
  if @is_not_urgent_spec(lead.vehicle, gain) { return :not_urgent(lead.vehicle) }
  if @is_not_urgent_spec(last.vehicle, gain) { return :not_urgent(last.vehicle) }
  none
}

// Whether a move would take a vehicle with this status from this district.
spec fn is_taken_from(status: Status, district: Int) -> Bool {
  if status is :driving(drive) { drive.destination == district } else { is_in(status, district) }
}

// Whether the crew has one more move on its record, and is settling afresh. That carries on the
// spell that it was in, if any, and otherwise begins one with this move.
spec fn Mover.has_noted_move(self, before: Mover, vehicle: Int) -> Bool {
  was = before.crews.get(vehicle) else return false
  crew = @crews.get(vehicle) else return false
  from = crew.taken_from.last() else return false
  crew.taken_from == was.taken_from + [from]
    and is_taken_from(was.status, from)
    and (crew.spell is none) == (before.settings.settle_time == 0)
    and if crew.spell is some(spell) {
      spell.last_second == before.now + before.settings.settle_time
        and if before.is_settling(vehicle) {
          was.spell?.first_move == spell.first_move
        } else {
          spell.first_move == was.taken_from.size
        }
    }
}

// All that accepting a move does, whether or not the dispatcher insisted on it.
spec fn Mover.has_carried_out(self, before: Mover, move: Move) -> Bool {
  identical(self, Mover { ..before, crews: @crews, latest_move: @latest_move })
    and @crews.size == before.crews.size
    and (every vehicle, crew in before.crews {
      (move.shifts(vehicle) or @crews[vehicle] == crew)
        and @crews[vehicle].workload == crew.workload
    })
    // Each vehicle is now driving to its post, and is still where it was. The move counts for its
    // crew, and leaves them settling.
    and @has_set_off(before, move.lead)
    and @has_noted_move(before, move.lead.vehicle)
    and (if move.backfill is some(leg) {
      @has_set_off(before, leg) and @has_noted_move(before, leg.vehicle)
    })
    // The move is now the latest, and each crew's earlier status and spell are kept for taking it
    // back.
    and @is_latest(move)
    and (every sent in @latest_move {
      before.crews.get(sent.leg.vehicle) is some(was)
        and sent.chance == :open(BeforeMove { status: was.status, spell: was.spell })
    })
    // No district comes off the uncovered list, or goes on it, before anyone has driven anywhere.
    and (every district: Int {
      @is_covered_now_spec(district) == before.is_covered_now_spec(district)
    })
    // This can only rise so far, so a run of accepted moves always comes to an end.
    and @covered_demand() > before.covered_demand() + @settings.threshold
}

// Whether this is one of the move's vehicles, driving to the post that the move gave it.
spec fn Move.is_followed_by(self, vehicle: Int, status: Status) -> Bool {
  status is :driving(drive)
    and (@lead == Leg { vehicle, post: drive.destination }
      or @backfill == Leg { vehicle, post: drive.destination })
}

spec fn is_driving_to(status: Status, district: Int) -> Bool {
  status is :driving(drive) and drive.destination == district
}

// Whether the status takes up the earlier one again. That's waiting in the same district or driving
// back there from another, or being on the same meal break, or driving to the same destination.
// This judges `Status.resumed_from`.
spec fn resumes(status: Status, earlier: Status) -> Bool {
  match earlier {
    :idle(home) => if is_in(status, home) {
      status is :idle(_)
    } else {
      is_driving_to(status, home)
    }
    :driving(drive) => is_driving_to(status, drive.destination)
    :on_break(meal) =>
      status is :on_break(same) and same.ends_at == meal.ends_at and not same.is_protected
    :on_call(_) | :off_duty => false
  }
}

spec fn Mover.is_latest(self, move: Move) -> Bool {
  @latest_move.get(0)?.leg == move.lead and @latest_move.get(1)?.leg == move.backfill
}

spec fn Mover.is_in_latest_move(self, vehicle: Int) -> Bool {
  any sent in @latest_move { sent.leg.vehicle == vehicle }
}

// Whether it names at most two of the fleet's vehicles, each once. While a crew's chance is open,
// it has to be driving to its post, with the move on its record and something to go back to.
spec fn is_valid_latest_move(latest_move: [SentCrew], crews: [Crew], town: Town) -> Bool {
  latest_move.size <= 2
    and (if latest_move.size == 2 { latest_move[0].leg.vehicle != latest_move[1].leg.vehicle })
    and every sent in latest_move {
      crews.get(sent.leg.vehicle) is some(crew)
        and if sent.chance is :open(before) {
          is_driving_to(crew.status, sent.leg.post)
            and crew.taken_from.size > 0
            and is_available(before.status)
            and fits_map(before.status, town.demand.size)
            and if before.spell is some(spell) { spell.first_move < crew.taken_from.size }
        }
    }
}

spec fn SentCrew.chance_after_spec(self, status: Status) -> Chance {
  if status is :off_duty or @chance is :new_shift { return :new_shift }
  if is_driving_to(status, @leg.post) { @chance } else { :too_late }
}

// Whether the crew has its earlier activity and spell again, and its last move is off its record.
// Its district and its workload have to be as they were just before the move was taken back.
spec fn SentCrew.has_gone_back(self, crews: [Crew], crews_before: [Crew]) -> Bool {
  was = crews_before.get(@leg.vehicle) else return false
  crew = crews.get(@leg.vehicle) else return false
  :open(earlier) = @chance else return false
  from = was.taken_from.last() else return false
  resumes(crew.status, earlier.status)
    and crew.spell == earlier.spell
    and crew.taken_from + [from] == was.taken_from
    and crew.workload == was.workload
    and was.status is :driving(drive)
    and is_in(crew.status, drive.district)
}

spec fn Mover.has_available(self, vehicle: Int) -> Bool {
  @crews.get(vehicle) is some(crew) and is_available(crew.status)
}

// Which reason is reported, if no move can be taken back.
spec fn Mover.why_not_take_back_spec(self) -> CannotTakeBack? {
  lead = @latest_move.get(0) else return :nothing_to_take_back
  last = @latest_move.get(1) else lead
  if not @has_available(lead.leg.vehicle) { return :unavailable(lead.leg.vehicle) }
  if lead.chance is :new_shift { return :new_shift(lead.leg.vehicle) }
  if not @has_available(last.leg.vehicle) { return :unavailable(last.leg.vehicle) }
  if last.chance is :new_shift { return :new_shift(last.leg.vehicle) }
  if lead.chance is :too_late { return :too_late(lead.leg.vehicle) }
  if last.chance is :too_late { return :too_late(last.leg.vehicle) }
  none
}

// Whether `best` disturbs fewer crews that are tired or at a meal than `other` does, or else fewer
// that are settling, or else has at least this gain.
spec fn Mover.is_as_good(self, best: Move?, other: Move, gain: Int) -> Bool {
  best is some(move)
    and (@spared_crews_in(move), @settling_crews_in(move), gain)
      <= (@spared_crews_in(other), @settling_crews_in(other), move.gain)
}

// How long the leg's vehicle would take to get to its post, from where it is now.
spec fn Mover.drive_of(self, leg: Leg) -> Int {
  crew = @crews.get(leg.vehicle) else return 0
  from = match crew.status {
    :idle(here) => here
    :driving(drive) => drive.district
    :on_break(meal) => meal.district
    :on_call(_) | :off_duty => return 0
  }

  @town.travel.get(from * @town.demand.size + leg.post) else 0
}

spec fn Mover.workload_of(self, leg: Leg) -> Int { @crews.get(leg.vehicle)?.workload else 0 }

// What settles a tie between two moves, in order of importance. Less is better.
spec fn Mover.tie_breaks(self, move: Move) -> (Int, Int, Int, Int, Int, Int) {
  lead = move.lead
  if move.backfill is some(leg) {
    drive = @drive_of(lead) + @drive_of(leg)
    (2, drive, @workload_of(lead) + @workload_of(leg), lead.vehicle, lead.post, leg.vehicle)
  } else {
    (1, @drive_of(lead), @workload_of(lead), lead.vehicle, lead.post, lead.vehicle)
  }
}

// Whether `best` is as good as `other`, and wins any tie with it.
spec fn Mover.goes_before(self, best: Move?, other: Move, gain: Int) -> Bool {
  @is_as_good(best, other, gain)
    and if best is some(move)
        and @spared_crews_in(move) == @spared_crews_in(other)
        and @settling_crews_in(move) == @settling_crews_in(other)
        and move.gain == gain {
          @tie_breaks(move) <= @tie_breaks(other)
        }
}
