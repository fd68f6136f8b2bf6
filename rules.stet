// The terms that the claims use. None of this runs, and none of it calls the code that it judges.

part of standby

spec fn is_available(status: Status) -> Bool {
  status is :idle(_) | :driving(_) or (status is :on_break(meal) and not meal.is_protected)
}

spec fn Mover.can_drive(self, from: Int, to: Int, limit: Int) -> Bool {
  @town.travel.get(from * @town.demand.size + to) is some(time)
    and time != no_route
    and time <= limit
}

// Whether the vehicle is available, and could drive there within the limit from where it is now.
spec fn Mover.can_get_to(self, status: Status, to: Int, limit: Int) -> Bool {
  is_available(status) and match status {
    :idle(district) => @can_drive(district, to, limit)
    :driving(drive) => @can_drive(drive.district, to, limit)
    :on_break(meal) => @can_drive(meal.district, to, limit)
    :on_call(_) | :off_duty => false
  }
}

spec fn Mover.is_covered_now(self, district: Int) -> Bool {
  any crew in @crews { @can_get_to(crew.status, district, @settings.response_time) }
}

spec fn Mover.all_districts(self) -> List<Int> { range_list(0, @town.demand.size) }

// Whether the dispatcher's refusal still holds.
spec fn Mover.is_heeding(self, refusal: Refusal) -> Bool {
  @refused_until.has(refusal) and @refused_until[refusal] >= @now
}

// Whether this is an available vehicle's short drive to a post, which nobody has refused.
spec fn Mover.is_fair_leg(self, leg: Leg) -> Bool {
  0 <= leg.vehicle < @crews.size
    and is_available(@crews[leg.vehicle].status)
    and @town.posts.has(leg.post)
    and not is_based_at(@crews[leg.vehicle].status, leg.post)
    and @can_get_to(@crews[leg.vehicle].status, leg.post, @settings.max_drive)
    and not @is_heeding(:leg(leg))
    and not @is_heeding(:vehicle(leg.vehicle))
    and not @is_heeding(:post(leg.post))
}

// Whether the vehicle is available, and is staying in this district or driving to it.
spec fn is_based_at(status: Status, district: Int) -> Bool {
  match status {
    :idle(here) => here == district
    :driving(drive) => drive.destination == district
    :on_break(meal) => not meal.is_protected and meal.district == district
    :on_call(_) | :off_duty => false
  }
}

spec fn Mover.is_fair(self, move: Move) -> Bool {
  @is_fair_leg(move.lead)
    and if move.backfill is some(backfill) {
      @is_fair_leg(backfill) and is_based_at(@crews[move.lead.vehicle].status, backfill.post)
    }
}

spec fn Move.shifts(self, vehicle: Int) -> Bool {
  @lead.vehicle == vehicle or (@backfill is some(backfill) and backfill.vehicle == vehicle)
}
