// Which districts are within reach.

part of standby

// Lists, in order, the districts that no available vehicle can reach in time from where it is now.
export fn Mover.uncovered(self) -> List<DistrictId> {
  claim result == @districts_spec().filter(district => not @is_covered_now_spec(district))

  @districts().filter(district => not @is_covered_now(district))
}

fn Mover.is_covered_now(self, district: DistrictId) -> Bool {
  proved require @town.has(district)
  claim result == @is_covered_now_spec(district)

  @crews.any(crew => @reaches(crew.status.position(), district))
}

fn Mover.districts(self) -> List<DistrictId> {
  claim result == @districts_spec()

  List.filled_by(@town.size(), district => district)
}

fn Mover.reaches(self, from: DistrictId?, district: DistrictId) -> Bool {
  proved require @town.has(district), if from is some(start) { @town.has(start) }
  claim result == (from is some(start) and @can_drive(start, district, @settings.response_time))

  from is some(start) and @town.is_within(start, district, @settings.response_time)
}

// Whether a vehicle has a route to its destination, but more than `max_drive` still to go.
fn Mover.is_far_off(self, status: Status) -> Bool {
  proved require status.unknown_district(@town) is none
  claim result == @is_far_off_spec(status)

  status is :driving(drive)
    and @town.has_route(drive.district, drive.destination)
    and @town.travel_time(drive.district, drive.destination) > @settings.max_drive
}

// Returns a vehicle's base, unless it's too far off to be relied on there.
fn Mover.reliable_base(self, status: Status) -> DistrictId? {
  proved require status.unknown_district(@town) is none

  if @is_far_off(status) { none } else { status.base(@town) }
}

// Lists the districts that will still be out of reach once every vehicle that isn't far off is at
// its base, and the crews that are about to be free are back.
fn Mover.gaps(self) -> List<DistrictId> {
  claim result == @gaps_spec() and @is_on_map(result)

  @districts().filter(district => @is_gap(district))
}

fn Mover.is_gap(self, district: DistrictId) -> Bool {
  proved require @town.has(district)
  claim result == @is_gap_spec(district)

  not @crews.any(
    crew => @reaches(@reliable_base(crew.status) else @about_to_be_free_at(crew.status), district)
  )
}

// An overdue crew doesn't count, or one long call could keep a gap open for as long as it lasted.
fn Mover.about_to_be_free_at(self, status: Status) -> DistrictId? {
  release = try status.release()
  if @now <= release.at and release.at - @now <= @settings.lookahead {
    release.district
  } else {
    none
  }
}

// Lists the districts that this vehicle reaches from its base, and that no other will cover.
// They're at stake even if it's far off, since it can't be diverted for free.
fn Mover.dependents(self, vehicle: VehicleId) -> List<DistrictId> {
  proved require @has_vehicle(vehicle)
  claim result == @dependents_spec(vehicle) and @is_on_map(result)

  base = @crews[vehicle].status.base(@town)
  others = @reliable_bases_without(vehicle)
  @districts().filter(district => {
    @reaches(base, district) and not others.any(other => @reaches(other, district))
  })
}

fn Mover.reliable_bases_without(self, vehicle: VehicleId) -> List<DistrictId> {
  claim every base in result { @town.has(base) }
  claim every district: Int {
    @will_be_covered_by_another(vehicle, district)
      == any base in result { @can_drive(base, district, @settings.response_time) }
  }

  @vehicles()
    .filter_map(other => if other == vehicle { none } else { @reliable_base(@crews[other].status) })
}

fn Mover.demand_within_reach(self, post: DistrictId, districts: [DistrictId]) -> Int {
  proved require @town.has(post), @is_on_map(districts)
  claim 0 <= result <= 1 << 60
  claim result == districts.sum(district => @reached(post, district))

  districts.sum(district => if @reaches(post, district) { Int(@town.demand[district]) } else { 0 })
}

fn Mover.demand_out_of_reach(self, post: DistrictId, districts: [DistrictId]) -> Int {
  proved require @town.has(post), @is_on_map(districts)
  claim 0 <= result <= 1 << 60
  claim result == districts.sum(district => @missed(post, district))

  districts.sum(district => if @reaches(post, district) { 0 } else { Int(@town.demand[district]) })
}

spec fn Mover.is_on_map(self, districts: [DistrictId]) -> Bool {
  districts.size <= @town.demand.size and every district in districts { @town.has(district) }
}
