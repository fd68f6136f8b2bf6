// Which districts are within reach.

part of standby

// Lists, in order, the districts that no available vehicle can reach in time from where it is now.
export fn Mover.uncovered(self) -> List<DistrictId> {
  @districts().filter(district => {
    not @crews.any(crew => @reaches(crew.status.position(), district))
  })
}

fn Mover.districts(self) -> List<DistrictId> { List.filled_by(@town.size(), district => district) }

fn Mover.reaches(self, from: DistrictId?, district: DistrictId) -> Bool {
  from is some(start) and @town.is_within(start, district, @settings.response_time)
}
