// The map: its districts, their expected demand, the travel times between them and the posts.

import ./bad_input { BadInput }

// A district's position in the list of demands, from 0. A post is named by the district it's in.
pub type DistrictId = Int

// A length of time, or a reading of the simulator's clock.
pub type Seconds = u32

// Expected calls, in whatever unit the simulator likes, such as calls in 1,000 hours.
pub type Demand = u32

// The travel time between two districts that no open road joins.
export const no_route: u32 = 0xffff_ffff

pub type Town {
  pub readonly demand: List<Demand>,
  // The time from district a to district b is at a * size + b.
  pub readonly travel: List<Seconds>,
  pub readonly posts: Set<DistrictId>,
}
  claim @travel.size == @demand.size * @demand.size
  // This follows from the size of `travel`, and is why a sum of demands fits in an Int.
  claim @demand.size <= 1 << 28
  claim every post in @posts { 0 <= post < @demand.size }

pub fn Town.new(demand: [Demand], travel: [Seconds], posts: [DistrictId]) -> Town fails BadInput {
  if demand.size.checked_mul(demand.size) != travel.size { fail :wrong_travel_count }
  if posts.first_where(post => not 0 <= post < demand.size) is some(post) {
    fail :unknown_district(post)
  }

  Town { demand, travel, posts: Set.of(posts) }
}

pub fn Town.size(self) -> Size { @demand.size }

pub fn Town.has(self, district: DistrictId) -> Bool { 0 <= district < @size() }

pub fn Town.set_demand(edit self, demand: [Demand]) fails BadInput {
  if demand.size != @demand.size { fail :wrong_demand_count }
  @demand = demand
}

pub fn Town.set_travel(edit self, travel: [Seconds]) fails BadInput {
  if travel.size != @travel.size { fail :wrong_travel_count }
  @travel = travel
}

pub fn Town.travel_time(self, from: DistrictId, to: DistrictId) -> Seconds {
  proved require @has(from), @has(to)

  @travel[from * @size() + to]
}

pub fn Town.has_route(self, from: DistrictId, to: DistrictId) -> Bool {
  proved require @has(from), @has(to)

  @travel_time(from, to) != no_route
}

pub fn Town.is_within(self, from: DistrictId, to: DistrictId, limit: Seconds) -> Bool {
  proved require @has(from), @has(to)

  @has_route(from, to) and @travel_time(from, to) <= limit
}
