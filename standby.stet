// Moves idle ambulances between waiting posts, to close gaps in coverage.

// A panic would abort the simulator.
must not panic

part coverage, moves, search, ranking, obstacles, limits, take_back, refusals
part rules, laws, proofs/gain, proofs/alike

import ./bad_input { BadInput }
import ./crew { BeforeMove, Crew }
import ./status { Drive, Release, Status }
import ./town { Demand, DistrictId, Seconds, Town, no_route }

// A vehicle's position in the fleet, from 0.
pub type VehicleId = Int

pub data Settings {
  // A district is covered by a vehicle that can get there in this time or less.
  response_time: Seconds,
  // A move has to gain more covered demand than this.
  threshold: Demand,
  // No vehicle is asked to drive for longer than this to a post. One that has a route to its
  // destination but longer than this to go is far off, and no gain relies on it to cover anything.
  max_drive: Seconds,
  // No vehicle is moved for a district that a crew will cover by becoming free within this time.
  lookahead: Seconds,
  // A crew whose workload is more than this is tired, and is moved only as a last resort.
  tired_after: Seconds,
  // How long a dispatcher's refusal lasts.
  refusal_time: Seconds,
  // How long a crew is settling after a move, or 0 for not at all. While it's settling, other crews
  // are moved first, and it isn't sent back to a post that it has just been moved from.
  settle_time: Seconds = 0,
  // A move of a crew that's settling, tired or at a meal has to gain more than this, as well as
  // more than `threshold`.
  urgent_threshold: Demand = 0,
  // How many moves a crew may be given before it next goes off duty, or 0 for any number.
  max_moves: u32 = 0,
}

// All that the library knows of one exercise.
//
// The C header lists the three `every pub method` claims below as "not proved", as it does any
// claim of that form. They are proved, as `stet prove --list-claims` shows. They also follow from
// each method's own claims, which the header lists as proved, and are here to bind methods added
// later.
pub type Mover {
  town: Town,
  settings: Settings,
  crews: List<Crew>,
  now: Seconds,
  // The last second of each refusal, which may be past the end of the clock's range.
  refused_until: Map<Refusal, Int> = Map(),
  // The crews of the latest move that was accepted or insisted on, with its lead first. It's empty
  // if there's no such move, or it has been taken back. A list keeps its memory when it's cleared,
  // so taking back never touches the heap, as it would with a Box.
  latest_move: List<SentCrew> = [],
  // Nothing uses this. A mover's size is part of the C interface, and this keeps it at 288 bytes.
  reserved: [u64; 4] = [0; 4],
}
  claim every crew in @crews { crew.status.unknown_district(@town) is none }
  // So a workload can't overflow before the clock does.
  claim every crew in @crews { crew.workload <= @now }
  claim every crew in @crews {
    if crew.spell is some(spell) { spell.first_move <= crew.taken_from.size }
  }
  claim is_valid_latest_move(@latest_move, @crews, @town)
  // Only the simulator's report changes what a busy crew is doing.
  claim every pub method except [report] {
    @crews.size == (old @crews).size and every vehicle, crew in old @crews {
      if not is_available(crew.status) { @crews[vehicle].status == crew.status }
    }
  }
  claim every pub method {
    if fails { identical(self, old self) }
  }
  // No refusal is forgotten or cut short.
  claim every pub method {
    every refusal, until in old @refused_until {
      @refused_until.has(refusal) and @refused_until[refusal] >= until
    }
  }

// Begins an exercise. There's a district for each item of `demand`, and a vehicle for each item of
// `fleet`. With n districts, `travel[a * n + b]` is the time from a to b. `posts` lists the
// districts that have a waiting post.
export fn Mover.new(
  demand: [Demand],
  travel: [Seconds],
  posts: [DistrictId],
  fleet: [Status],
  settings: Settings,
  now: Seconds,
) -> Mover fails BadInput {
  claim succeeds
    == (travel.size == demand.size * demand.size
      and (every post in posts { 0 <= post < demand.size })
      and every status in fleet { fits_map(status, demand.size) })

  claim if succeeds {
    result.town.demand == demand
      and result.town.travel == travel
      and (every post: DistrictId { result.town.posts.has(post) == posts.has(post) })
      and result.crews.map(crew => crew.status) == fleet
      and (every crew in result.crews { crew.workload == 0 })
      and (every crew in result.crews { crew.taken_from.is_empty() and crew.spell is none })
      and result.settings == settings
      and result.now == now
      and result.refused_until.is_empty()
      and result.latest_move.is_empty()
  }

  town = Town.new(demand, travel, posts)
  for status in fleet {
    if status.unknown_district(town) is some(district) { fail :unknown_district(district) }
  }

  Mover { town, settings, crews: fleet.map(status => Crew { status }), now }
}

// Replaces the expected demand, as when the evening begins.
export fn Mover.set_demand(edit self, demand: [Demand]) fails BadInput {
  claim succeeds == (demand.size == old @town.demand.size)
  claim if fails { identical(self, old self) }
  claim if succeeds { @town.demand == demand and @town.travel == old @town.travel }
  claim identical(@town.posts, old @town.posts)
    and identical(self, Mover { ..old self, town: @town })

  @town.set_demand(demand)
}

// Replaces the travel times, as when a bridge closes.
export fn Mover.set_travel(edit self, travel: [Seconds]) fails BadInput {
  claim succeeds == (travel.size == old @town.travel.size)
  claim if fails { identical(self, old self) }
  claim if succeeds { @town.travel == travel and @town.demand == old @town.demand }
  claim identical(@town.posts, old @town.posts)
    and identical(self, Mover { ..old self, town: @town })

  @town.set_travel(travel)
}

export fn Mover.set_settings(edit self, settings: Settings) {
  claim identical(self, Mover { ..old self, settings })

  @settings = settings
}

// Sets the clock. Call it before reporting what happened at that time. It changes no status, so a
// call or a break lasts until its end is reported.
export fn Mover.advance_to(edit self, now: Seconds) fails BadInput {
  claim succeeds == (now >= old @now)
  claim if fails { identical(self, old self) }
  claim if succeeds { @now == now }
  claim @crews.size == old @crews.size
  claim every vehicle, crew in old @crews { @crews[vehicle].status == crew.status }
  claim every vehicle, crew in old @crews {
    @crews[vehicle].taken_from == crew.taken_from and @crews[vehicle].spell == crew.spell
  }

  claim if succeeds {
    every vehicle, crew in old @crews {
      @crews[vehicle].workload == workload_after_spec(crew, now - old @now)
    }
  }

  claim identical(self, Mover { ..old self, crews: @crews, now: @now })

  if now < @now { fail :clock_went_back }
  elapsed = now - @now
  for edit crew in @crews { crew.workload = crew.workload_after(elapsed) }
  @now = now
}

// Records a change in what a vehicle is doing, or in where it is. If the latest move gave it a
// drive, any report but of driving to that post ends the chance to take the move back.
export fn Mover.report(edit self, vehicle: VehicleId, status: Status) fails BadInput {
  claim succeeds == (0 <= vehicle < @crews.size and fits_map(status, @town.demand.size))
  claim if fails { identical(self, old self) }
  claim if succeeds { @crews[vehicle].status == status }
  claim if succeeds {
    @crews[vehicle].workload == if status is :off_duty { 0 } else { (old @crews)[vehicle].workload }
  }

  // Only going off duty clears a move count, and only that or a call ends settling.
  claim if succeeds {
    @crews[vehicle].taken_from
      == if status is :off_duty { [] } else { (old @crews)[vehicle].taken_from }
  }

  claim if succeeds {
    @crews[vehicle].spell
      == if status is :off_duty | :on_call(_) { none } else { (old @crews)[vehicle].spell }
  }

  // Only a report of the same drive keeps the chance to take a move back.
  claim @latest_move.size == old @latest_move.size
  claim if succeeds {
    every at, sent in old @latest_move {
      @latest_move[at].leg == sent.leg
        and @latest_move[at].chance
          == if sent.leg.vehicle == vehicle { sent.chance_after_spec(status) } else { sent.chance }
    }
  }

  claim @crews.size == old @crews.size
  claim every other, crew in old @crews { other == vehicle or @crews[other] == crew }
  claim identical(self, Mover { ..old self, crews: @crews, latest_move: @latest_move })

  @check_vehicle(vehicle)
  if status.unknown_district(@town) is some(district) { fail :unknown_district(district) }
  @crews[vehicle].report(status)
  for edit sent in @latest_move {
    if sent.leg.vehicle == vehicle { sent.chance = sent.chance_after(status) }
  }
}

// Returns what a vehicle is doing, or none if there's no such vehicle.
export fn Mover.status(self, vehicle: VehicleId) -> Status? {
  claim if 0 <= vehicle < @crews.size { result == @crews[vehicle].status } else { result is none }

  @crews.get(vehicle)?.status
}

// Returns the time that a crew has spent on calls and driving in this shift, less what its breaks
// have made up, or none if there's no such vehicle.
export fn Mover.workload(self, vehicle: VehicleId) -> Seconds? {
  claim if 0 <= vehicle < @crews.size { result == @crews[vehicle].workload } else { result is none }

  @crews.get(vehicle)?.workload
}

// Returns how many accepted moves a crew has been in since it was last off duty, less any that were
// taken back, or none if there's no such vehicle.
export fn Mover.move_count(self, vehicle: VehicleId) -> Int? {
  claim if 0 <= vehicle < @crews.size {
    result == @crews[vehicle].taken_from.size
  } else {
    result is none
  }

  crew = try @crews.get(vehicle)
  crew.move_count()
}

// Returns the last second of a crew's settling, which may be past the end of the clock's range.
// It's none if the crew isn't settling, or there's no such vehicle.
export fn Mover.settling_until(self, vehicle: VehicleId) -> Int? {
  claim if @is_settling(vehicle) {
    result == @crews[vehicle].spell?.last_second
  } else {
    result is none
  }

  crew = try @crews.get(vehicle)
  crew.spell_at(@now)?.last_second
}

fn Mover.vehicles(self) -> List<VehicleId> { List.filled_by(@crews.size, vehicle => vehicle) }

fn Mover.has_vehicle(self, vehicle: VehicleId) -> Bool { 0 <= vehicle < @crews.size }

fn Mover.check_vehicle(self, vehicle: VehicleId) fails BadInput {
  if not @has_vehicle(vehicle) { fail :unknown_vehicle(vehicle) }
}
