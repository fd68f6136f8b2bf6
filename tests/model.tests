// A slow, plain version of the rules, which shares no code with the library. It tries every move,
// and judges each by comparing the whole town before and after.

import /standby { CannotTakeBack, HeldBack, Leg, Move, Obstacle, Refusal, Settings }
import /status { Drive, MealBreak, Release, Status }
import /town { no_route }

// The length of a trip that has no route.
pub const never_arrives = 1 << 40

pub data Model {
  demand: List<u32>,
  travel: List<u32>,
  posts: List<Int>,
  fleet: List<Status>,
  workloads: List<Int>,
  move_counts: List<Int>,
  // How many more seconds each crew is settling for, this one included.
  settling_for: List<Int>,
  // Each vehicle and post that it can't go back to. They're forgotten when the settling ends.
  left_behind: List<Leg> = [],
  settings: Settings,
  now: Int = 0,
  // Each refusal, with its last second.
  refusals: List<(Refusal, Int)> = [],
  latest: Latest? = none,
}

// The move that can be taken back.
pub data Latest {
  legs: List<Leg>,
  // What each vehicle was doing before it.
  fleet: List<Status>,
  // The exercise as it would be without it, given the same ticks and reports.
  never_made: Box<Model>,
  // Each vehicle that has been reported on since, and what was said.
  reports: List<(Int, Status)> = [],
}

pub fn indexes(size: Size) -> List<Int> { List.filled_by(size, at => at) }

// Where an available vehicle is, and where it will end up.
fn Model.whereabouts(self, status: Status) -> (Int, Int)? {
  match status {
    :idle(district) | :on_break(MealBreak { district, is_protected: false, .. }) =>
      (district, district)
    :driving(Drive { district, destination }) =>
      (district, if @time(district, destination) == never_arrives { district } else { destination })
    else => none
  }
}

pub fn Model.time(self, from: Int, to: Int) -> Int {
  time = @travel[from * @demand.size + to]
  if time == no_route { never_arrives } else { time }
}

pub fn Model.is_far_off(self, status: Status) -> Bool {
  status is :driving(drive)
    and @settings.max_drive < @time(drive.district, drive.destination) < never_arrives
}

// Where the vehicles that a gain may rely on will end up.
fn Model.relied_on(self, fleet: [Status]) -> List<Int> {
  fleet.filter(status => not @is_far_off(status)).filter_map(status => @whereabouts(status)?.1)
}

fn Model.covers(self, starts: [Int], district: Int) -> Bool {
  starts.any(start => @time(start, district) <= @settings.response_time)
}

pub fn Model.uncovered(self) -> List<Int> {
  starts = @fleet.filter_map(status => @whereabouts(status)?.0)
  indexes(@demand.size).filter(district => not @covers(starts, district))
}

pub fn Model.returning(self) -> List<Int> {
  @fleet.filter_map(status => match status {
    :on_call(some(Release { district, at }))
        | :on_break(MealBreak { district, is_protected: true, ends_at: at })
      if 0 <= Int(at) - @now <= @settings.lookahead => some(district)
    else => none
  })
}

fn Model.start(self, leg: Leg) -> Int { @whereabouts(@fleet[leg.vehicle])?.0 else panic("busy") }

fn Model.fleet_after(self, legs: [Leg]) -> List<Status> {
  var fleet = @fleet
  for leg in legs {
    fleet[leg.vehicle] = :driving(Drive { district: @start(leg), destination: leg.post })
  }

  fleet
}

fn Model.gain(self, legs: [Leg]) -> Int {
  before = @relied_on(@fleet)
  after = @relied_on(@fleet_after(legs))
  diverted = legs.map(leg => @fleet[leg.vehicle]).filter(status => @is_far_off(status))
  at_stake = before + diverted.filter_map(status => @whereabouts(status)?.1)
  var gain = 0
  for district, demand in @demand {
    if @covers(at_stake, district) and not @covers(after, district) { gain -= demand }
    if @covers(after, district) and not @covers(before + @returning(), district) { gain += demand }
  }

  gain
}

fn Model.is_refused(self, leg: Leg) -> Bool {
  @refusals.any(
    ((refusal, until)) => @now <= until and match refusal {
      :leg(refused) => refused == leg
      :vehicle(vehicle) => vehicle == leg.vehicle
      :post(post) => post == leg.post
    }
  )
}

fn Model.may_drive(self, leg: Leg) -> Bool {
  (from, base) = @whereabouts(@fleet[leg.vehicle]) else return false
  base != leg.post and @time(from, leg.post) <= @settings.max_drive and not @is_refused(leg)
}

fn Model.joins_up(self, legs: [Leg]) -> Bool {
  [lead, backfill] = legs else return true
  @whereabouts(@fleet[lead.vehicle])?.1 == backfill.post and not @is_far_off(@fleet[lead.vehicle])
}

fn Model.is_allowed(self, legs: [Leg]) -> Bool {
  @joins_up(legs) and legs.all(leg => @may_drive(leg))
}

pub fn Model.is_worthwhile(self, legs: [Leg]) -> Bool {
  @is_allowed(legs) and @gain(legs) > @settings.threshold
}

fn Model.is_spared(self, vehicle: Int) -> Bool {
  @workloads[vehicle] > @settings.tired_after or @fleet[vehicle] is :on_break(_)
}

// Lists each limit that a move meets, in the order that they're reported.
pub fn Model.limits_on(self, legs: [Leg]) -> List<Obstacle> {
  var limits = List<Obstacle>()
  for leg in legs {
    if 0 < @settings.max_moves <= @move_counts[leg.vehicle] {
      limits.push(:out_of_moves(leg.vehicle))
    }
  }

  for leg in legs {
    if @left_behind.has(leg) { limits.push(:sent_back(leg.vehicle)) }
  }

  for leg in legs {
    if (@settling_for[leg.vehicle] > 0 or @is_spared(leg.vehicle))
        and not @gain(legs) > @settings.urgent_threshold {
      limits.push(:not_urgent(leg.vehicle))
    }
  }

  limits
}

pub fn Model.is_acceptable(self, legs: [Leg]) -> Bool {
  @is_worthwhile(legs) and @limits_on(legs).is_empty()
}

// Whether this obstacle really is in the move's way. There may be several.
pub fn Model.has_obstacle(self, legs: [Leg], obstacle: Obstacle) -> Bool {
  if legs.size == 2 and @is_far_off(@fleet[legs[0].vehicle]) { return obstacle is :not_a_move }
  match obstacle {
    :not_a_move =>
      not @joins_up(legs) or legs.any(leg => @whereabouts(@fleet[leg.vehicle])?.1 == leg.post)
    :unavailable(vehicle) =>
      legs.any(leg => leg.vehicle == vehicle) and @whereabouts(@fleet[vehicle]) is none
    :too_far(vehicle) =>
      legs.any(leg => leg.vehicle == vehicle and @time(@start(leg), leg.post) > @settings.max_drive)
    :refused(leg) => legs.has(leg) and @is_refused(leg)
    :too_little_gain => @is_allowed(legs) and @gain(legs) <= @settings.threshold
    :out_of_moves(_) | :sent_back(_) | :not_urgent(_) =>
      @is_worthwhile(legs) and @limits_on(legs).first() == obstacle
  }
}

pub fn Model.every_move(self) -> List<List<Leg>> {
  legs = indexes(@fleet.size).flat_map(vehicle => @posts.map(post => Leg { vehicle, post }))
  var moves = List<List<Leg>>()
  for lead in legs {
    moves.push([lead])
    for backfill in legs { moves.push([lead, backfill]) }
  }

  moves
}

pub fn Model.worthwhile_moves(self) -> List<List<Leg>> {
  @every_move().filter(legs => @is_worthwhile(legs))
}

// What the dispatcher is shown.
pub data Advice { proposal: Move? = none, held_back: HeldBack? = none }

pub fn Model.advice(self) -> Advice {
  worthwhile = @worthwhile_moves()
  if @best_of(worthwhile.filter(legs => @is_acceptable(legs))) is some(legs) {
    return Advice { proposal: as_move(legs, @gain(legs)) }
  }

  legs = @best_of(worthwhile) else return Advice {}
  Advice { held_back: HeldBack { move: as_move(legs, @gain(legs)), obstacle: @limits_on(legs)[0] } }
}

fn Model.best_of(self, moves: [List<Leg>]) -> List<Leg>? {
  moves.min_by(
    legs => (
      legs.count(leg => @is_spared(leg.vehicle)),
      legs.count(leg => @settling_for[leg.vehicle] > 0),
      -@gain(legs),
      legs.size,
      legs.sum(leg => @time(@start(leg), leg.post)),
      legs.sum(leg => @workloads[leg.vehicle]),
      (legs[0].vehicle, legs[0].post, legs[legs.size - 1].vehicle),
    )
  )
}

fn Model.stop_settling(edit self, vehicle: Int) {
  @settling_for[vehicle] = 0
  @left_behind.retain(leg => leg.vehicle != vehicle)
}

pub fn Model.tick(edit self) {
  if edit @latest is some(latest) { latest.never_made.tick() }
  @now += 1
  for vehicle in 0..@fleet.size {
    if @fleet[vehicle] is :on_call(_) | :driving(_) { @workloads[vehicle] += 1 }
    if @fleet[vehicle] is :on_break(_) and @workloads[vehicle] > 0 { @workloads[vehicle] -= 1 }
    if @settling_for[vehicle] > 1 { @settling_for[vehicle] -= 1 } else { @stop_settling(vehicle) }
  }
}

pub fn Model.carry_out(edit self, legs: [Leg]) {
  @latest = Latest { legs, fleet: @fleet, never_made: Box.of(Model { ..self, latest: none }) }
  for leg in legs {
    @move_counts[leg.vehicle] += 1
    from = if @fleet[leg.vehicle] is :driving(drive) { drive.destination } else { @start(leg) }
    @left_behind.push(Leg { vehicle: leg.vehicle, post: from })
    @settling_for[leg.vehicle] = @settings.settle_time + 1
    if @settings.settle_time == 0 { @stop_settling(leg.vehicle) }
  }

  @fleet = @fleet_after(legs)
}

pub fn Model.report(edit self, vehicle: Int, status: Status) {
  @fleet[vehicle] = status
  if status is :off_duty | :on_call(_) { @stop_settling(vehicle) }
  if status is :off_duty {
    @workloads[vehicle] = 0
    @move_counts[vehicle] = 0
  }

  if edit @latest is some(latest) {
    latest.never_made.report(vehicle, status)
    latest.reports.push((vehicle, status))
  }
}

pub fn Model.why_not_take_back(self) -> CannotTakeBack? {
  latest = @latest else return :nothing_to_take_back
  for leg in latest.legs {
    if @whereabouts(@fleet[leg.vehicle]) is none { return :unavailable(leg.vehicle) }
    if latest.reports.has((leg.vehicle, :off_duty)) { return :new_shift(leg.vehicle) }
  }

  for leg in latest.legs {
    for (vehicle, status) in latest.reports {
      is_on_course = status is :driving(drive) and drive.destination == leg.post
      if vehicle == leg.vehicle and not is_on_course { return :too_late(vehicle) }
    }
  }

  none
}

pub fn Model.take_back(edit self) {
  latest = @latest.take() else panic("there's a move")
  @move_counts = latest.never_made.move_counts
  @settling_for = latest.never_made.settling_for
  @left_behind = latest.never_made.left_behind
  for leg in latest.legs {
    district = @start(leg)
    @fleet[leg.vehicle] = match latest.fleet[leg.vehicle] {
      :driving(Drive { destination, .. }) => :driving(Drive { district, destination })
      :on_break(MealBreak { ends_at, .. }) =>
        :on_break(MealBreak { district, is_protected: false, ends_at })
      :idle(home) if home != district => :driving(Drive { district, destination: home })
      else => :idle(district)
    }
  }
}

pub fn as_move(legs: [Leg], gain: Int) -> Move {
  Move { lead: legs[0], backfill: legs.get(1), gain }
}

pub fn legs_of(move: Move) -> List<Leg> {
  if move.backfill is some(backfill) { [move.lead, backfill] } else { [move.lead] }
}
