// A slow, plain version of the rules, and random exercises that compare the library with it. It
// tries every move, and judges each by comparing the whole town before and after.

import random
import /bad_input { BadInput }
import /standby { CannotTakeBack, HeldBack, Leg, Move, Mover, Obstacle, Refusal, Settings }
import /status { Drive, MealBreak, Release, Status }
import /town { no_route }

// The length of a trip that has no route.
const never_arrives = 1 << 40

data Model {
  demand: List<u32>,
  travel: List<u32>,
  posts: List<Int>,
  fleet: List<Status>,
  workloads: List<Int>,
  move_counts: List<Int>,
  // How many more seconds each crew is settling for, this one included.
  settling_for: List<Int>,
  // Each vehicle and post that it can't go back to. They're forgotten when the settling ends.
  left_behind: List<Leg> = [],
  settings: Settings,
  now: Int = 0,
  // Each refusal, with its last second.
  refusals: List<(Refusal, Int)> = [],
  latest: Latest? = none,
}

// The move that can be taken back.
data Latest {
  legs: List<Leg>,
  // What each vehicle was doing before it.
  fleet: List<Status>,
  // The exercise as it would be without it, given the same ticks and reports.
  never_made: Box<Model>,
  // Each vehicle that has been reported on since, and what was said.
  reports: List<(Int, Status)> = [],
}

fn indexes(size: Size) -> List<Int> { List.filled_by(size, at => at) }

// Where an available vehicle is, and where it will end up.
fn Model.whereabouts(self, status: Status) -> (Int, Int)? {
  match status {
    :idle(district) | :on_break(MealBreak { district, is_protected: false, .. }) =>
      (district, district)
    :driving(Drive { district, destination }) =>
      (district, if @time(district, destination) == never_arrives { district } else { destination })
    else => none
  }
}

fn Model.time(self, from: Int, to: Int) -> Int {
  time = @travel[from * @demand.size + to]
  if time == no_route { never_arrives } else { time }
}

fn Model.is_far_off(self, status: Status) -> Bool {
  status is :driving(drive)
    and @settings.max_drive < @time(drive.district, drive.destination) < never_arrives
}

// Where the vehicles that a gain may rely on will end up.
fn Model.relied_on(self, fleet: [Status]) -> List<Int> {
  fleet.filter(status => not @is_far_off(status)).filter_map(status => @whereabouts(status)?.1)
}

fn Model.covers(self, starts: [Int], district: Int) -> Bool {
  starts.any(start => @time(start, district) <= @settings.response_time)
}

fn Model.uncovered(self) -> List<Int> {
  starts = @fleet.filter_map(status => @whereabouts(status)?.0)
  indexes(@demand.size).filter(district => not @covers(starts, district))
}

fn Model.returning(self) -> List<Int> {
  @fleet.filter_map(status => match status {
    :on_call(some(Release { district, at }))
        | :on_break(MealBreak { district, is_protected: true, ends_at: at })
      if 0 <= Int(at) - @now <= @settings.lookahead => some(district)
    else => none
  })
}

fn Model.start(self, leg: Leg) -> Int { @whereabouts(@fleet[leg.vehicle])?.0 else panic("busy") }

fn Model.fleet_after(self, legs: [Leg]) -> List<Status> {
  var fleet = @fleet
  for leg in legs {
    fleet[leg.vehicle] = :driving(Drive { district: @start(leg), destination: leg.post })
  }

  fleet
}

fn Model.gain(self, legs: [Leg]) -> Int {
  before = @relied_on(@fleet)
  after = @relied_on(@fleet_after(legs))
  diverted = legs.map(leg => @fleet[leg.vehicle]).filter(status => @is_far_off(status))
  at_stake = before + diverted.filter_map(status => @whereabouts(status)?.1)
  var gain = 0
  for district, demand in @demand {
    if @covers(at_stake, district) and not @covers(after, district) { gain -= demand }
    if @covers(after, district) and not @covers(before + @returning(), district) { gain += demand }
  }

  gain
}

fn Model.is_refused(self, leg: Leg) -> Bool {
  @refusals.any(
    ((refusal, until)) => @now <= until and match refusal {
      :leg(refused) => refused == leg
      :vehicle(vehicle) => vehicle == leg.vehicle
      :post(post) => post == leg.post
    }
  )
}

fn Model.may_drive(self, leg: Leg) -> Bool {
  (from, base) = @whereabouts(@fleet[leg.vehicle]) else return false
  base != leg.post and @time(from, leg.post) <= @settings.max_drive and not @is_refused(leg)
}

fn Model.joins_up(self, legs: [Leg]) -> Bool {
  [lead, backfill] = legs else return true
  @whereabouts(@fleet[lead.vehicle])?.1 == backfill.post and not @is_far_off(@fleet[lead.vehicle])
}

fn Model.is_allowed(self, legs: [Leg]) -> Bool {
  @joins_up(legs) and legs.all(leg => @may_drive(leg))
}

fn Model.is_worthwhile(self, legs: [Leg]) -> Bool {
  @is_allowed(legs) and @gain(legs) > @settings.threshold
}

fn Model.is_spared(self, vehicle: Int) -> Bool {
  @workloads[vehicle] > @settings.tired_after or @fleet[vehicle] is :on_break(_)
}

// Lists each limit that a move meets, in the order that they're reported.
fn Model.limits_on(self, legs: [Leg]) -> List<Obstacle> {
  var limits = List<Obstacle>()
  for leg in legs {
    if 0 < @settings.max_moves <= @move_counts[leg.vehicle] {
      limits.push(:out_of_moves(leg.vehicle))
    }
  }

  for leg in legs {
    if @left_behind.has(leg) { limits.push(:sent_back(leg.vehicle)) }
  }

  for leg in legs {
    if (@settling_for[leg.vehicle] > 0 or @is_spared(leg.vehicle))
        and not @gain(legs) > @settings.urgent_threshold {
      limits.push(:not_urgent(leg.vehicle))
    }
  }

  limits
}

fn Model.is_acceptable(self, legs: [Leg]) -> Bool {
  @is_worthwhile(legs) and @limits_on(legs).is_empty()
}

// Whether this obstacle really is in the move's way. There may be several.
fn Model.has_obstacle(self, legs: [Leg], obstacle: Obstacle) -> Bool {
  if legs.size == 2 and @is_far_off(@fleet[legs[0].vehicle]) { return obstacle is :not_a_move }
  match obstacle {
    :not_a_move =>
      not @joins_up(legs) or legs.any(leg => @whereabouts(@fleet[leg.vehicle])?.1 == leg.post)
    :unavailable(vehicle) =>
      legs.any(leg => leg.vehicle == vehicle) and @whereabouts(@fleet[vehicle]) is none
    :too_far(vehicle) =>
      legs.any(leg => leg.vehicle == vehicle and @time(@start(leg), leg.post) > @settings.max_drive)
    :refused(leg) => legs.has(leg) and @is_refused(leg)
    :too_little_gain => @is_allowed(legs) and @gain(legs) <= @settings.threshold
    :out_of_moves(_) | :sent_back(_) | :not_urgent(_) =>
      @is_worthwhile(legs) and @limits_on(legs).first() == obstacle
  }
}

fn Model.every_move(self) -> List<List<Leg>> {
  legs = indexes(@fleet.size).flat_map(vehicle => @posts.map(post => Leg { vehicle, post }))
  var moves = List<List<Leg>>()
  for lead in legs {
    moves.push([lead])
    for backfill in legs { moves.push([lead, backfill]) }
  }

  moves
}

fn Model.best_move(self) -> List<Leg>? {
  @best_of(@every_move().filter(legs => @is_acceptable(legs)))
}

fn Model.held_back(self) -> HeldBack? {
  if @best_move() is not none { return none }
  stopped = @every_move().filter(legs => @is_worthwhile(legs) and not @is_acceptable(legs))
  legs = try @best_of(stopped)
  HeldBack { move: as_move(legs, @gain(legs)), obstacle: @limits_on(legs)[0] }
}

fn Model.best_of(self, moves: [List<Leg>]) -> List<Leg>? {
  moves.min_by(
    legs => (
      legs.count(leg => @is_spared(leg.vehicle)),
      legs.count(leg => @settling_for[leg.vehicle] > 0),
      -@gain(legs),
      legs.size,
      legs.sum(leg => @time(@start(leg), leg.post)),
      legs.sum(leg => @workloads[leg.vehicle]),
      (legs[0].vehicle, legs[0].post, legs[legs.size - 1].vehicle),
    )
  )
}

fn Model.stop_settling(edit self, vehicle: Int) {
  @settling_for[vehicle] = 0
  @left_behind.retain(leg => leg.vehicle != vehicle)
}

fn Model.tick(edit self) {
  if edit @latest is some(latest) { latest.never_made.tick() }
  @now += 1
  for vehicle in 0..@fleet.size {
    if @fleet[vehicle] is :on_call(_) | :driving(_) { @workloads[vehicle] += 1 }
    if @fleet[vehicle] is :on_break(_) and @workloads[vehicle] > 0 { @workloads[vehicle] -= 1 }
    if @settling_for[vehicle] > 1 { @settling_for[vehicle] -= 1 } else { @stop_settling(vehicle) }
  }
}

fn Model.carry_out(edit self, legs: [Leg]) {
  @latest = Latest { legs, fleet: @fleet, never_made: Box.of(Model { ..self, latest: none }) }
  for leg in legs {
    @move_counts[leg.vehicle] += 1
    from = if @fleet[leg.vehicle] is :driving(drive) { drive.destination } else { @start(leg) }
    @left_behind.push(Leg { vehicle: leg.vehicle, post: from })
    @settling_for[leg.vehicle] = @settings.settle_time + 1
    if @settings.settle_time == 0 { @stop_settling(leg.vehicle) }
  }

  @fleet = @fleet_after(legs)
}

fn Model.report(edit self, vehicle: Int, status: Status) {
  @fleet[vehicle] = status
  if status is :off_duty | :on_call(_) { @stop_settling(vehicle) }
  if status is :off_duty {
    @workloads[vehicle] = 0
    @move_counts[vehicle] = 0
  }

  if edit @latest is some(latest) {
    latest.never_made.report(vehicle, status)
    latest.reports.push((vehicle, status))
  }
}

fn Model.why_not_take_back(self) -> CannotTakeBack? {
  latest = @latest else return :nothing_to_take_back
  for leg in latest.legs {
    if @whereabouts(@fleet[leg.vehicle]) is none { return :unavailable(leg.vehicle) }
    if latest.reports.has((leg.vehicle, :off_duty)) { return :new_shift(leg.vehicle) }
  }

  for leg in latest.legs {
    for (vehicle, status) in latest.reports {
      is_on_course = status is :driving(drive) and drive.destination == leg.post
      if vehicle == leg.vehicle and not is_on_course { return :too_late(vehicle) }
    }
  }

  none
}

fn Model.take_back(edit self) {
  latest = @latest.take() else panic("there's a move")
  @move_counts = latest.never_made.move_counts
  @settling_for = latest.never_made.settling_for
  @left_behind = latest.never_made.left_behind
  for leg in latest.legs {
    district = @start(leg)
    @fleet[leg.vehicle] = match latest.fleet[leg.vehicle] {
      :driving(Drive { destination, .. }) => :driving(Drive { district, destination })
      :on_break(MealBreak { ends_at, .. }) =>
        :on_break(MealBreak { district, is_protected: false, ends_at })
      :idle(home) if home != district => :driving(Drive { district, destination: home })
      else => :idle(district)
    }
  }
}

fn as_move(legs: [Leg], gain: Int) -> Move { Move { lead: legs[0], backfill: legs.get(1), gain } }

// The numbers are small, so that ties and exact limits come up all the time.
fn small_numbers(edit rng: random.Rng, count: Size, limit: Int) -> List<u32> {
  List.filled_by(count, _ => u32(rng.below(limit)))
}

// A large town has more closed roads, or its large fleet would never leave a gap.
fn random_travel(edit rng: random.Rng, size: Size) -> List<u32> {
  small_numbers(edit rng, size * size, max(9, size))
    .map(time => if time >= 8 { no_route } else { time })
}

fn random_settings(edit rng: random.Rng) -> Settings {
  Settings {
    response_time: u32(rng.below(4)),
    threshold: u32(rng.below(4)),
    max_drive: u32(rng.below(8)),
    lookahead: u32(rng.below(4)),
    tired_after: u32(rng.below(4)),
    refusal_time: u32(rng.below(5)),
  }
}

fn random_status(edit rng: random.Rng, size: Size, now: Int) -> Status {
  district = rng.below(size)
  at = u32(max(0, now + rng.between(-1, 5)))
  match rng.below(10) {
    0 => :off_duty
    1 => :on_call(none)
    2 => :on_call(Release { district, at })
    3 | 4 => :on_break(MealBreak { district, is_protected: rng.chance(0.5), ends_at: at })
    5 => :driving(Drive { district, destination: rng.below(size) })
    else => :idle(district)
  }
}

fn small_model(edit rng: random.Rng) -> Model {
  size = 1 + rng.below(9)
  random_model(edit rng, size, 1 + rng.below(6), 2 * size)
}

// It has few posts, since the model tries every pair of legs.
fn large_model(edit rng: random.Rng) -> Model {
  random_model(edit rng, 30 + rng.below(20), 25 + rng.below(45), 4)
}

fn random_model(edit rng: random.Rng, size: Size, vehicles: Size, most_posts: Size) -> Model {
  Model {
    demand: small_numbers(edit rng, size, 6),
    travel: random_travel(edit rng, size),
    // These are out of order, and may repeat.
    posts: List.filled_by(1 + rng.below(most_posts), _ => rng.below(size)),
    fleet: List.filled_by(vehicles, _ => random_status(edit rng, size, 0)),
    workloads: List.filled(vehicles, 0),
    move_counts: List.filled(vehicles, 0),
    settling_for: List.filled(vehicles, 0),
    settings: random_settings(edit rng),
  }
}

fn random_move(edit rng: random.Rng, model: Model) -> List<Leg> {
  rng.choice(model.every_move()) else panic("there's a vehicle and a post")
}

fn try_move(edit model: Model, edit mover: Mover, legs: [Leg], is_insisting: Bool) {
  was_accepted = {
    if is_insisting { mover.insist(as_move(legs, 0)) } else { mover.accept(as_move(legs, 0)) }
    true
  } catch obstacle {
    expect model.has_obstacle(legs, obstacle)
    false
  }

  expect was_accepted
    == if is_insisting { model.is_worthwhile(legs) } else { model.is_acceptable(legs) }
  if was_accepted { model.carry_out(legs) }
}

// Does one random thing to both. `proposal` is the best move, if there is one.
fn take_step(edit rng: random.Rng, edit model: Model, edit mover: Mover, proposal: List<Leg>?) {
  size = model.demand.size
  any_move = random_move(edit rng, model)
  legs = if rng.chance(0.5) { proposal else any_move } else { any_move }
  match rng.below(10) {
    0 | 1 => try_move(edit model, edit mover, legs, is_insisting: false)
    2 => {
      leg = legs[rng.below(legs.size)]
      refusal = [Refusal.leg(leg), :vehicle(leg.vehicle), :post(leg.post)][rng.below(3)]
      mover.refuse(refusal)
      model.refusals.push((refusal, model.now + model.settings.refusal_time))
    }
    3 | 4 => {
      for _ in 0..rng.below(4) { model.tick() }
      mover.advance_to(u32(model.now))
    }
    5 => {
      model.demand = small_numbers(edit rng, size, 6)
      model.travel = random_travel(edit rng, size)
      model.settings = random_settings(edit rng)
      mover.set_demand(model.demand)
      mover.set_travel(model.travel)
      mover.set_settings(model.settings)
    }
    else => {
      vehicle = rng.below(model.fleet.size)
      status = random_status(edit rng, size, model.now)
      mover.report(vehicle, status)
      model.report(vehicle, status)
    }
  }
}

// Makes one call with a bad number in it. The model isn't told, so the two go on agreeing only if
// the call has changed nothing.
fn make_mistake(edit rng: random.Rng, model: Model, edit mover: Mover) {
  size = model.demand.size
  vehicle = rng.below(model.fleet.size)
  post = model.posts[0]
  no_vehicle = [-1, model.fleet.size, Int.min_value(), Int.max_value()][rng.below(4)]
  nowhere = [-1, size, Int.min_value(), Int.max_value()][rng.below(4)]
  no_post = rng.choice(indexes(size).filter(district => not model.posts.has(district)) + [nowhere])
    else panic("it isn't empty")
  off_by = [-1, 1][rng.below(2)]
  match rng.below(8) {
    0 => expect mover.set_demand(
      List.filled(size + off_by, u32(1))
    ) fails BadInput.wrong_demand_count
    1 => expect mover.set_travel(
      List.filled(size * size + off_by, u32(1))
    ) fails BadInput.wrong_travel_count
    2 => if model.now > 0 {
      expect mover.advance_to(u32(rng.below(model.now))) fails :clock_went_back
    }
    3 => expect mover.report(no_vehicle, :off_duty) fails BadInput.unknown_vehicle(no_vehicle)
    4 => {
      status = [
        Status.idle(nowhere),
        :driving(Drive { district: nowhere, destination: post }),
        :driving(Drive { district: post, destination: nowhere }),
        :on_break(MealBreak { district: nowhere, is_protected: rng.chance(0.5), ends_at: 0 }),
        :on_call(Release { district: nowhere, at: 0 }),
      ][rng.below(5)]

      expect mover.report(vehicle, status) fails BadInput.unknown_district(nowhere)
    }
    5 => {
      refusal = [Refusal.vehicle(no_vehicle), :leg(Leg { vehicle: no_vehicle, post })][rng.below(2)]
      expect mover.refuse(refusal) fails BadInput.unknown_vehicle(no_vehicle)
    }
    6 => {
      refusal = [Refusal.post(no_post), :leg(Leg { vehicle, post: no_post })][rng.below(2)]
      expect mover.refuse(refusal) fails BadInput.unknown_post(no_post)
    }
    else => {
      bad = [Leg { vehicle: no_vehicle, post }, Leg { vehicle, post: no_post }][rng.below(2)]
      expect mover.accept(as_move([bad], 0)) fails :not_a_move
      expect mover.insist(as_move([bad], 0)) fails :not_a_move
      if mover.propose() is some(move) {
        expect mover.accept(as_move([move.lead, bad], 0)) fails :not_a_move
        expect mover.insist(as_move([move.lead, bad], 0)) fails :not_a_move
      }
    }
  }
}

// Lets each vehicle that has an open road arrive, and lists the districts that are then out of
// reach. One that's far off goes off duty instead, unless it's `awaited`. This goes by the
// uncovered list alone, so it shares no idea of a gain with the library or the model.
fn uncovered_in_the_end(model: Model, take mover: Mover, awaited: [Int] = []) -> List<Int> {
  for vehicle in 0..model.fleet.size {
    if mover.status(vehicle) is some(:driving(Drive { district, destination }))
        and model.time(district, destination) != never_arrives {
      arrives =
        model.time(district, destination) <= model.settings.max_drive or awaited.has(vehicle)
      mover.report(vehicle, if arrives { :idle(destination) } else { :off_duty })
    }
  }

  mover.uncovered()
}

// Plays out the town with and without the move. It has to win what it promised, even after paying
// for all that its own vehicles would have covered in the end. It may win more only where a
// returning crew was expected to cover.
fn check_promise(model: Model, mover: Mover, move: Move, is_held_back: Bool = false) {
  var moved = copy mover
  if is_held_back { moved.insist(move) } else { moved.accept(move) }
  before = uncovered_in_the_end(model, mover)
  if_awaited =
    uncovered_in_the_end(model, mover, [move.lead.vehicle, (move.backfill else move.lead).vehicle])
  after = uncovered_in_the_end(model, moved)
  closed = before.filter(district => not after.has(district))
  opened = after.filter(district => not if_awaited.has(district))
  won = closed.sum(district => Int(model.demand[district]))
    - opened.sum(district => Int(model.demand[district]))
  expect won >= move.gain
  if model.returning().is_empty() { expect won == move.gain }
}

// Compares all that can be read back about the crews and the town.
fn check_agreement(model: Model, mover: Mover) {
  expect mover.uncovered() == model.uncovered()
  for vehicle, status in model.fleet {
    expect mover.status(vehicle) == status
    expect mover.workload(vehicle) == u32(model.workloads[vehicle])
    expect mover.move_count(vehicle) == model.move_counts[vehicle]
    seconds = model.settling_for[vehicle]
    expect mover.settling_until(vehicle) == if seconds > 0 { model.now + seconds - 1 } else { none }
  }
}

data Proposal { move: Move, diverts_far_off: Bool }

// Returns the proposals that came up.
fn compare_exercise(seed: Int, make_model: fn(edit random.Rng) -> Model) -> List<Proposal> {
  var rng = random.new(seed), model = make_model(edit rng), proposals = List<Proposal>()
  var mover = Mover.new(model.demand, model.travel, model.posts, model.fleet, model.settings, 0)

  // Mistakes have their own numbers, so that adding a kind doesn't change the fixed exercises.
  var slips = random.new(~seed)
  for _ in 0..40 {
    make_mistake(edit slips, model, edit mover)
    check_agreement(model, mover)
    if mover.propose() is some(move) {
      check_promise(model, mover, move)
      last = move.backfill else move.lead
      proposals.push(Proposal {
        move,
        diverts_far_off: model.is_far_off(model.fleet[last.vehicle]),
      })
    }

    best = model.best_move()
    expect mover.propose() == best.map(legs => as_move(legs, model.gain(legs)))
    expect mover.held_back() is none  // These exercises set no limits.
    take_step(edit rng, edit model, edit mover, best)
  }

  proposals
}

test "the library agrees with the model in any exercise" (seed: Int) {
  _ = compare_exercise(seed, small_model)
}

test "it agrees in a fixed set of exercises, which has plenty of single moves and chains" {
  proposals = indexes(600).flat_map(seed => compare_exercise(seed, small_model))
  singles = proposals.filter(proposal => proposal.move.backfill is none)
  chains = proposals.filter(proposal => proposal.move.backfill is not none)
  expect singles.size > 1000 and singles.count(single => single.diverts_far_off) > 100
  expect chains.size > 100 and chains.count(chain => chain.diverts_far_off) > 10
}

test "it agrees on fleets of 25 to 69, and moves the later vehicles too" {
  set_time_limit(120s)
  proposals = indexes(40).flat_map(seed => compare_exercise(seed, large_model))
  expect proposals.count(proposal => proposal.move.lead.vehicle > 20) > 20
  expect proposals.any(proposal => proposal.move.backfill is not none)
}

fn with_random_limits(edit rng: random.Rng, settings: Settings) -> Settings {
  Settings {
    ..settings,
    settle_time: u32(rng.below(6)),
    urgent_threshold: u32(rng.below(12)),
    max_moves: u32(rng.below(5)),
  }
}

// Plays an exercise in which the demand keeps shifting and most moves are taken, so that crews run
// into the limits. Returns the moves that were held back.
fn compare_restless_exercise(seed: Int) -> List<HeldBack> {
  var rng = random.new(seed), model = small_model(edit rng), held_back = List<HeldBack>()
  var mover = Mover.new(model.demand, model.travel, model.posts, model.fleet, model.settings, 0)
  for round in 0..30 {
    model.demand = small_numbers(edit rng, model.demand.size, 12)
    mover.set_demand(model.demand)
    if round % 10 == 0 {
      model.settings = with_random_limits(edit rng, model.settings)
    }

    mover.set_settings(model.settings)

    best = model.best_move()
    expect mover.propose() == best.map(legs => as_move(legs, model.gain(legs)))
    if mover.propose() is some(move) { check_promise(model, mover, move) }

    expect mover.held_back() == model.held_back()
    if mover.held_back() is some(held) {
      check_promise(model, mover, held.move, is_held_back: true)
      held_back.push(held)
    }

    if rng.choice(model.every_move().filter(legs => model.is_worthwhile(legs))) is some(legs) {
      if model.limits_on(legs).first() is some(limit) {
        expect mover.accept(as_move(legs, 0)) fails limit
      }

      try_move(edit model, edit mover, legs, is_insisting: rng.chance(0.3))
    }

    any_move = random_move(edit rng, model)
    try_move(edit model, edit mover, any_move, is_insisting: true)

    take_step(edit rng, edit model, edit mover, best)
    check_agreement(model, mover)
  }

  held_back
}

test "it agrees about the limits in any restless exercise" (seed: Int) {
  _ = compare_restless_exercise(seed)
}

test "it agrees in a fixed set of restless exercises, which meets each limit often" {
  set_time_limit(120s)
  held_back = indexes(2000).flat_map(seed => compare_restless_exercise(seed))
  expect held_back.count(held => held.move.backfill is not none) > 20
  obstacles = held_back.map(held => held.obstacle)
  expect obstacles.count(obstacle => obstacle is :out_of_moves(_)) > 100
  expect obstacles.count(obstacle => obstacle is :sent_back(_)) > 100
  expect obstacles.count(obstacle => obstacle is :not_urgent(_)) > 100
}

// Tries to take a move back in both, and returns why that failed, if it did.
fn try_take_back(edit model: Model, edit mover: Mover) -> CannotTakeBack? {
  before = copy mover
  if model.why_not_take_back() is some(reason) {
    expect mover.take_back() fails reason
    expect mover == before
    return reason
  }

  mover.take_back()
  model.take_back()
  expect mover.uncovered() == before.uncovered()
  none
}

// Makes a move and takes it straight back. The model isn't told, so it has the earlier answers.
fn check_no_trace(model: Model, take mover: Mover, legs: [Leg]) {
  proposal = mover.propose()
  held_back = mover.held_back()
  mover.insist(as_move(legs, 0))
  mover.take_back()
  check_agreement(model, mover)
  expect mover.propose() == proposal and mover.held_back() == held_back
}

// Reports one of the latest move's vehicles as driving to its post, from any district.
fn report_progress(edit rng: random.Rng, edit model: Model, edit mover: Mover) {
  leg = rng.choice(model.latest?.legs else []) else return
  status = Status.driving(Drive { district: rng.below(model.demand.size), destination: leg.post })
  mover.report(leg.vehicle, status)
  model.report(leg.vehicle, status)
}

data Attempt { legs: List<Leg>, failure: CannotTakeBack? }

// Plays an exercise in which moves are often taken back, after a few other things have happened.
fn compare_hesitant_exercise(seed: Int) -> List<Attempt> {
  var rng = random.new(seed), model = small_model(edit rng), attempts = List<Attempt>()
  var mover = Mover.new(model.demand, model.travel, model.posts, model.fleet, model.settings, 0)
  for _ in 0..20 {
    model.demand = small_numbers(edit rng, model.demand.size, 12)
    model.settings = with_random_limits(edit rng, model.settings)
    mover.set_demand(model.demand)
    mover.set_settings(model.settings)
    expect mover.propose() == model.best_move().map(legs => as_move(legs, model.gain(legs)))
    expect mover.held_back() == model.held_back()

    if rng.choice(model.every_move().filter(legs => model.is_worthwhile(legs))) is some(legs) {
      check_no_trace(model, mover, legs)
      try_move(edit model, edit mover, legs, is_insisting: rng.chance(0.7))
    }

    for _ in 0..rng.below(6) {
      take_step(edit rng, edit model, edit mover, none)
      if rng.chance(0.3) { report_progress(edit rng, edit model, edit mover) }
    }

    make_mistake(edit rng, model, edit mover)
    if rng.chance(0.6) {
      legs = model.latest?.legs else []
      attempts.push(Attempt { legs, failure: try_take_back(edit model, edit mover) })
    }

    check_agreement(model, mover)
  }

  attempts
}

test "it agrees about taking back in any hesitant exercise" (seed: Int) {
  _ = compare_hesitant_exercise(seed)
}

test "it agrees in a fixed set of hesitant exercises, which meets each outcome often" {
  set_time_limit(120s)
  attempts = indexes(1500).flat_map(seed => compare_hesitant_exercise(seed))
  expect attempts.count(attempt => attempt.failure is none and attempt.legs.size == 1) > 1000
  expect attempts.count(attempt => attempt.failure is none and attempt.legs.size == 2) > 100
  failures = attempts.filter_map(attempt => attempt.failure)
  expect failures.count(failure => failure is :nothing_to_take_back) > 100
  expect failures.count(failure => failure is :unavailable(_)) > 100
  expect failures.count(failure => failure is :new_shift(_)) > 100
  expect failures.count(failure => failure is :too_late(_)) > 100
}
