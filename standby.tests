// The helpers that the parts' tests share, and then the tests of standby.stet itself. Each part's
// tests are beside it, and tests/ compares the whole library with a model.

import ./status { MealBreak }

// ---- Statuses and moves ----

fn meal(district: DistrictId, is_protected: Bool, ends_at: Seconds = 1800) -> Status {
  :on_break(MealBreak { district, is_protected, ends_at })
}

fn call_until(at: Seconds, district: DistrictId) -> Status { :on_call(Release { district, at }) }

fn driving(district: DistrictId, destination: DistrictId) -> Status {
  :driving(Drive { district, destination })
}

fn single(vehicle: VehicleId, post: DistrictId, gain: Int) -> Move {
  Move { lead: Leg { vehicle, post }, gain }
}

fn chain(lead: (VehicleId, DistrictId), backfill: (VehicleId, DistrictId), gain: Int) -> Move {
  Move { ..single(lead.0, lead.1, gain), backfill: Leg { vehicle: backfill.0, post: backfill.1 } }
}

// ---- Towns ----

// On the street below, a vehicle covers its own district and the one on each side.
const usual = Settings {
  response_time: 100,
  threshold: 10,
  max_drive: 400,
  lookahead: 300,
  tired_after: 3600,
  refusal_time: 600,
}

// Districts in a row, 100 seconds apart.
fn street(demand: [Demand], posts: [DistrictId], fleet: [Status]) -> Mover {
  size = demand.size
  travel = List.filled_by(size * size, at => u32((at / size - at % size).abs() * 100))
  Mover.new(demand, travel, posts, fleet, usual, 0)
}

// Post 6 is a gap. Vehicle 1 is needed at post 3, and vehicle 0 is spare, but 600 seconds away.
fn long_street() -> Mover {
  street([1, 0, 0, 90, 0, 0, 50], [0, 3, 6], [:idle(0), :idle(3)])
}

const limited = Settings {
  ..usual,
  response_time: 300,
  max_drive: 600,
  refusal_time: 900,
  settle_time: 900,
  urgent_threshold: 100,
  max_moves: 3,
}

// Four districts, each 400 seconds from the others.
fn square_with(
  demand: [Demand],
  fleet: [Status],
  posts: [DistrictId] = [0, 1, 2, 3],
  settings: Settings = limited,
) -> Mover {
  travel = List.filled_by(16, at => u32(if at / 4 == at % 4 { 60 } else { 400 }))
  Mover.new(demand, travel, posts, fleet, settings, 0)
}

// The square with a gap at post 1. Vehicle 0 is idle at 0, and vehicle 1 is off duty.
fn square(settings: Settings = limited) -> Mover {
  square_with([0, 50, 0, 0], [:idle(0), :off_duty], settings: settings)
}

// The square with a gap at post 2. Vehicle 1 is needed at post 1, and vehicle 0 is spare at post 0,
// but has too far to go.
fn square_needing_chain() -> Mover {
  var mover = square_with([0, 1000, 50, 0], [:idle(0), :idle(1)])
  mover.set_travel_time(0, 2, 800)
  mover
}

// ---- The square, after a move ----

// The square, just after vehicle 0 has been sent to post 1.
fn just_sent(settings: Settings = limited) -> Mover {
  var mover = square(settings)
  expect mover.accept_all() == [single(0, 1, 50)]
  mover.expect_crew(0, driving(0, 1), moves: 1, until: 900)
  mover
}

// The square, once vehicle 0 has been sent to post 1 and has arrived.
fn just_arrived(settings: Settings = limited) -> Mover {
  var mover = just_sent(settings)
  mover.report(0, :idle(1))
  mover
}

// The square, just after vehicle 0 has been sent to post 1 from a meal that ends at 1,800.
fn sent_from_meal() -> Mover {
  var mover = square()
  mover.set_demand([0, 150, 0, 0])
  mover.report(0, meal(0, false, 1800))
  mover.accept(single(0, 1, 150))
  mover
}

// The square, just after a chain of vehicle 1 from post 1 to 2, and vehicle 0 from 0 to 1.
fn chain_just_sent() -> Mover {
  var mover = square_needing_chain()
  expect mover.accept_all() == [chain((1, 2), (0, 1), 50)]
  mover
}

// The square, where vehicle 0 has arrived at post 1. At 60 the dispatcher has insisted on a chain
// of vehicle 1 from post 2 to 3, and vehicle 0 from 1 to 2.
fn chain_insisted_on() -> Mover {
  var mover = just_arrived()
  mover.set_travel_time(1, 3, 800)
  mover.report(1, :idle(2))
  mover.set_demand([0, 50, 500, 130])
  mover.expect_held_back(chain((1, 3), (0, 2), 80), :not_urgent(0))
  mover.advance_to(60)
  mover.insist(chain((1, 3), (0, 2), 80))
  mover
}

// ---- Things that the simulator does ----

fn Mover.accept_all(edit self) -> List<Move> {
  var moves = List<Move>()
  while @propose() is some(move) {
    @accept(move)
    moves.push(move)
  }

  moves
}

// Changes the time from one district to another, in that direction only.
fn Mover.set_travel_time(edit self, from: DistrictId, to: DistrictId, time: Seconds) {
  var travel = copy @town.travel
  travel[from * @town.size() + to] = time
  @set_travel(travel)
}

// Keeps a crew on a call for this long, and then puts it back.
fn Mover.work(edit self, vehicle: VehicleId, time: Seconds) {
  before = @crews[vehicle].status
  @report(vehicle, :on_call(none))
  @advance_to(@now + time)
  @report(vehicle, before)
}

// ---- Expectations ----

fn Mover.expect_crew(self, vehicle: VehicleId, status: Status, moves: Int, until: Int?) {
  expect @status(vehicle) == status
  expect @move_count(vehicle) == moves and @settling_until(vehicle) == until
}

// Expects that there's no proposal, and that this move is held back for the reason `accept` gives.
fn Mover.expect_held_back(edit self, move: Move, obstacle: Obstacle) {
  expect @propose() is none and @held_back() == HeldBack { move, obstacle }
  expect @accept(move) fails obstacle
}

// Expects that taking back fails for this reason, and changes nothing.
fn Mover.expect_no_take_back(edit self, reason: CannotTakeBack) {
  before = copy self
  expect @take_back() fails reason
  expect self == before
}

// ---- Input and the clock ----

test "a status that names a district off the map is refused" {
  bad = each(-1, 2)
  status =
    each(Status.idle(bad), driving(bad, 0), driving(0, bad), meal(bad, true), call_until(9, bad))
  expect street([1, 1], [], [:off_duty, status]) fails BadInput.unknown_district(bad)

  var mover = street([1, 1], [], [:idle(0)])
  expect mover.report(0, status) fails :unknown_district(bad)
  expect mover.status(0) == :idle(0)
}

test "a vehicle that isn't in the fleet is refused" {
  bad = each(-1, 1)
  var mover = street([1, 1], [], [:idle(0)])
  expect mover.report(bad, :off_duty) fails :unknown_vehicle(bad)
  expect mover.status(bad) is none
}

test "a bad vehicle is named before a bad place, and a drive's district before its destination" {
  var mover = square_with([0, 50, 0, 0], [:idle(0)])
  expect mover.report(5, :idle(7)) fails :unknown_vehicle(5)
  expect mover.refuse(:leg(Leg { vehicle: 5, post: 7 })) fails :unknown_vehicle(5)
  expect mover.report(0, driving(8, 7)) fails :unknown_district(8)
}

test "a new exercise's travel times are checked first, then its posts, and then its fleet" {
  demand: List<Demand> = [0, 50, 0, 0]
  travel = square().town.travel
  expect Mover.new(demand, travel[..15], [9, 8], [:idle(7)], limited, 0) fails :wrong_travel_count
  expect Mover.new(demand, travel, [9, 8], [:idle(7)], limited, 0) fails :unknown_district(9)
  expect Mover.new(demand, travel, [0], [:idle(7)], limited, 0) fails :unknown_district(7)
}

test "the clock can't go back, and works to the end of its range" {
  var mover = street([0, 0, 0, 50], [3], [:idle(0), call_until(u32.max_value(), 3)])
  mover.advance_to(u32.max_value() - 1)
  expect mover.advance_to(0) fails :clock_went_back
  expect mover.propose() is none
}

test "calls and driving add to a workload, breaks pay it back, and a new shift clears it" {
  var mover = street([1], [0], [:idle(0)])
  shift: List<(Status, Seconds, Seconds)> = [
    (:on_call(none), 900, 900),
    (:idle(0), 500, 900),
    (driving(0, 0), 100, 1000),
    (meal(0, false), 300, 700),
    (meal(0, true), 1800, 0),
    (:on_call(none), 60, 60),
    (:off_duty, 0, 0),
  ]

  for (status, time, workload) in shift {
    mover.report(0, status)
    mover.advance_to(mover.now + time)
    expect mover.workload(0) == workload
  }
}
