import ./status { MealBreak }

// On the street below, a vehicle covers its own district and the one on each side.
const usual = Settings {
  response_time: 100,
  threshold: 10,
  max_drive: 400,
  lookahead: 300,
  tired_after: 3600,
  refusal_time: 600,
}

// Districts in a row, 100 seconds apart.
fn street(demand: [Demand], posts: [DistrictId], fleet: [Status]) -> Mover {
  size = demand.size
  travel = List.filled_by(size * size, at => u32((at / size - at % size).abs() * 100))
  Mover.new(demand, travel, posts, fleet, usual, 0)
}

fn meal(district: DistrictId, is_protected: Bool, ends_at: Seconds = 1800) -> Status {
  :on_break(MealBreak { district, is_protected, ends_at })
}

fn call_until(at: Seconds, district: DistrictId) -> Status { :on_call(Release { district, at }) }

fn driving(district: DistrictId, destination: DistrictId) -> Status {
  :driving(Drive { district, destination })
}

test "the uncovered list follows a vehicle's status" {
  var mover = street([1; 5], [], [:idle(0), :idle(3)])
  expect mover.uncovered() == []
  mover.report(1, :on_call(none))
  expect mover.uncovered() == [2, 3, 4]
  mover.report(1, :idle(4))
  expect mover.uncovered() == [2]
}

test "only an available vehicle covers anything" {
  busy = each(Status.off_duty, call_until(0, 1), meal(1, true))
  expect street([1; 3], [], [busy]).uncovered() == [0, 1, 2]
  expect street([1; 3], [], [meal(1, false)]).uncovered() == []
}

test "a vehicle on its way covers from where it is now" {
  expect street([1; 5], [4], [driving(0, 4)]).uncovered() == [2, 3, 4]
}

test "a district with no demand is still listed" {
  expect street([0, 0], [], []).uncovered() == [0, 1]
  expect street([], [], [:off_duty]).uncovered() == []
}

test "new travel times and settings change what's covered" {
  var mover = street([1, 1], [], [:idle(0)])
  mover.set_travel([0, 101, 0, 0])
  expect mover.uncovered() == [1]
  mover.set_settings(Settings { ..usual, response_time: no_route })
  expect mover.uncovered() == []
  mover.set_travel([0, no_route, 0, 0])
  expect mover.uncovered() == [1]
}

test "a status that names a district off the map is refused" {
  bad = each(-1, 2)
  status =
    each(Status.idle(bad), driving(bad, 0), driving(0, bad), meal(bad, true), call_until(9, bad))
  expect street([1, 1], [], [:off_duty, status]) fails BadInput.unknown_district(bad)

  var mover = street([1, 1], [], [:idle(0)])
  expect mover.report(0, status) fails :unknown_district(bad)
  expect mover.status(0) == :idle(0)
}

test "a vehicle that isn't in the fleet is refused" {
  bad = each(-1, 1)
  var mover = street([1, 1], [], [:idle(0)])
  expect mover.report(bad, :off_duty) fails :unknown_vehicle(bad)
  expect mover.status(bad) is none
}

fn single(vehicle: VehicleId, post: DistrictId, gain: Int) -> Move {
  Move { lead: Leg { vehicle, post }, gain }
}

test "a spare vehicle is sent to the gap that a call leaves" {
  var mover = street([9; 6], [1, 4], [:idle(1), :idle(1), :idle(4)])
  expect mover.propose() is none
  mover.report(2, :on_call(none))
  expect mover.propose() == single(0, 4, 27)
}

test "a gain has to pass the threshold, and not just meet it" {
  expect street([0, 0, 0, 10], [3], [:idle(0)]).propose() is none
  expect street([0, 0, 0, 11], [3], [:idle(0)]).propose() == single(0, 3, 11)
}

test "what a vehicle leaves behind counts against its move" {
  expect street([20, 0, 0, 30], [3], [:idle(0)]).propose() is none
  expect street([19, 0, 0, 30], [3], [:idle(0)]).propose() == single(0, 3, 11)
}

test "a district that stays within reach is neither gained nor lost" {
  expect street([0, 500, 0, 30], [2], [:idle(0)]).propose() == single(0, 2, 30)
}

test "a crew that isn't available stays put, however much is at stake" {
  busy = each(Status.off_duty, :on_call(none), call_until(0, 0), meal(0, true), meal(0, true, 0))
  expect street([0, 0, 0, 4_000_000_000], [3], [busy]).propose() is none
}

test "no drive is longer than the limit" {
  expect street([0, 0, 0, 0, 0, 50], [4], [:idle(0)]).propose() == single(0, 4, 50)
  expect street([0, 0, 0, 0, 0, 50], [5], [:idle(0)]).propose() is none
}

test "no second vehicle is sent where one is already going" {
  expect street([0, 0, 0, 50], [3], [driving(0, 3), :idle(0)]).propose() is none
}

test "a vehicle on its way can be diverted, from where it is now" {
  expect street([0, 0, 0, 0, 0, 0, 50], [0, 6], [driving(2, 0)]).propose() == single(0, 6, 50)
}

test "the greatest gain wins, and then the shortest drive" {
  expect street([0, 0, 0, 20, 0, 1], [2, 4], [:idle(0)]).propose() == single(0, 4, 21)
  expect street([0, 0, 0, 20, 0, 0], [4, 2], [:idle(0), :idle(1)]).propose() == single(1, 2, 20)
}

fn Mover.accept_all(edit self) -> List<Move> {
  var moves = List<Move>()
  while @propose() is some(move) {
    @accept(move)
    moves.push(move)
  }

  moves
}

test "accepted moves close one gap after another" {
  var mover = street([30, 0, 0, 0, 0, 0, 50], [0, 6], [:idle(3), :idle(3), :idle(3)])
  expect mover.accept_all() == [single(0, 6, 50), single(1, 0, 30)]
  expect [0, 1, 2].map(id => mover.status(id)) == [driving(3, 6), driving(3, 0), :idle(3)]

  // Nobody has got there yet.
  expect mover.uncovered() == [0, 1, 5, 6]
}

test "an accepted vehicle sets off from where it is, whatever it was doing" {
  var mover =
    street([0, 0, 0, 0, 50], [0, 4], [each(Status.idle(1), driving(1, 0), meal(1, false))])
  expect mover.accept_all() == [single(0, 4, 50)]
  expect mover.status(0) == driving(1, 4)
  expect mover.uncovered() == [3, 4]
}

test "a move can't be accepted once its crew is busy" {
  var mover = street([0, 0, 0, 50], [3], [:idle(0)])
  move = mover.propose() else panic("there's a gap")
  busy = each(Status.on_call(none), meal(0, true), :off_duty)
  mover.report(0, busy)
  expect mover.accept(move) fails :unavailable(0)
  expect mover.status(0) == busy
}

test "a move can't be accepted once it's no longer worth making" {
  var mover = street([0, 0, 0, 50], [3], [:idle(0)])
  move = mover.propose() else panic("there's a gap")
  mover.set_demand([0, 0, 0, 10])
  expect mover.accept(move) fails :too_little_gain
  mover.set_demand([0, 0, 0, 11])
  mover.accept(move)
}

test "a move that was never proposed is held to the same rules" {
  var mover = street([0, 0, 0, 0, 0, 50], [0, 5], [:idle(0)])
  expect mover.accept(single(0, 5, 50)) fails :too_far(0)
  (vehicle, post) = each((-1, 5), (1, 5), (0, -1), (0, 6), (0, 4), (0, 0))
  expect mover.accept(single(vehicle, post, 50)) fails :not_a_move
}

fn chain(lead: (VehicleId, DistrictId), backfill: (VehicleId, DistrictId), gain: Int) -> Move {
  Move { ..single(lead.0, lead.1, gain), backfill: Leg { vehicle: backfill.0, post: backfill.1 } }
}

// Post 6 is a gap. Vehicle 1 is needed at post 3, and vehicle 0 is spare, but 600 seconds away.
fn long_street() -> Mover {
  street([1, 0, 0, 90, 0, 0, 50], [0, 3, 6], [:idle(0), :idle(3)])
}

test "two vehicles go a short way each when one would have too far to go" {
  var mover = long_street()
  expect mover.accept_all() == [chain((1, 6), (0, 3), 49)]
  expect mover.status(0) == driving(0, 3) and mover.status(1) == driving(3, 6)
}

test "a second crew isn't disturbed when one can do the job" {
  var mover = long_street()
  mover.set_settings(Settings { ..usual, max_drive: 600 })
  expect mover.propose() == single(0, 6, 49)
}

test "a chain only backfills a post" {
  expect street([1, 0, 0, 90, 0, 0, 50], [0, 6], [:idle(0), :idle(3)]).propose() is none
}

test "if either crew becomes busy, no part of a chain is carried out" {
  var mover = long_street()
  (busy, other, base) = each((0, 1, 3), (1, 0, 0))
  mover.report(busy, :on_call(none))
  expect mover.accept(chain((1, 6), (0, 3), 49)) fails Obstacle.unavailable(busy)
  expect mover.status(other) == :idle(base)
}

test "a chain's legs have to join up" {
  var mover = long_street()
  expect mover.accept(chain((1, 6), each((1, 0), (1, 3)), 49)) fails :not_a_move
  mover.report(1, :idle(4))
  expect mover.accept(chain((1, 6), (0, 3), 49)) fails :not_a_move
}

// Closes the street between this district and the one before it.
fn Mover.close_bridge(edit self, bridge: DistrictId) {
  size = @town.size()
  travel = List.filled_by(size * size, at => {
    if (at / size < bridge) == (at % size < bridge) { @town.travel[at] } else { no_route }
  })

  @set_travel(travel)
}

test "another vehicle is sent when a closed road cuts off the first" {
  var mover = street([0, 0, 0, 0, 1000, 0, 0, 0, 0], [4], [:idle(1), :idle(8)])
  expect mover.accept_all() == [single(0, 4, 1000)]
  mover.close_bridge(3)
  expect mover.accept_all() == [single(1, 4, 1000)]
}

test "a district isn't abandoned to a vehicle that can't get there" {
  var mover = street([0, 0, 0, 0, 1000, 0, 0, 0, 11], [4, 8], [driving(1, 4), :idle(4)])
  move = mover.propose() else panic("vehicle 1 is about to be relieved")
  mover.close_bridge(3)
  expect mover.propose() is none
  expect mover.accept(move) fails :too_little_gain
}

test "what a vehicle that's cut off covers is neither a gap nor free to give up" {
  var mover = street([0, 0, 0, 1000, 0, 0, 11], [0, each(4, 6)], [driving(3, 0)])
  mover.close_bridge(2)
  expect mover.propose() is none
}

test "a chain takes over where a vehicle is cut off, and not where it was going" {
  var mover = street([0, 0, 0, 0, 0, 90, 0, 0, 50], [0, 5, 8], [:idle(2), driving(5, 0)])
  mover.close_bridge(1)
  expect mover.accept_all() == [chain((1, 8), (0, 5), 50)]
}

// A town of three districts with posts, and a hospital in district 3 that's two hours from them.
fn hospital_town(fleet: [Status]) -> Mover {
  travel: List<Seconds> = [
    60, 400, 800, 7200,
    400, 60, 400, 7200,
    800, 400, 60, 7200,
    7200, 7200, 7200, 60,
  ]

  settings = Settings { ..usual, response_time: 300, max_drive: 600 }
  Mover.new([11, 1000, 50, 0], travel, [0, 1, 2], fleet, settings, 0)
}

// The hospital town, except that from the hospital, post 1 is just too far, and post 2 is near
// enough to be sent to.
fn short_cut_town(fleet: [Status]) -> Mover {
  var mover = hospital_town(fleet)
  mover.set_travel_time(3, 1, 601)
  mover.set_travel_time(3, 2, 400)
  mover
}

test "a gap isn't left open for a vehicle that's far off" {
  var mover = hospital_town([driving(3, 1), :idle(0)])
  expect mover.uncovered() == [1, 2]
  expect mover.accept_all() == [single(1, 1, 989)]
  expect mover.uncovered() == [1, 2]
}

test "a district isn't abandoned to a vehicle that's far off" {
  var mover = hospital_town([driving(3, 1), :idle(1)])
  expect mover.propose() is none
  expect mover.accept(single(1, 2, 50)) fails :too_little_gain
}

test "far off means more than max_drive, by the latest times and settings" {
  var mover = hospital_town([driving(3, 1), :idle(0)])
  mover.set_travel_time(3, 1, 600)
  expect mover.propose() is none
  mover.set_travel_time(3, 1, 601)
  expect mover.propose() == single(1, 1, 989)
  mover.set_settings(Settings { ..mover.settings, max_drive: 601 })
  expect mover.propose() is none
}

test "a vehicle that the library sent can become far off, until it's reported nearer" {
  var mover = street([0, 0, 0, 0, 0, 0, 50], [6], [:idle(2), :idle(2)])
  expect mover.accept_all() == [single(0, 6, 50)]
  mover.report(0, driving(1, 6))
  expect mover.propose() == single(1, 6, 50)
  mover.report(0, driving(2, 6))
  expect mover.propose() is none
}

test "diverting a far-off vehicle loses its destination, unless another covers that" {
  var mover = short_cut_town([driving(3, 1)])
  expect mover.propose() is none
  expect mover.accept(single(0, 2, 50)) fails :too_little_gain
  expect mover.accept(single(0, 1, 1000)) fails :not_a_move
  expect short_cut_town([driving(3, 1), :idle(1)]).propose() == single(0, 2, 50)
}

test "no returning crew or other far-off vehicle excuses the loss from diverting one" {
  other = each(call_until(60, 1), meal(1, true, 60), driving(3, 1))
  expect short_cut_town([driving(3, 1), other]).propose() is none
}

test "what a diverted far-off vehicle will reach from its new post is gained, and not lost" {
  expect street([0, 0, 0, 0, 0, 30, 7], [4], [driving(0, 6)]).propose() == single(0, 4, 23)
}

test "a far-off vehicle can't lead a chain" {
  var mover = short_cut_town([driving(3, 1), :idle(0)])
  expect mover.accept(chain((0, 2), (1, 1), 39)) fails :not_a_move
  expect mover.accept_all() == [single(1, 1, 989), single(0, 2, 50)]
}

test "a chain that a far-off vehicle leads is not a move, whatever else is in its way" {
  var mover = short_cut_town([driving(3, 1), each(Status.idle(0), :on_call(none))])
  expect mover.accept(chain((0, each(0, 2)), (1, 1), 39)) fails :not_a_move
}

test "a far-off vehicle can be a chain's backfill" {
  var mover = hospital_town([driving(3, 0), :idle(1)])
  mover.set_travel_time(3, 1, 400)
  expect mover.propose() == chain((1, 2), (0, 1), 39)
}

test "where it is, a far-off vehicle counts only in the uncovered list" {
  far_off = hospital_town([driving(1, 3)])
  var cut_off = copy far_off
  cut_off.set_travel_time(1, 3, no_route)
  expect far_off.propose() == single(0, 1, 1000)
  expect cut_off.propose() is none
  expect far_off.uncovered() == [0, 2, 3] and cut_off.uncovered() == [0, 2, 3]
}

test "a gap is left to a crew that's about to be free, until that crew is overdue" {
  var mover = street([0, 0, 0, 50], [3], [:idle(0), each(call_until(1000, 3), meal(3, true, 1000))])
  for (now, is_waiting) in [(699, false), (700, true), (1000, true), (1001, false)] {
    mover.advance_to(u32(now))
    expect mover.propose() == if is_waiting { none } else { single(0, 3, 50) }
    expect mover.uncovered() == [2, 3]
  }
}

test "a move earns only what the returning crew won't cover" {
  mover = street([0, 0, 0, 20, 0, 50], [4], [:idle(0), call_until(60, 5)])
  expect mover.propose() == single(0, 4, 20)
}

test "a district isn't abandoned on the promise of a crew that's still busy" {
  expect street([90, 0, 0, 50], [3], [:idle(0), call_until(60, 0)]).propose() is none
}

test "the clock can't go back, and works to the end of its range" {
  var mover = street([0, 0, 0, 50], [3], [:idle(0), call_until(u32.max_value(), 3)])
  mover.advance_to(u32.max_value() - 1)
  expect mover.advance_to(0) fails :clock_went_back
  expect mover.propose() is none
}

// Keeps a crew on a call for this long, and then puts it back.
fn Mover.work(edit self, vehicle: VehicleId, time: Seconds) {
  before = @crews[vehicle].status
  @report(vehicle, :on_call(none))
  @advance_to(@now + time)
  @report(vehicle, before)
}

test "calls and driving add to a workload, breaks pay it back, and a new shift clears it" {
  var mover = street([1], [0], [:idle(0)])
  shift: List<(Status, Seconds, Seconds)> = [
    (:on_call(none), 900, 900),
    (:idle(0), 500, 900),
    (driving(0, 0), 100, 1000),
    (meal(0, false), 300, 700),
    (meal(0, true), 1800, 0),
    (:on_call(none), 60, 60),
    (:off_duty, 0, 0),
  ]

  for (status, time, workload) in shift {
    mover.report(0, status)
    mover.advance_to(mover.now + time)
    expect mover.workload(0) == workload
  }
}

test "a rested crew goes in place of a tired one that's nearer" {
  var mover = street([0, 0, 0, 0, 50], [4], [:idle(0), :idle(2)])
  mover.work(1, 3600)
  expect mover.propose() == single(1, 4, 50)
  mover.work(1, 1)
  expect mover.propose() == single(0, 4, 50)
}

test "two rested crews go in place of a tired one" {
  var mover = street([1, 0, 0, 90, 0, 0, 0, 50], [3, 7], [:idle(0), :idle(3), :idle(5)])
  mover.work(2, 4000)
  expect mover.propose() == chain((1, 7), (0, 3), 49)
}

test "a tired crew goes if nobody else can" {
  var mover = street([0, 0, 0, 50], [3], [:idle(0)])
  mover.work(0, 4000)
  expect mover.propose() == single(0, 3, 50)
}

test "an unprotected meal is interrupted only if nobody else can go" {
  var mover = street([0, 0, 0, 0, 50], [4], [:idle(0), meal(2, false)])
  expect mover.propose() == single(0, 4, 50)
  mover.report(0, :off_duty)
  expect mover.propose() == single(1, 4, 50)
}

test "of two crews at one post, the fresher goes" {
  var mover = street([0, 0, 0, 50], [3], [:idle(0), :idle(0)])
  mover.work(0, 1)
  expect mover.propose() == single(1, 3, 50)
}

test "a refusal rules out a leg, a vehicle or a post, and the next best is proposed" {
  (refusal, next) = each(
    (Refusal.leg(Leg { vehicle: 1, post: 4 }), single(1, 5, 50)),
    (Refusal.vehicle(1), single(0, 4, 50)),
    (Refusal.post(4), single(1, 5, 50)),
  )

  var mover = street([0, 0, 0, 0, 0, 50], [4, 5], [:idle(0), :idle(2)])
  expect mover.propose() == single(1, 4, 50)
  mover.refuse(refusal)
  expect mover.propose() == next
  expect mover.accept(single(1, 4, 50)) fails :refused(Leg { vehicle: 1, post: 4 })
}

test "a refusal holds for its whole time, even across a call, and then lapses" {
  var mover = street([0, 0, 0, 50], [3], [:idle(0)])
  mover.advance_to(50)
  mover.refuse(:vehicle(0))
  mover.work(0, 600)
  expect mover.propose() is none
  mover.advance_to(651)
  expect mover.propose() == single(0, 3, 50)
}

test "refusing again starts the time again" {
  var mover = street([0, 0, 0, 50], [3], [:idle(0)])
  mover.refuse(:post(3))
  mover.advance_to(500)
  mover.refuse(:post(3))
  mover.advance_to(1100)
  expect mover.propose() is none
}

test "refusing again never cuts a refusal short" {
  var mover = street([0, 0, 0, 50], [3], [:idle(0)])
  mover.refuse(:post(3))
  mover.set_settings(Settings { ..usual, refusal_time: 10 })
  mover.refuse(:post(3))
  mover.advance_to(600)
  expect mover.propose() is none
}

test "a refusal keeps the length that was set when it was made" {
  var mover = street([0, 0, 0, 50], [3], [:idle(0)])
  mover.refuse(:post(3))
  mover.set_settings(Settings { ..usual, refusal_time: each(u32(0), 9000) })
  mover.advance_to(600)
  expect mover.propose() is none
  mover.advance_to(601)
  expect mover.propose() == single(0, 3, 50)
}

test "a refusal that outlasts the clock's range doesn't wrap around" {
  var mover = street([0, 0, 0, 50], [3], [:idle(0)])
  mover.advance_to(u32.max_value() - 1)
  mover.refuse(:post(3))
  mover.advance_to(u32.max_value())
  expect mover.propose() is none
}

test "a refusal applies to a chain's backfill too" {
  var mover = long_street()
  mover.refuse(each(Refusal.leg(Leg { vehicle: 0, post: 3 }), :vehicle(0), :post(3)))
  expect mover.propose() is none
}

test "a refusal of something that doesn't exist is an error" {
  var mover = long_street()
  expect mover.refuse(
    each(Refusal.vehicle(2), :leg(Leg { vehicle: 2, post: 3 }))
  ) fails :unknown_vehicle(2)
  expect mover.refuse(each(Refusal.post(1), :leg(Leg { vehicle: 0, post: 1 }))) fails :unknown_post(
    1
  )
}

const limited = Settings {
  ..usual,
  response_time: 300,
  max_drive: 600,
  settle_time: 900,
  urgent_threshold: 100,
  max_moves: 3,
}

// Four districts with posts, 400 seconds apart. Vehicle 0 is idle at 0, and vehicle 1 is off duty.
fn square(settings: Settings = limited) -> Mover {
  travel = List.filled_by(16, at => u32(if at / 4 == at % 4 { 60 } else { 400 }))
  Mover.new([0, 50, 0, 0], travel, [0, 1, 2, 3], [:idle(0), :off_duty], settings, 0)
}

// The square, once vehicle 0 has been sent to post 1 and has arrived.
fn just_arrived(settings: Settings = limited) -> Mover {
  var mover = just_sent(settings)
  mover.report(0, :idle(1))
  mover
}

// Changes the time from one district to another, in that direction only.
fn Mover.set_travel_time(edit self, from: DistrictId, to: DistrictId, time: Seconds) {
  var travel = copy @town.travel
  travel[from * @town.size() + to] = time
  @set_travel(travel)
}

// Expects that there's no proposal, and that this move is held back for the reason `accept` gives.
fn Mover.expect_held_back(edit self, move: Move, obstacle: Obstacle) {
  expect @propose() is none and @held_back() == HeldBack { move, obstacle }
  expect @accept(move) fails obstacle
}

test "a move counts for each of its crews, whatever the settings" {
  var mover = long_street()
  expect mover.move_count(0) == 0 and mover.move_count(each(-1, 2)) is none
  expect mover.accept_all() == [chain((1, 6), (0, 3), 49)]
  expect mover.move_count(0) == 1 and mover.move_count(1) == 1
}

test "only going off duty clears a move count, and no report adds to one" {
  var mover = just_arrived()
  for status in [driving(1, 2), :on_call(none), meal(2, true), meal(2, false), :idle(2)] {
    mover.report(0, status)
    expect mover.move_count(0) == 1
  }

  mover.report(0, :off_duty)
  expect mover.move_count(0) == 0
}

test "a crew that's out of moves stays put until its next shift, or a higher allowance" {
  var mover = just_arrived(Settings { ..limited, max_moves: 1 })
  mover.advance_to(901)
  mover.set_demand([0, 50, 1000, 0])
  mover.expect_held_back(single(0, 2, 950), :out_of_moves(0))
  if each(true, false) {
    mover.report(0, :off_duty)
    mover.report(0, :idle(1))
  } else {
    mover.set_settings(Settings { ..limited, max_moves: each(u32(0), 2) })
  }

  expect mover.propose() == single(0, 2, 950)
}

test "a crew that's out of moves still covers its districts" {
  var mover = just_arrived(Settings { ..limited, max_moves: 1 })
  mover.report(1, :idle(3))
  expect mover.uncovered() == [0, 2] and mover.propose() is none
}

test "a move leaves its crew settling for the time that was set, last second included" {
  var mover = just_arrived()
  expect mover.move_count(0) == 1 and mover.settling_until(each(-1, 1, 2)) is none
  mover.set_settings(Settings { ..limited, settle_time: each(u32(0), 60, 9000) })
  mover.advance_to(900)
  expect mover.settling_until(0) == 900
  mover.advance_to(901)
  expect mover.settling_until(0) is none
}

test "a further move restarts settling with the latest setting, even a lower one" {
  (settle_time, until) = each<(Seconds, Int?)>((900, 1400), (60, 560), (0, none))
  var mover = just_arrived()
  mover.set_settings(Settings { ..limited, settle_time })
  mover.advance_to(500)
  mover.set_demand([0, 50, 200, 0])
  expect mover.accept_all() == [single(0, 2, 150)]
  expect mover.settling_until(0) == until
}

test "of reports, only a call or going off duty ends settling, and none starts it" {
  var mover = just_arrived()
  for status in [driving(1, 2), meal(2, true), meal(2, false), :idle(2)] {
    mover.report(0, status)
    expect mover.settling_until(0) == 900
  }

  mover.report(0, each(Status.off_duty, :on_call(none), call_until(60, 1)))
  mover.report(0, driving(1, 2))
  expect mover.settling_until(0) is none
}

test "settling that outlasts the clock's range doesn't wrap around" {
  var mover = square()
  mover.advance_to(u32.max_value() - 1)
  mover.accept(single(0, 1, 50))
  mover.advance_to(u32.max_value())
  expect mover.settling_until(0) == Int(u32.max_value()) + 899
}

test "a crew isn't sent back to any post that it has left in this spell of settling" {
  var mover = just_arrived()
  mover.advance_to(500)
  mover.set_demand([0, 50, 200, 0])
  expect mover.accept_all() == [single(0, 2, 150)]
  mover.advance_to(1400)
  mover.set_demand([1000, 50, 200, 0])
  mover.expect_held_back(single(0, 0, 800), :sent_back(0))
  mover.advance_to(1401)
  expect mover.propose() == single(0, 0, 800)
}

test "a new spell of settling forgets the posts of the last one" {
  (now, proposal) = each<(Seconds, Move?)>((900, none), (901, single(0, 0, 800)))
  var mover = just_arrived()
  mover.advance_to(now)
  mover.set_demand([0, 50, 200, 0])
  expect mover.accept_all() == [single(0, 2, 150)]
  mover.set_demand([1000, 50, 200, 0])
  expect mover.propose() == proposal
}

test "a crew can be sent back after a call, but not after a break" {
  var mover = just_arrived()
  mover.set_demand([90, 50, 0, 0])
  mover.report(0, meal(1, true))
  mover.report(0, :idle(1))
  mover.expect_held_back(single(0, 0, 40), :sent_back(0))
  mover.report(0, :on_call(none))
  mover.report(0, :idle(1))
  expect mover.propose() == single(0, 0, 40)
  expect mover.settling_until(0) is none and mover.move_count(0) == 1
}

test "a move takes a driving vehicle from its destination, even one that's far off or cut off" {
  var mover = square()
  mover.set_travel_time(0, 3, each(u32(400), 601, no_route))
  mover.report(0, driving(0, 3))
  expect mover.accept_all() == [single(0, 1, 50)]
  mover.report(0, :idle(1))
  mover.set_demand([500, 50, 0, 1000])
  expect mover.accept(single(0, 3, 950)) fails :sent_back(0)
  expect mover.propose() == single(0, 0, 450)
}

test "a chain closes a gap that its second vehicle can't be sent back to" {
  var mover = just_arrived()
  mover.report(1, :idle(2))
  mover.set_demand([400, 50, 500, 0])
  expect mover.accept_all() == [chain((1, 0), (0, 2), 350)]
}

test "a settled crew goes before a settling one, and that before one at a meal" {
  var mover = just_arrived()
  mover.report(1, :idle(3))
  mover.set_demand([0, 50, 300, 270])
  expect mover.propose() == single(1, 2, 30)
  mover.report(1, meal(0, false))
  mover.set_demand([0, 50, 300, 0])
  expect mover.propose() == single(0, 2, 250)
  mover.set_settings(Settings { ..limited, max_moves: 1 })
  expect mover.propose() == single(1, 2, 300)
}

test "a settling crew is moved only for a gain that passes the urgent threshold" {
  var mover = just_arrived()
  mover.set_demand([0, 50, 150, 0])
  mover.expect_held_back(single(0, 2, 100), :not_urgent(0))
  expect mover.accept(single(0, 2, 9999)) fails :not_urgent(0)
  expect mover.uncovered() == [0, 2, 3]
  mover.set_demand([0, 50, 151, 0])
  expect mover.propose() == single(0, 2, 101) and mover.held_back() is none

  mover.set_demand([0, 50, 150, 0])
  mover.set_settings(Settings { ..limited, settle_time: 60 })
  mover.advance_to(900)
  expect mover.propose() is none
  mover.advance_to(901)
  expect mover.propose() == single(0, 2, 100)
}

test "a tired crew is moved only for a gain that passes the urgent threshold" {
  (free_at, proposal) = each<(Seconds, Move?)>((3600, single(0, 1, 100)), (3601, none))
  var mover = square()
  mover.set_demand([0, 100, 0, 0])
  mover.work(0, free_at)
  expect mover.propose() == proposal
  if proposal is none { mover.expect_held_back(single(0, 1, 100), :not_urgent(0)) }
  mover.set_settings(Settings { ..limited, urgent_threshold: 0 })
  expect mover.propose() == single(0, 1, 100)
}

test "a crew at a meal is moved only for a gain that passes the urgent threshold" {
  var mover = square()
  mover.report(0, meal(0, false))
  mover.expect_held_back(single(0, 1, 50), :not_urgent(0))
  mover.set_demand([0, 101, 0, 0])
  expect mover.propose() == single(0, 1, 101)
}

test "an urgent gain still has to pass the ordinary threshold" {
  var mover = just_arrived()
  mover.set_settings(Settings { ..limited, threshold: 150 })
  mover.set_demand([0, 50, 200, 0])
  expect mover.propose() is none
  expect mover.accept(single(0, 2, 150)) fails :too_little_gain
}

test "the limits come after the other obstacles, in their order, and the lead's first" {
  // Vehicle 1 is at a meal at post 0, which vehicle 0 has just left.
  var mover = just_arrived()
  mover.report(1, meal(0, false))
  mover.set_demand([0, 50, 90, 0])
  expect mover.accept(chain((0, 2), (1, 1), 90)) fails :not_urgent(0)
  expect mover.accept(chain((1, 2), (0, 0), 40)) fails :sent_back(0)
  mover.set_settings(Settings { ..limited, max_moves: 1 })
  expect mover.accept(chain((1, 2), (0, 0), 40)) fails :out_of_moves(0)
  expect mover.accept(chain((0, 3), (1, 1), 0)) fails :too_little_gain
  mover.refuse(:vehicle(1))
  expect mover.accept(chain((0, 2), (1, 1), 90)) fails :refused(Leg { vehicle: 1, post: 1 })
}

test "the dispatcher can insist on a move that's beyond a crew's allowance" {
  var mover = just_arrived(Settings { ..limited, max_moves: 1 })
  mover.advance_to(901)
  mover.set_demand([0, 50, 1000, 0])
  mover.insist(single(0, 2, 950))
  expect mover.status(0) == driving(1, 2)
  expect mover.move_count(0) == 2 and mover.settling_until(0) == 1801

  mover.report(0, :off_duty)
  mover.report(0, :idle(1))
  expect mover.move_count(0) == 0 and mover.settling_until(0) is none
  expect mover.propose() == single(0, 2, 950)
}

test "a crew that the dispatcher sends back isn't then sent forth again" {
  var mover = just_arrived()
  mover.set_demand([1000, 50, 0, 0])
  mover.insist(single(0, 0, 950))
  mover.set_demand([0, 1000, 0, 0])
  expect mover.accept(single(0, 1, 1000)) fails :sent_back(0)
}

test "insisting on a chain counts for both crews, and leaves both settling" {
  mover = chain_insisted_on()
  mover.expect_crew(0, driving(1, 2), moves: 2, until: 960)
  mover.expect_crew(1, driving(2, 3), moves: 1, until: 960)
}

test "insisting doesn't get past a refusal or the threshold" {
  var mover = just_arrived()
  mover.set_demand([0, 50, 150, 0])
  mover.refuse(:post(2))
  expect mover.propose() is none and mover.held_back() is none
  expect mover.insist(single(0, 2, 100)) fails :refused(Leg { vehicle: 0, post: 2 })
  expect mover.move_count(0) == 1
  expect mover.insist(single(0, 3, 100)) fails :too_little_gain
  expect mover.move_count(0) == 1
}

test "a crew that isn't available can't be moved even by insisting" {
  var mover = just_arrived()
  mover.set_demand([0, 50, 150, 0])
  mover.report(0, each(meal(1, true), :on_call(none)))
  expect mover.held_back() is none
  expect mover.insist(single(0, 2, 100)) fails :unavailable(0)
  expect mover.move_count(0) == 1
}

test "nothing is held back while there's a proposal, even one that gains less" {
  var mover = just_arrived()
  mover.set_demand([1000, 50, 200, 0])
  expect mover.propose() == single(0, 2, 150) and mover.held_back() is none
}

test "the move that's held back spares a crew at a meal, as a proposal would" {
  var mover = just_arrived()
  mover.report(1, meal(3, false))
  mover.set_demand([0, 50, 90, 0])
  mover.expect_held_back(single(0, 2, 40), :not_urgent(0))
}

// The square, just after vehicle 0 has been sent to post 1.
fn just_sent(settings: Settings = limited) -> Mover {
  var mover = square(settings)
  expect mover.accept_all() == [single(0, 1, 50)]
  mover.expect_crew(0, driving(0, 1), moves: 1, until: 900)
  mover
}

fn Mover.expect_crew(self, vehicle: VehicleId, status: Status, moves: Int, until: Int?) {
  expect @status(vehicle) == status
  expect @move_count(vehicle) == moves and @settling_until(vehicle) == until
}

// Expects that taking back fails for this reason, and changes nothing.
fn Mover.expect_no_take_back(edit self, reason: CannotTakeBack) {
  before = copy self
  expect @take_back() fails reason
  expect self == before
}

test "a move can be taken back once, and is then proposed again" {
  settings = Settings { ..limited, max_moves: 1 }
  var mover = square(settings)
  mover.expect_no_take_back(:nothing_to_take_back)
  mover = just_sent(settings)
  mover.take_back()
  mover.expect_crew(0, :idle(0), moves: 0, until: none)
  mover.expect_no_take_back(:nothing_to_take_back)
  expect mover.accept_all() == [single(0, 1, 50)]
}

test "taking back returns a crew to its meal, with the workload of its drive" {
  var mover = sent_from_meal()
  mover.advance_to(30)
  mover.take_back()
  mover.expect_crew(0, meal(0, false, 1800), moves: 0, until: none)
  expect mover.workload(0) == 30
}

test "a diverted crew goes back to its drive, and the move before can't be taken back" {
  var mover = just_sent()
  mover.advance_to(100)
  mover.set_demand([0, 50, 200, 0])
  mover.accept(single(0, 2, 150))
  mover.take_back()
  mover.expect_crew(0, driving(0, 1), moves: 1, until: 900)
  mover.expect_no_take_back(:nothing_to_take_back)
}

test "a move that's taken back doesn't count toward sent_back, but an earlier one does" {
  var mover = just_arrived()
  mover.advance_to(500)
  mover.set_demand([0, 50, 200, 0])
  mover.accept(single(0, 2, 150))
  mover.take_back()
  mover.set_demand([1000, 50, 0, 0])
  mover.expect_held_back(single(0, 0, 950), :sent_back(0))
  mover.report(0, :idle(3))
  mover.set_demand([0, 500, 0, 0])
  expect mover.propose() == single(0, 1, 500)
}

test "taking back gives an earlier spell its old last second, which may have passed" {
  var mover = just_arrived()
  mover.advance_to(890)
  mover.set_demand([0, 50, 200, 0])
  mover.accept(single(0, 2, 150))
  expect mover.settling_until(0) == 1790
  mover.advance_to(901)
  mover.take_back()
  mover.expect_crew(0, :idle(1), moves: 1, until: none)
  expect mover.workload(0) == 11
}

// The square, where vehicle 0 has arrived at post 1. At 60 the dispatcher has insisted on a chain
// of vehicle 1 from post 2 to 3, and vehicle 0 from 1 to 2.
fn chain_insisted_on() -> Mover {
  var mover = just_arrived()
  mover.set_travel_time(1, 3, 800)
  mover.report(1, :idle(2))
  mover.set_demand([0, 50, 500, 130])
  mover.expect_held_back(chain((1, 3), (0, 2), 80), :not_urgent(0))
  mover.advance_to(60)
  mover.insist(chain((1, 3), (0, 2), 80))
  mover
}

test "a chain is taken back whole" {
  var mover = chain_insisted_on()
  mover.take_back()
  mover.expect_crew(0, :idle(1), moves: 1, until: 900)
  mover.expect_crew(1, :idle(2), moves: 0, until: none)
  mover.expect_held_back(chain((1, 3), (0, 2), 80), :not_urgent(0))
}

test "taking back leaves other crews and refusals alone, and looks past a failed move" {
  var mover = just_sent()
  mover.report(1, :idle(3))
  mover.refuse(:post(1))
  expect mover.accept(single(0, 2, 0)) fails :too_little_gain
  mover.take_back()
  mover.expect_crew(0, :idle(0), moves: 0, until: none)
  expect mover.status(1) == :idle(3) and mover.uncovered() == [1, 2]
  expect mover.propose() is none and mover.held_back() is none
}

test "no refusal, limit or closed road stops a crew going back to its drive" {
  var mover = just_sent()
  mover.set_demand([0, 50, 200, 0])
  mover.accept(single(0, 2, 150))
  mover.refuse(each(Refusal.vehicle(0), :post(1), :leg(Leg { vehicle: 0, post: 1 })))
  mover.set_settings(Settings { ..limited, max_moves: 1, settle_time: 0 })
  mover.set_travel_time(0, 1, each(u32(601), no_route))
  mover.take_back()
  mover.expect_crew(0, driving(0, 1), moves: 1, until: 900)
}

test "no part of a move is taken back while either of its crews is busy" {
  var mover = chain_insisted_on()
  vehicle = each(0, 1)
  mover.report(vehicle, each(Status.on_call(none), call_until(90, 2), meal(2, true), :off_duty))
  mover.expect_no_take_back(:unavailable(vehicle))
}

test "a move isn't taken back from the crew of a later shift" {
  var mover = chain_insisted_on()
  vehicle = each(0, 1)
  mover.report(vehicle, :off_duty)
  mover.report(vehicle, each(Status.idle(2), driving(1, 2), driving(2, 3)))
  mover.expect_no_take_back(:new_shift(vehicle))
}

test "a move can't be taken back once a busy crew is free again" {
  (busy, until) = each<(Status, Int?)>((:on_call(none), none), (meal(1, true), 960))
  var mover = chain_insisted_on()
  mover.report(0, busy)
  mover.expect_no_take_back(:unavailable(0))
  mover.report(0, :idle(0))
  mover.expect_no_take_back(:too_late(0))
  mover.expect_crew(0, :idle(0), moves: 2, until: until)
  mover.expect_crew(1, driving(2, 3), moves: 1, until: 960)
}

test "taking back leaves a vehicle in the district where it was last reported" {
  (before, after) = each(
    (Status.idle(1), driving(3, 1)),
    (driving(1, 0), driving(3, 0)),
    (meal(1, false, 77), meal(3, false, 77)),
  )

  var mover = street([0, 0, 0, 0, 50], [0, 4], [before])
  mover.set_settings(each(usual, Settings { ..usual, settle_time: 900, max_moves: 3 }))
  expect mover.accept_all() == [single(0, 4, 50)]
  mover.report(0, driving(3, 4))
  mover.take_back()
  mover.expect_crew(0, after, moves: 0, until: none)
  expect mover.uncovered() == [0, 1]
}

test "another drive, a wait or a meal makes it too late to take back, whatever came before" {
  before = each(Status.idle(1), driving(1, 0), meal(1, false, 77))
  var mover = street([0, 0, 0, 0, 50], [0, 4], [before])
  expect mover.accept_all() == [single(0, 4, 50)]
  mover.report(0, each(driving(3, 2), driving(3, 0), :idle(3), meal(3, false)))
  mover.expect_no_take_back(:too_late(0))
}

test "a report that's refused doesn't end the chance to take a move back" {
  var mover = just_sent()
  expect mover.report(0, :idle(4)) fails :unknown_district(4)
  mover.take_back()
  mover.expect_crew(0, :idle(0), moves: 0, until: none)
}

// The square, just after vehicle 0 has been sent to post 1 from a meal that ends at 1,800.
fn sent_from_meal() -> Mover {
  var mover = square()
  mover.set_demand([0, 150, 0, 0])
  mover.report(0, meal(0, false, 1800))
  mover.accept(single(0, 1, 150))
  mover
}

test "a move can't be taken back after a call, even if its crew is driving to that post again" {
  var mover = sent_from_meal()
  mover.advance_to(60)
  mover.report(0, :on_call(none))
  mover.expect_no_take_back(:unavailable(0))
  mover.advance_to(9000)
  mover.report(0, driving(3, 1))
  mover.expect_no_take_back(:too_late(0))
  mover.expect_no_take_back(:too_late(0))
  mover.expect_crew(0, driving(3, 1), moves: 1, until: none)
  expect mover.workload(0) == 9000
}

test "a move can't be taken back after arrival, so it still counts toward the limits" {
  var mover = just_sent(Settings { ..limited, max_moves: 1 })
  mover.advance_to(400)
  mover.report(0, :idle(1))
  mover.expect_no_take_back(:too_late(0))
  mover.set_demand([90, 50, 0, 0])
  mover.expect_held_back(single(0, 0, 40), :out_of_moves(0))
  mover.insist(single(0, 0, 40))
  mover.take_back()
  mover.expect_crew(0, :idle(1), moves: 1, until: 900)
}

test "any report but of the move's own drive ends the chance to take it back for good" {
  (status, at_first, later) = each<(Status, CannotTakeBack, CannotTakeBack)>(
    (:idle(0), :too_late(0), :too_late(0)),
    (meal(0, false), :too_late(0), :too_late(0)),
    (driving(0, 2), :too_late(0), :too_late(0)),
    (meal(0, true), :unavailable(0), :too_late(0)),
    (:off_duty, :unavailable(0), :new_shift(0)),
  )

  var mover = just_sent()
  mover.report(0, status)
  mover.expect_no_take_back(at_first)
  expect mover.status(0) == status
  mover.report(0, driving(0, 1))
  mover.expect_no_take_back(later)
}

// The square, just after a chain of vehicle 1 from post 1 to 2, and vehicle 0 from 0 to 1.
fn chain_just_sent() -> Mover {
  var mover = square()
  mover.set_travel_time(0, 2, 800)
  mover.set_demand([0, 1000, 50, 0])
  mover.report(1, :idle(1))
  expect mover.accept_all() == [chain((1, 2), (0, 1), 50)]
  mover
}

test "a chain can't be taken back once either crew arrives, and other reasons come first" {
  var mover = chain_just_sent()
  mover.report(0, :idle(1))
  mover.expect_no_take_back(:too_late(0))
  mover.expect_crew(0, :idle(1), moves: 1, until: 900)
  mover.expect_crew(1, driving(1, 2), moves: 1, until: 900)
  mover.report(1, :idle(2))
  mover.expect_no_take_back(:too_late(1))
  mover.report(0, :on_call(none))
  mover.expect_no_take_back(:unavailable(0))
  mover.report(0, :off_duty)
  mover.report(0, :idle(1))
  mover.expect_no_take_back(:new_shift(0))
}

test "a crew that was waiting drives back there, and that drive isn't a move" {
  var mover = just_sent()
  mover.advance_to(100)
  mover.report(0, driving(2, 1))
  mover.take_back()
  mover.expect_crew(0, driving(2, 0), moves: 0, until: none)
  expect mover.workload(0) == 100
  expect mover.uncovered() == [0, 1, 3] and mover.propose() == single(0, 1, 50)
}

test "a crew drives back even from the new post's district, and is idle only if it hasn't left" {
  (district, status) = each((1, driving(1, 0)), (0, Status.idle(0)))
  var mover = just_sent()
  mover.advance_to(100)
  mover.report(0, driving(district, 1))
  mover.take_back()
  mover.expect_crew(0, status, moves: 0, until: none)
}

test "no long drive, closed road, missing post or refusal stops a crew driving back" {
  hurdle = each("long drive", "closed road", "no post", "refusal")
  posts: List<DistrictId> = if hurdle == "no post" { [1, 2, 3] } else { [0, 1, 2, 3] }
  var mover = Mover.new([0, 50, 0, 0], square().town.travel, posts, [:idle(0)], limited, 0)
  if hurdle == "long drive" { mover.set_travel_time(2, 0, 601) }
  if hurdle == "closed road" { mover.set_travel_time(2, 0, no_route) }
  expect mover.accept_all() == [single(0, 1, 50)]
  mover.advance_to(100)
  mover.report(0, driving(2, 1))
  if hurdle == "refusal" { mover.refuse(:post(0)) }
  mover.take_back()
  mover.expect_crew(0, driving(2, 0), moves: 0, until: none)
}

test "a drive that was merely reported resumes from where the crew is now" {
  var mover = square()
  mover.report(0, driving(3, 0))
  expect mover.accept_all() == [single(0, 1, 50)]
  mover.report(0, driving(2, 1))
  mover.take_back()
  mover.expect_crew(0, driving(2, 0), moves: 0, until: none)
}

test "each crew of a chain goes back to where it was waiting" {
  var mover = chain_just_sent()
  mover.report(1, driving(3, 2))
  mover.take_back()
  mover.expect_crew(0, :idle(0), moves: 0, until: none)
  mover.expect_crew(1, driving(3, 1), moves: 0, until: none)
}
