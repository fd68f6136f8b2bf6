// Tests of the uncovered list, and of which vehicles a gain may rely on.

// Closes the street between this district and the one before it.
fn Mover.close_bridge(edit self, bridge: DistrictId) {
  size = @town.size()
  travel = List.filled_by(size * size, at => {
    if (at / size < bridge) == (at % size < bridge) { @town.travel[at] } else { no_route }
  })

  @set_travel(travel)
}

// A town of three districts with posts, and a hospital in district 3 that's two hours from them.
fn hospital_town(fleet: [Status]) -> Mover {
  travel: List<Seconds> = [
    60, 400, 800, 7200,
    400, 60, 400, 7200,
    800, 400, 60, 7200,
    7200, 7200, 7200, 60,
  ]

  settings = Settings { ..usual, response_time: 300, max_drive: 600 }
  Mover.new([11, 1000, 50, 0], travel, [0, 1, 2], fleet, settings, 0)
}

// The hospital town, except that from the hospital, post 1 is just too far, and post 2 is near
// enough to be sent to.
fn short_cut_town(fleet: [Status]) -> Mover {
  var mover = hospital_town(fleet)
  mover.set_travel_time(3, 1, 601)
  mover.set_travel_time(3, 2, 400)
  mover
}

// ---- The uncovered list ----

test "the uncovered list follows a vehicle's status" {
  var mover = street([1; 5], [], [:idle(0), :idle(3)])
  expect mover.uncovered() == []
  mover.report(1, :on_call(none))
  expect mover.uncovered() == [2, 3, 4]
  mover.report(1, :idle(4))
  expect mover.uncovered() == [2]
}

test "only an available vehicle covers anything" {
  busy = each(Status.off_duty, call_until(0, 1), meal(1, true))
  expect street([1; 3], [], [busy]).uncovered() == [0, 1, 2]
  expect street([1; 3], [], [meal(1, false)]).uncovered() == []
}

test "a vehicle on its way covers from where it is now" {
  expect street([1; 5], [4], [driving(0, 4)]).uncovered() == [2, 3, 4]
}

test "a district with no demand is still listed" {
  expect street([0, 0], [], []).uncovered() == [0, 1]
  expect street([], [], [:off_duty]).uncovered() == []
}

test "new travel times and settings change what's covered" {
  var mover = street([1, 1], [], [:idle(0)])
  mover.set_travel([0, 101, 0, 0])
  expect mover.uncovered() == [1]
  mover.set_settings(Settings { ..usual, response_time: no_route })
  expect mover.uncovered() == []
  mover.set_travel([0, no_route, 0, 0])
  expect mover.uncovered() == [1]
}

// ---- Crews that are about to be free ----

test "a gap is left to a crew that's about to be free, until that crew is overdue" {
  var mover = street([0, 0, 0, 50], [3], [:idle(0), each(call_until(1000, 3), meal(3, true, 1000))])
  for (now, is_waiting) in [(699, false), (700, true), (1000, true), (1001, false)] {
    mover.advance_to(u32(now))
    expect mover.propose() == if is_waiting { none } else { single(0, 3, 50) }
    expect mover.uncovered() == [2, 3]
  }
}

test "a move earns only what the returning crew won't cover" {
  mover = street([0, 0, 0, 20, 0, 50], [4], [:idle(0), call_until(60, 5)])
  expect mover.propose() == single(0, 4, 20)
}

test "a district isn't abandoned on the promise of a crew that's still busy" {
  expect street([90, 0, 0, 50], [3], [:idle(0), call_until(60, 0)]).propose() is none
}

// ---- Vehicles that a closed road has cut off ----

test "another vehicle is sent when a closed road cuts off the first" {
  var mover = street([0, 0, 0, 0, 1000, 0, 0, 0, 0], [4], [:idle(1), :idle(8)])
  expect mover.accept_all() == [single(0, 4, 1000)]
  mover.close_bridge(3)
  expect mover.accept_all() == [single(1, 4, 1000)]
}

test "a district isn't abandoned to a vehicle that can't get there" {
  var mover = street([0, 0, 0, 0, 1000, 0, 0, 0, 11], [4, 8], [driving(1, 4), :idle(4)])
  move = mover.propose() else panic("vehicle 1 is about to be relieved")
  mover.close_bridge(3)
  expect mover.propose() is none
  expect mover.accept(move) fails :too_little_gain
}

test "what a vehicle that's cut off covers is neither a gap nor free to give up" {
  var mover = street([0, 0, 0, 1000, 0, 0, 11], [0, each(4, 6)], [driving(3, 0)])
  mover.close_bridge(2)
  expect mover.propose() is none
}

test "a chain takes over where a vehicle is cut off, and not where it was going" {
  var mover = street([0, 0, 0, 0, 0, 90, 0, 0, 50], [0, 5, 8], [:idle(2), driving(5, 0)])
  mover.close_bridge(1)
  expect mover.accept_all() == [chain((1, 8), (0, 5), 50)]
}

// ---- Vehicles that are far off ----

test "a gap isn't left open for a vehicle that's far off" {
  var mover = hospital_town([driving(3, 1), :idle(0)])
  expect mover.uncovered() == [1, 2]
  expect mover.accept_all() == [single(1, 1, 989)]
  expect mover.uncovered() == [1, 2]
}

test "a district isn't abandoned to a vehicle that's far off" {
  var mover = hospital_town([driving(3, 1), :idle(1)])
  expect mover.propose() is none
  expect mover.accept(single(1, 2, 50)) fails :too_little_gain
}

test "far off means more than max_drive, by the latest times and settings" {
  var mover = hospital_town([driving(3, 1), :idle(0)])
  mover.set_travel_time(3, 1, 600)
  expect mover.propose() is none
  mover.set_travel_time(3, 1, 601)
  expect mover.propose() == single(1, 1, 989)
  mover.set_settings(Settings { ..mover.settings, max_drive: 601 })
  expect mover.propose() is none
}

test "a vehicle that the library sent can become far off, until it's reported nearer" {
  var mover = street([0, 0, 0, 0, 0, 0, 50], [6], [:idle(2), :idle(2)])
  expect mover.accept_all() == [single(0, 6, 50)]
  mover.report(0, driving(1, 6))
  expect mover.propose() == single(1, 6, 50)
  mover.report(0, driving(2, 6))
  expect mover.propose() is none
}

test "where it is, a far-off vehicle counts only in the uncovered list" {
  far_off = hospital_town([driving(1, 3)])
  var cut_off = copy far_off
  cut_off.set_travel_time(1, 3, no_route)
  expect far_off.propose() == single(0, 1, 1000)
  expect cut_off.propose() is none
  expect far_off.uncovered() == [0, 2, 3] and cut_off.uncovered() == [0, 2, 3]
}

test "diverting a far-off vehicle loses its destination, unless another covers that" {
  var mover = short_cut_town([driving(3, 1)])
  expect mover.propose() is none
  expect mover.accept(single(0, 2, 50)) fails :too_little_gain
  expect mover.accept(single(0, 1, 1000)) fails :not_a_move
  expect short_cut_town([driving(3, 1), :idle(1)]).propose() == single(0, 2, 50)
}

test "no returning crew or other far-off vehicle excuses the loss from diverting one" {
  other = each(call_until(60, 1), meal(1, true, 60), driving(3, 1))
  expect short_cut_town([driving(3, 1), other]).propose() is none
}

test "what a diverted far-off vehicle will reach from its new post is gained, and not lost" {
  expect street([0, 0, 0, 0, 0, 30, 7], [4], [driving(0, 6)]).propose() == single(0, 4, 23)
}

test "a far-off vehicle can't lead a chain" {
  var mover = short_cut_town([driving(3, 1), :idle(0)])
  expect mover.accept(chain((0, 2), (1, 1), 39)) fails :not_a_move
  expect mover.accept_all() == [single(1, 1, 989), single(0, 2, 50)]
}

test "a chain that a far-off vehicle leads is not a move, whatever else is in its way" {
  var mover = short_cut_town([driving(3, 1), each(Status.idle(0), :on_call(none))])
  expect mover.accept(chain((0, each(0, 2)), (1, 1), 39)) fails :not_a_move
}

test "a far-off vehicle can be a chain's backfill" {
  var mover = hospital_town([driving(3, 0), :idle(1)])
  mover.set_travel_time(3, 1, 400)
  expect mover.propose() == chain((1, 2), (0, 1), 39)
}
