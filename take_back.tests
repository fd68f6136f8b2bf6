// Tests of taking a move back.

// ---- Which move is taken back ----

test "a move can be taken back once, and is then proposed again" {
  settings = Settings { ..limited, max_moves: 1 }
  var mover = square(settings)
  mover.expect_no_take_back(:nothing_to_take_back)
  mover = just_sent(settings)
  mover.take_back()
  mover.expect_crew(0, :idle(0), moves: 0, until: none)
  mover.expect_no_take_back(:nothing_to_take_back)
  expect mover.accept_all() == [single(0, 1, 50)]
}

test "a diverted crew goes back to its drive, and the move before can't be taken back" {
  var mover = just_sent()
  mover.advance_to(100)
  mover.set_demand([0, 50, 200, 0])
  mover.accept(single(0, 2, 150))
  mover.take_back()
  mover.expect_crew(0, driving(0, 1), moves: 1, until: 900)
  mover.expect_no_take_back(:nothing_to_take_back)
}

test "a chain is taken back whole" {
  var mover = chain_insisted_on()
  mover.take_back()
  mover.expect_crew(0, :idle(1), moves: 1, until: 900)
  mover.expect_crew(1, :idle(2), moves: 0, until: none)
  mover.expect_held_back(chain((1, 3), (0, 2), 80), :not_urgent(0))
}

test "taking back leaves other crews and refusals alone, and looks past a failed move" {
  var mover = just_sent()
  mover.report(1, :idle(3))
  mover.refuse(:post(1))
  expect mover.accept(single(0, 2, 0)) fails :too_little_gain
  mover.take_back()
  mover.expect_crew(0, :idle(0), moves: 0, until: none)
  expect mover.status(1) == :idle(3) and mover.uncovered() == [1, 2]
  expect mover.propose() is none and mover.held_back() is none
}

// ---- What a crew goes back to ----

test "taking back returns a crew to its meal, with the workload of its drive" {
  var mover = sent_from_meal()
  mover.advance_to(30)
  mover.take_back()
  mover.expect_crew(0, meal(0, false, 1800), moves: 0, until: none)
  expect mover.workload(0) == 30
}

test "taking back resumes a meal whose end has passed, and that meal pays back the workload" {
  var mover = square_with([0, 150, 0, 0], [:on_call(none)])
  mover.advance_to(1000)
  mover.report(0, meal(0, false, 1100))
  expect mover.accept_all() == [single(0, 1, 150)]
  mover.advance_to(1200)
  mover.report(0, driving(2, 1))
  mover.take_back()
  mover.expect_crew(0, meal(2, false, 1100), moves: 0, until: none)
  expect mover.workload(0) == 1200
  mover.advance_to(1500)
  expect mover.status(0) == meal(2, false, 1100) and mover.workload(0) == 900
}

test "taking back leaves a vehicle in the district where it was last reported" {
  (before, after) = each(
    (Status.idle(1), driving(3, 1)),
    (driving(1, 0), driving(3, 0)),
    (meal(1, false, 77), meal(3, false, 77)),
  )

  var mover = street([0, 0, 0, 0, 50], [0, 4], [before])
  mover.set_settings(each(usual, Settings { ..usual, settle_time: 900, max_moves: 3 }))
  expect mover.accept_all() == [single(0, 4, 50)]
  mover.report(0, driving(3, 4))
  mover.take_back()
  mover.expect_crew(0, after, moves: 0, until: none)
  expect mover.uncovered() == [0, 1]
}

test "a drive that was merely reported resumes from where the crew is now" {
  var mover = square()
  mover.report(0, driving(3, 0))
  expect mover.accept_all() == [single(0, 1, 50)]
  mover.report(0, driving(2, 1))
  mover.take_back()
  mover.expect_crew(0, driving(2, 0), moves: 0, until: none)
}

test "a crew that was waiting drives back there, and that drive isn't a move" {
  var mover = just_sent()
  mover.advance_to(100)
  mover.report(0, driving(2, 1))
  mover.take_back()
  mover.expect_crew(0, driving(2, 0), moves: 0, until: none)
  expect mover.workload(0) == 100
  expect mover.uncovered() == [0, 1, 3] and mover.propose() == single(0, 1, 50)
}

test "a crew drives back even from the new post's district, and is idle only if it hasn't left" {
  (district, status) = each((1, driving(1, 0)), (0, Status.idle(0)))
  var mover = just_sent()
  mover.advance_to(100)
  mover.report(0, driving(district, 1))
  mover.take_back()
  mover.expect_crew(0, status, moves: 0, until: none)
}

test "each crew of a chain goes back to where it was waiting" {
  var mover = chain_just_sent()
  mover.report(1, driving(3, 2))
  mover.take_back()
  mover.expect_crew(0, :idle(0), moves: 0, until: none)
  mover.expect_crew(1, driving(3, 1), moves: 0, until: none)
}

test "no refusal, limit or closed road stops a crew going back to its drive" {
  var mover = just_sent()
  mover.set_demand([0, 50, 200, 0])
  mover.accept(single(0, 2, 150))
  mover.refuse(each(Refusal.vehicle(0), :post(1), :leg(Leg { vehicle: 0, post: 1 })))
  mover.set_settings(Settings { ..limited, max_moves: 1, settle_time: 0 })
  mover.set_travel_time(0, 1, each(u32(601), no_route))
  mover.take_back()
  mover.expect_crew(0, driving(0, 1), moves: 1, until: 900)
}

test "no long drive, closed road, missing post or refusal stops a crew driving back" {
  hurdle = each("long drive", "closed road", "no post", "refusal")
  posts: List<DistrictId> = if hurdle == "no post" { [1, 2, 3] } else { [0, 1, 2, 3] }
  var mover = square_with([0, 50, 0, 0], [:idle(0)], posts)
  if hurdle == "long drive" { mover.set_travel_time(2, 0, 601) }
  if hurdle == "closed road" { mover.set_travel_time(2, 0, no_route) }
  expect mover.accept_all() == [single(0, 1, 50)]
  mover.advance_to(100)
  mover.report(0, driving(2, 1))
  if hurdle == "refusal" { mover.refuse(:post(0)) }
  mover.take_back()
  mover.expect_crew(0, driving(2, 0), moves: 0, until: none)
}

// ---- Its count and its settling ----

test "a move that's taken back doesn't count toward sent_back, but an earlier one does" {
  var mover = just_arrived()
  mover.advance_to(500)
  mover.set_demand([0, 50, 200, 0])
  mover.accept(single(0, 2, 150))
  mover.take_back()
  mover.set_demand([1000, 50, 0, 0])
  mover.expect_held_back(single(0, 0, 950), :sent_back(0))
  mover.report(0, :idle(3))
  mover.set_demand([0, 500, 0, 0])
  expect mover.propose() == single(0, 1, 500)
}

test "taking back gives an earlier spell its old last second, which may have passed" {
  var mover = just_arrived()
  mover.advance_to(890)
  mover.set_demand([0, 50, 200, 0])
  mover.accept(single(0, 2, 150))
  expect mover.settling_until(0) == 1790
  mover.advance_to(901)
  mover.take_back()
  mover.expect_crew(0, :idle(1), moves: 1, until: none)
  expect mover.workload(0) == 11
}

// ---- When the chance has gone ----

test "no part of a move is taken back while either of its crews is busy" {
  var mover = chain_insisted_on()
  vehicle = each(0, 1)
  mover.report(vehicle, each(Status.on_call(none), call_until(90, 2), meal(2, true), :off_duty))
  mover.expect_no_take_back(:unavailable(vehicle))
}

test "a move isn't taken back from the crew of a later shift" {
  var mover = chain_insisted_on()
  vehicle = each(0, 1)
  mover.report(vehicle, :off_duty)
  mover.report(vehicle, each(Status.idle(2), driving(1, 2), driving(2, 3)))
  mover.expect_no_take_back(:new_shift(vehicle))
}

test "a move can't be taken back once a busy crew is free again" {
  (busy, until) = each<(Status, Int?)>((:on_call(none), none), (meal(1, true), 960))
  var mover = chain_insisted_on()
  mover.report(0, busy)
  mover.expect_no_take_back(:unavailable(0))
  mover.report(0, :idle(0))
  mover.expect_no_take_back(:too_late(0))
  mover.expect_crew(0, :idle(0), moves: 2, until: until)
  mover.expect_crew(1, driving(2, 3), moves: 1, until: 960)
}

test "a move can't be taken back after a call, even if its crew is driving to that post again" {
  var mover = sent_from_meal()
  mover.advance_to(60)
  mover.report(0, :on_call(none))
  mover.expect_no_take_back(:unavailable(0))
  mover.advance_to(9000)
  mover.report(0, driving(3, 1))
  mover.expect_no_take_back(:too_late(0))
  mover.expect_no_take_back(:too_late(0))
  mover.expect_crew(0, driving(3, 1), moves: 1, until: none)
  expect mover.workload(0) == 9000
}

test "a move can't be taken back after arrival, so it still counts toward the limits" {
  var mover = just_sent(Settings { ..limited, max_moves: 1 })
  mover.advance_to(400)
  mover.report(0, :idle(1))
  mover.expect_no_take_back(:too_late(0))
  mover.set_demand([90, 50, 0, 0])
  mover.expect_held_back(single(0, 0, 40), :out_of_moves(0))
  mover.insist(single(0, 0, 40))
  mover.take_back()
  mover.expect_crew(0, :idle(1), moves: 1, until: 900)
}

test "another drive, a wait or a meal makes it too late to take back, whatever came before" {
  before = each(Status.idle(1), driving(1, 0), meal(1, false, 77))
  var mover = street([0, 0, 0, 0, 50], [0, 4], [before])
  expect mover.accept_all() == [single(0, 4, 50)]
  mover.report(0, each(driving(3, 2), driving(3, 0), :idle(3), meal(3, false)))
  mover.expect_no_take_back(:too_late(0))
}

test "any report but of the move's own drive ends the chance to take it back for good" {
  (status, at_first, later) = each<(Status, CannotTakeBack, CannotTakeBack)>(
    (:idle(0), :too_late(0), :too_late(0)),
    (meal(0, false), :too_late(0), :too_late(0)),
    (driving(0, 2), :too_late(0), :too_late(0)),
    (meal(0, true), :unavailable(0), :too_late(0)),
    (:off_duty, :unavailable(0), :new_shift(0)),
  )

  var mover = just_sent()
  mover.report(0, status)
  mover.expect_no_take_back(at_first)
  expect mover.status(0) == status
  mover.report(0, driving(0, 1))
  mover.expect_no_take_back(later)
}

test "a chain can't be taken back once either crew arrives, and other reasons come first" {
  var mover = chain_just_sent()
  mover.report(0, :idle(1))
  mover.expect_no_take_back(:too_late(0))
  mover.expect_crew(0, :idle(1), moves: 1, until: 900)
  mover.expect_crew(1, driving(1, 2), moves: 1, until: 900)
  mover.report(1, :idle(2))
  mover.expect_no_take_back(:too_late(1))
  mover.report(0, :on_call(none))
  mover.expect_no_take_back(:unavailable(0))
  mover.report(0, :off_duty)
  mover.report(0, :idle(1))
  mover.expect_no_take_back(:new_shift(0))
}

test "a report that's refused doesn't end the chance to take a move back" {
  var mover = just_sent()
  expect mover.report(0, :idle(4)) fails :unknown_district(4)
  mover.take_back()
  mover.expect_crew(0, :idle(0), moves: 0, until: none)
}
