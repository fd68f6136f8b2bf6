// Tests of the three limits, and of the moves that they hold back.

// ---- Move counts, and out_of_moves ----

test "a move counts for each of its crews, whatever the settings" {
  var mover = long_street()
  expect mover.move_count(0) == 0 and mover.move_count(each(-1, 2)) is none
  expect mover.accept_all() == [chain((1, 6), (0, 3), 49)]
  expect mover.move_count(0) == 1 and mover.move_count(1) == 1
}

test "only going off duty clears a move count, and no report adds to one" {
  var mover = just_arrived()
  for status in [driving(1, 2), :on_call(none), meal(2, true), meal(2, false), :idle(2)] {
    mover.report(0, status)
    expect mover.move_count(0) == 1
  }

  mover.report(0, :off_duty)
  expect mover.move_count(0) == 0
}

test "a crew that's out of moves stays put until its next shift, or a higher allowance" {
  var mover = just_arrived(Settings { ..limited, max_moves: 1 })
  mover.advance_to(901)
  mover.set_demand([0, 50, 1000, 0])
  mover.expect_held_back(single(0, 2, 950), :out_of_moves(0))
  if each(true, false) {
    mover.report(0, :off_duty)
    mover.report(0, :idle(1))
  } else {
    mover.set_settings(Settings { ..limited, max_moves: each(u32(0), 2) })
  }

  expect mover.propose() == single(0, 2, 950)
}

test "a crew that's out of moves still covers its districts" {
  var mover = just_arrived(Settings { ..limited, max_moves: 1 })
  mover.report(1, :idle(3))
  expect mover.uncovered() == [0, 2] and mover.propose() is none
}

// ---- Settling ----

test "a move leaves its crew settling for the time that was set, last second included" {
  var mover = just_arrived()
  expect mover.move_count(0) == 1 and mover.settling_until(each(-1, 1, 2)) is none
  mover.set_settings(Settings { ..limited, settle_time: each(u32(0), 60, 9000) })
  mover.advance_to(900)
  expect mover.settling_until(0) == 900
  mover.advance_to(901)
  expect mover.settling_until(0) is none
}

test "a further move restarts settling with the latest setting, even a lower one" {
  (settle_time, until) = each<(Seconds, Int?)>((900, 1400), (60, 560), (0, none))
  var mover = just_arrived()
  mover.set_settings(Settings { ..limited, settle_time })
  mover.advance_to(500)
  mover.set_demand([0, 50, 200, 0])
  expect mover.accept_all() == [single(0, 2, 150)]
  expect mover.settling_until(0) == until
}

test "of reports, only a call or going off duty ends settling, and none starts it" {
  var mover = just_arrived()
  for status in [driving(1, 2), meal(2, true), meal(2, false), :idle(2)] {
    mover.report(0, status)
    expect mover.settling_until(0) == 900
  }

  mover.report(0, each(Status.off_duty, :on_call(none), call_until(60, 1)))
  mover.report(0, driving(1, 2))
  expect mover.settling_until(0) is none
}

test "settling that outlasts the clock's range doesn't wrap around" {
  var mover = square()
  mover.advance_to(u32.max_value() - 1)
  mover.accept(single(0, 1, 50))
  mover.advance_to(u32.max_value())
  expect mover.settling_until(0) == Int(u32.max_value()) + 899
}

// ---- sent_back ----

test "a crew isn't sent back to any post that it has left in this spell of settling" {
  var mover = just_arrived()
  mover.advance_to(500)
  mover.set_demand([0, 50, 200, 0])
  expect mover.accept_all() == [single(0, 2, 150)]
  mover.advance_to(1400)
  mover.set_demand([1000, 50, 200, 0])
  mover.expect_held_back(single(0, 0, 800), :sent_back(0))
  mover.advance_to(1401)
  expect mover.propose() == single(0, 0, 800)
}

test "a new spell of settling forgets the posts of the last one" {
  (now, proposal) = each<(Seconds, Move?)>((900, none), (901, single(0, 0, 800)))
  var mover = just_arrived()
  mover.advance_to(now)
  mover.set_demand([0, 50, 200, 0])
  expect mover.accept_all() == [single(0, 2, 150)]
  mover.set_demand([1000, 50, 200, 0])
  expect mover.propose() == proposal
}

test "a crew can be sent back after a call, but not after a break" {
  var mover = just_arrived()
  mover.set_demand([90, 50, 0, 0])
  mover.report(0, meal(1, true))
  mover.report(0, :idle(1))
  mover.expect_held_back(single(0, 0, 40), :sent_back(0))
  mover.report(0, :on_call(none))
  mover.report(0, :idle(1))
  expect mover.propose() == single(0, 0, 40)
  expect mover.settling_until(0) is none and mover.move_count(0) == 1
}

test "a move takes a driving vehicle from its destination, even one that's far off or cut off" {
  var mover = square()
  mover.set_travel_time(0, 3, each(u32(400), 601, no_route))
  mover.report(0, driving(0, 3))
  expect mover.accept_all() == [single(0, 1, 50)]
  mover.report(0, :idle(1))
  mover.set_demand([500, 50, 0, 1000])
  expect mover.accept(single(0, 3, 950)) fails :sent_back(0)
  expect mover.propose() == single(0, 0, 450)
}

test "a chain closes a gap that its second vehicle can't be sent back to" {
  var mover = just_arrived()
  mover.report(1, :idle(2))
  mover.set_demand([400, 50, 500, 0])
  expect mover.accept_all() == [chain((1, 0), (0, 2), 350)]
}

test "if a chain's backfill is called away, the lead drives on, and can't yet be sent back" {
  var mover = chain_just_sent()
  mover.advance_to(10)
  mover.report(0, :on_call(none))
  mover.expect_no_take_back(:unavailable(0))
  expect mover.status(1) == driving(1, 2)
  mover.expect_held_back(single(1, 1, 950), :sent_back(1))
  mover.advance_to(900)
  mover.expect_held_back(single(1, 1, 950), :sent_back(1))
  mover.advance_to(901)
  expect mover.propose() == single(1, 1, 950)
}

// ---- not_urgent ----

test "a settling crew is moved only for a gain that passes the urgent threshold" {
  var mover = just_arrived()
  mover.set_demand([0, 50, 150, 0])
  mover.expect_held_back(single(0, 2, 100), :not_urgent(0))
  expect mover.accept(single(0, 2, 9999)) fails :not_urgent(0)
  expect mover.uncovered() == [0, 2, 3]
  mover.set_demand([0, 50, 151, 0])
  expect mover.propose() == single(0, 2, 101) and mover.held_back() is none

  mover.set_demand([0, 50, 150, 0])
  mover.set_settings(Settings { ..limited, settle_time: 60 })
  mover.advance_to(900)
  expect mover.propose() is none
  mover.advance_to(901)
  expect mover.propose() == single(0, 2, 100)
}

test "a tired crew is moved only for a gain that passes the urgent threshold" {
  (free_at, proposal) = each<(Seconds, Move?)>((3600, single(0, 1, 100)), (3601, none))
  var mover = square()
  mover.set_demand([0, 100, 0, 0])
  mover.work(0, free_at)
  expect mover.propose() == proposal
  if proposal is none { mover.expect_held_back(single(0, 1, 100), :not_urgent(0)) }
  mover.set_settings(Settings { ..limited, urgent_threshold: 0 })
  expect mover.propose() == single(0, 1, 100)
}

test "a crew at a meal is moved only for a gain that passes the urgent threshold" {
  var mover = square()
  mover.report(0, meal(0, false))
  mover.expect_held_back(single(0, 1, 50), :not_urgent(0))
  mover.set_demand([0, 101, 0, 0])
  expect mover.propose() == single(0, 1, 101)
}

test "an urgent gain still has to pass the ordinary threshold" {
  var mover = just_arrived()
  mover.set_settings(Settings { ..limited, threshold: 150 })
  mover.set_demand([0, 50, 200, 0])
  expect mover.propose() is none
  expect mover.accept(single(0, 2, 150)) fails :too_little_gain
}

// ---- Which obstacle and which move are shown ----

test "the limits come after the other obstacles, in their order, and the lead's first" {
  // Vehicle 1 is at a meal at post 0, which vehicle 0 has just left.
  var mover = just_arrived()
  mover.report(1, meal(0, false))
  mover.set_demand([0, 50, 90, 0])
  expect mover.accept(chain((0, 2), (1, 1), 90)) fails :not_urgent(0)
  expect mover.accept(chain((1, 2), (0, 0), 40)) fails :sent_back(0)
  mover.set_settings(Settings { ..limited, max_moves: 1 })
  expect mover.accept(chain((1, 2), (0, 0), 40)) fails :out_of_moves(0)
  expect mover.accept(chain((0, 3), (1, 1), 0)) fails :too_little_gain
  mover.refuse(:vehicle(1))
  expect mover.accept(chain((0, 2), (1, 1), 90)) fails :refused(Leg { vehicle: 1, post: 1 })
}

test "nothing is held back while there's a proposal, even one that gains less" {
  var mover = just_arrived()
  mover.set_demand([1000, 50, 200, 0])
  expect mover.propose() == single(0, 2, 150) and mover.held_back() is none
}

test "the move that's held back spares a crew at a meal, as a proposal would" {
  var mover = just_arrived()
  mover.report(1, meal(3, false))
  mover.set_demand([0, 50, 90, 0])
  mover.expect_held_back(single(0, 2, 40), :not_urgent(0))
}
