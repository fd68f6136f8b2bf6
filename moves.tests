// Tests of proposing moves and accepting them.

// ---- Single moves ----

test "a spare vehicle is sent to the gap that a call leaves" {
  var mover = street([9; 6], [1, 4], [:idle(1), :idle(1), :idle(4)])
  expect mover.propose() is none
  mover.report(2, :on_call(none))
  expect mover.propose() == single(0, 4, 27)
}

test "a gain has to pass the threshold, and not just meet it" {
  expect street([0, 0, 0, 10], [3], [:idle(0)]).propose() is none
  expect street([0, 0, 0, 11], [3], [:idle(0)]).propose() == single(0, 3, 11)
}

test "what a vehicle leaves behind counts against its move" {
  expect street([20, 0, 0, 30], [3], [:idle(0)]).propose() is none
  expect street([19, 0, 0, 30], [3], [:idle(0)]).propose() == single(0, 3, 11)
}

test "a district that stays within reach is neither gained nor lost" {
  expect street([0, 500, 0, 30], [2], [:idle(0)]).propose() == single(0, 2, 30)
}

test "a crew that isn't available stays put, however much is at stake" {
  busy = each(Status.off_duty, :on_call(none), call_until(0, 0), meal(0, true), meal(0, true, 0))
  expect street([0, 0, 0, 4_000_000_000], [3], [busy]).propose() is none
}

test "no drive is longer than the limit" {
  expect street([0, 0, 0, 0, 0, 50], [4], [:idle(0)]).propose() == single(0, 4, 50)
  expect street([0, 0, 0, 0, 0, 50], [5], [:idle(0)]).propose() is none
}

test "no second vehicle is sent where one is already going" {
  expect street([0, 0, 0, 50], [3], [driving(0, 3), :idle(0)]).propose() is none
}

test "a vehicle on its way can be diverted, from where it is now" {
  expect street([0, 0, 0, 0, 0, 0, 50], [0, 6], [driving(2, 0)]).propose() == single(0, 6, 50)
}

test "diverting a vehicle to the post of the district that it's in is a move like any other" {
  var mover = square_with([0, 50, 0, 0], [driving(1, 3)])
  expect mover.accept_all() == [single(0, 1, 50)]
  mover.expect_crew(0, driving(1, 1), moves: 1, until: 900)
  mover.take_back()
  mover.expect_crew(0, driving(1, 3), moves: 0, until: none)
}

test "even the drive across a vehicle's own district can be too long" {
  settings = Settings { ..limited, max_drive: 59 }
  mover = square_with([0, 50, 0, 0], [driving(1, 3)], settings: settings)
  expect mover.propose() is none and mover.held_back() is none
}

// ---- Chains ----

test "two vehicles go a short way each when one would have too far to go" {
  var mover = long_street()
  expect mover.accept_all() == [chain((1, 6), (0, 3), 49)]
  expect mover.status(0) == driving(0, 3) and mover.status(1) == driving(3, 6)
}

test "a second crew isn't disturbed when one can do the job" {
  var mover = long_street()
  mover.set_settings(Settings { ..usual, max_drive: 600 })
  expect mover.propose() == single(0, 6, 49)
}

test "a chain only backfills a post" {
  expect street([1, 0, 0, 90, 0, 0, 50], [0, 6], [:idle(0), :idle(3)]).propose() is none
}

// ---- Ranking ----

test "the greatest gain wins, and then the shortest drive" {
  expect street([0, 0, 0, 20, 0, 1], [2, 4], [:idle(0)]).propose() == single(0, 4, 21)
  expect street([0, 0, 0, 20, 0, 0], [4, 2], [:idle(0), :idle(1)]).propose() == single(1, 2, 20)
}

test "a rested crew goes in place of a tired one that's nearer" {
  var mover = street([0, 0, 0, 0, 50], [4], [:idle(0), :idle(2)])
  mover.work(1, 3600)
  expect mover.propose() == single(1, 4, 50)
  mover.work(1, 1)
  expect mover.propose() == single(0, 4, 50)
}

test "two rested crews go in place of a tired one" {
  var mover = street([1, 0, 0, 90, 0, 0, 0, 50], [3, 7], [:idle(0), :idle(3), :idle(5)])
  mover.work(2, 4000)
  expect mover.propose() == chain((1, 7), (0, 3), 49)
}

test "a tired crew goes if nobody else can" {
  var mover = street([0, 0, 0, 50], [3], [:idle(0)])
  mover.work(0, 4000)
  expect mover.propose() == single(0, 3, 50)
}

test "a rested crew's small move can shut out a tired crew's urgent one, and none is held back" {
  var mover = square_with([1000, 11, 900, 0], [:idle(0), :on_call(none)])
  mover.set_travel([
    60, 400, 800, 800,
    800, 60, 800, 800,
    800, 800, 60, 800,
    200, 800, 400, 60,
  ])

  var rested = copy mover
  rested.advance_to(3600)
  rested.report(1, :idle(3))
  expect rested.propose() == single(1, 2, 900)

  mover.advance_to(3601)
  mover.report(1, :idle(3))
  expect mover.accept_all() == [single(0, 1, 11)]
  expect mover.held_back() is none
  expect mover.insist(single(1, 2, 900)) fails :too_little_gain
}

test "an unprotected meal is interrupted only if nobody else can go" {
  var mover = street([0, 0, 0, 0, 50], [4], [:idle(0), meal(2, false)])
  expect mover.propose() == single(0, 4, 50)
  mover.report(0, :off_duty)
  expect mover.propose() == single(1, 4, 50)
}

test "of two crews at one post, the fresher goes" {
  var mover = street([0, 0, 0, 50], [3], [:idle(0), :idle(0)])
  mover.work(0, 1)
  expect mover.propose() == single(1, 3, 50)
}

test "a tie goes to the lowest vehicle and post, unless another drive is a second shorter" {
  var mover = square_with([0, 0, 50, 50], [:idle(0), :idle(0)], posts: [3, 2, 3, 0])
  expect mover.propose() == single(0, 2, 50)
  mover.set_travel_time(0, 3, 399)
  expect mover.propose() == single(0, 3, 50)
}

test "a tie between chains goes to the lowest backfill, unless another's drive is a second shorter" {
  var mover = square_with([0, 1000, 50, 0], [:idle(3), :idle(0), :idle(1)])
  mover.set_travel_time(0, 2, 800)
  mover.set_travel_time(3, 2, 800)
  expect mover.propose() == chain((2, 2), (0, 1), 50)
  mover.set_travel_time(0, 1, 399)
  expect mover.propose() == chain((2, 2), (1, 1), 50)
}

test "a settled crew goes before a settling one, and that before one at a meal" {
  var mover = just_arrived()
  mover.report(1, :idle(3))
  mover.set_demand([0, 50, 300, 270])
  expect mover.propose() == single(1, 2, 30)
  mover.report(1, meal(0, false))
  mover.set_demand([0, 50, 300, 0])
  expect mover.propose() == single(0, 2, 250)
  mover.set_settings(Settings { ..limited, max_moves: 1 })
  expect mover.propose() == single(1, 2, 300)
}

// ---- Obstacles ----

test "a move can't be accepted once its crew is busy" {
  var mover = street([0, 0, 0, 50], [3], [:idle(0)])
  move = mover.propose() else panic("there's a gap")
  busy = each(Status.on_call(none), meal(0, true), :off_duty)
  mover.report(0, busy)
  expect mover.accept(move) fails :unavailable(0)
  expect mover.status(0) == busy
}

test "a move can't be accepted once it's no longer worth making" {
  var mover = street([0, 0, 0, 50], [3], [:idle(0)])
  move = mover.propose() else panic("there's a gap")
  mover.set_demand([0, 0, 0, 10])
  expect mover.accept(move) fails :too_little_gain
  mover.set_demand([0, 0, 0, 11])
  mover.accept(move)
}

test "a move that was never proposed is held to the same rules" {
  var mover = street([0, 0, 0, 0, 0, 50], [0, 5], [:idle(0)])
  expect mover.accept(single(0, 5, 50)) fails :too_far(0)
  (vehicle, post) = each((-1, 5), (1, 5), (0, -1), (0, 6), (0, 4), (0, 0))
  expect mover.accept(single(vehicle, post, 50)) fails :not_a_move
}

test "a chain's legs have to join up" {
  var mover = long_street()
  expect mover.accept(chain((1, 6), each((1, 0), (1, 3)), 49)) fails :not_a_move
  mover.report(1, :idle(4))
  expect mover.accept(chain((1, 6), (0, 3), 49)) fails :not_a_move
}

test "a refusal is a leg's last obstacle, but comes before legs that don't join up" {
  var mover = square_needing_chain()
  mover.refuse(:vehicle(0))
  expect mover.accept(single(0, 2, 50)) fails :too_far(0)
  expect mover.accept(single(0, 0, 50)) fails :not_a_move
  expect mover.accept(chain((1, 2), (0, 3), 50)) fails :refused(Leg { vehicle: 0, post: 3 })
}

test "the lead's obstacle comes before the backfill's" {
  var mover = square_needing_chain()
  mover.refuse(:vehicle(0))
  mover.report(1, :on_call(none))
  expect mover.accept(chain((0, 2), (1, 0), 50)) fails :too_far(0)
  expect mover.accept(chain((1, 2), (0, 1), 50)) fails :unavailable(1)
}

// ---- Accepting ----

test "accepted moves close one gap after another" {
  var mover = street([30, 0, 0, 0, 0, 0, 50], [0, 6], [:idle(3), :idle(3), :idle(3)])
  expect mover.accept_all() == [single(0, 6, 50), single(1, 0, 30)]
  expect [0, 1, 2].map(id => mover.status(id)) == [driving(3, 6), driving(3, 0), :idle(3)]

  // Nobody has got there yet.
  expect mover.uncovered() == [0, 1, 5, 6]
}

test "an accepted vehicle sets off from where it is, whatever it was doing" {
  var mover =
    street([0, 0, 0, 0, 50], [0, 4], [each(Status.idle(1), driving(1, 0), meal(1, false))])
  expect mover.accept_all() == [single(0, 4, 50)]
  expect mover.status(0) == driving(1, 4)
  expect mover.uncovered() == [3, 4]
}

test "if either crew becomes busy, no part of a chain is carried out" {
  var mover = long_street()
  (busy, other, base) = each((0, 1, 3), (1, 0, 0))
  mover.report(busy, :on_call(none))
  expect mover.accept(chain((1, 6), (0, 3), 49)) fails Obstacle.unavailable(busy)
  expect mover.status(other) == :idle(base)
}

// ---- Insisting ----

test "the dispatcher can insist on a move that's beyond a crew's allowance" {
  var mover = just_arrived(Settings { ..limited, max_moves: 1 })
  mover.advance_to(901)
  mover.set_demand([0, 50, 1000, 0])
  mover.insist(single(0, 2, 950))
  expect mover.status(0) == driving(1, 2)
  expect mover.move_count(0) == 2 and mover.settling_until(0) == 1801

  mover.report(0, :off_duty)
  mover.report(0, :idle(1))
  expect mover.move_count(0) == 0 and mover.settling_until(0) is none
  expect mover.propose() == single(0, 2, 950)
}

test "a crew that the dispatcher sends back isn't then sent forth again" {
  var mover = just_arrived()
  mover.set_demand([1000, 50, 0, 0])
  mover.insist(single(0, 0, 950))
  mover.set_demand([0, 1000, 0, 0])
  expect mover.accept(single(0, 1, 1000)) fails :sent_back(0)
}

test "insisting on a chain counts for both crews, and leaves both settling" {
  mover = chain_insisted_on()
  mover.expect_crew(0, driving(1, 2), moves: 2, until: 960)
  mover.expect_crew(1, driving(2, 3), moves: 1, until: 960)
}

test "insisting doesn't get past a refusal or the threshold" {
  var mover = just_arrived()
  mover.set_demand([0, 50, 150, 0])
  mover.refuse(:post(2))
  expect mover.propose() is none and mover.held_back() is none
  expect mover.insist(single(0, 2, 100)) fails :refused(Leg { vehicle: 0, post: 2 })
  expect mover.move_count(0) == 1
  expect mover.insist(single(0, 3, 100)) fails :too_little_gain
  expect mover.move_count(0) == 1
}

test "a crew that isn't available can't be moved even by insisting" {
  var mover = just_arrived()
  mover.set_demand([0, 50, 150, 0])
  mover.report(0, each(meal(1, true), :on_call(none)))
  expect mover.held_back() is none
  expect mover.insist(single(0, 2, 100)) fails :unavailable(0)
  expect mover.move_count(0) == 1
}
