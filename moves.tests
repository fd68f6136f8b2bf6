// Tests of carrying a move out.

// ---- Accepting ----

test "accepted moves close one gap after another" {
  var mover = street([30, 0, 0, 0, 0, 0, 50], [0, 6], [:idle(3), :idle(3), :idle(3)])
  expect mover.accept_all() == [single(0, 6, 50), single(1, 0, 30)]
  expect [0, 1, 2].map(id => mover.status(id)) == [driving(3, 6), driving(3, 0), :idle(3)]

  // Nobody has got there yet.
  expect mover.uncovered() == [0, 1, 5, 6]
}

test "an accepted vehicle sets off from where it is, whatever it was doing" {
  var mover =
    street([0, 0, 0, 0, 50], [0, 4], [each(Status.idle(1), driving(1, 0), meal(1, false))])
  expect mover.accept_all() == [single(0, 4, 50)]
  expect mover.status(0) == driving(1, 4)
  expect mover.uncovered() == [3, 4]
}

test "if either crew becomes busy, no part of a chain is carried out" {
  var mover = long_street()
  (busy, other, base) = each((0, 1, 3), (1, 0, 0))
  mover.report(busy, :on_call(none))
  expect mover.accept(chain((1, 6), (0, 3), 49)) fails Obstacle.unavailable(busy)
  expect mover.status(other) == :idle(base)
}

// ---- Insisting ----

test "the dispatcher can insist on a move that's beyond a crew's allowance" {
  var mover = just_arrived(Settings { ..limited, max_moves: 1 })
  mover.advance_to(901)
  mover.set_demand([0, 50, 1000, 0])
  mover.insist(single(0, 2, 950))
  expect mover.status(0) == driving(1, 2)
  expect mover.move_count(0) == 2 and mover.settling_until(0) == 1801

  mover.report(0, :off_duty)
  mover.report(0, :idle(1))
  expect mover.move_count(0) == 0 and mover.settling_until(0) is none
  expect mover.propose() == single(0, 2, 950)
}

test "a crew that the dispatcher sends back isn't then sent forth again" {
  var mover = just_arrived()
  mover.set_demand([1000, 50, 0, 0])
  mover.insist(single(0, 0, 950))
  mover.set_demand([0, 1000, 0, 0])
  expect mover.accept(single(0, 1, 1000)) fails :sent_back(0)
}

test "insisting on a chain counts for both crews, and leaves both settling" {
  mover = chain_insisted_on()
  mover.expect_crew(0, driving(1, 2), moves: 2, until: 960)
  mover.expect_crew(1, driving(2, 3), moves: 1, until: 960)
}

test "insisting doesn't get past a refusal or the threshold" {
  var mover = just_arrived()
  mover.set_demand([0, 50, 150, 0])
  mover.refuse(:post(2))
  expect mover.propose() is none and mover.held_back() is none
  expect mover.insist(single(0, 2, 100)) fails :refused(Leg { vehicle: 0, post: 2 })
  expect mover.move_count(0) == 1
  expect mover.insist(single(0, 3, 100)) fails :too_little_gain
  expect mover.move_count(0) == 1
}

test "a crew that isn't available can't be moved even by insisting" {
  var mover = just_arrived()
  mover.set_demand([0, 50, 150, 0])
  mover.report(0, each(meal(1, true), :on_call(none)))
  expect mover.held_back() is none
  expect mover.insist(single(0, 2, 100)) fails :unavailable(0)
  expect mover.move_count(0) == 1
}
