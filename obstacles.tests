// Tests of why a move can't be accepted.

test "a move can't be accepted once its crew is busy" {
  var mover = street([0, 0, 0, 50], [3], [:idle(0)])
  move = mover.propose() else panic("there's a gap")
  busy = each(Status.on_call(none), meal(0, true), :off_duty)
  mover.report(0, busy)
  expect mover.accept(move) fails :unavailable(0)
  expect mover.status(0) == busy
}

test "a move can't be accepted once it's no longer worth making" {
  var mover = street([0, 0, 0, 50], [3], [:idle(0)])
  move = mover.propose() else panic("there's a gap")
  mover.set_demand([0, 0, 0, 10])
  expect mover.accept(move) fails :too_little_gain
  mover.set_demand([0, 0, 0, 11])
  mover.accept(move)
}

test "a move that was never proposed is held to the same rules" {
  var mover = street([0, 0, 0, 0, 0, 50], [0, 5], [:idle(0)])
  expect mover.accept(single(0, 5, 50)) fails :too_far(0)
  (vehicle, post) = each((-1, 5), (1, 5), (0, -1), (0, 6), (0, 4), (0, 0))
  expect mover.accept(single(vehicle, post, 50)) fails :not_a_move
}

test "a chain's legs have to join up" {
  var mover = long_street()
  expect mover.accept(chain((1, 6), each((1, 0), (1, 3)), 49)) fails :not_a_move
  mover.report(1, :idle(4))
  expect mover.accept(chain((1, 6), (0, 3), 49)) fails :not_a_move
}

test "a refusal is a leg's last obstacle, but comes before legs that don't join up" {
  var mover = square_needing_chain()
  mover.refuse(:vehicle(0))
  expect mover.accept(single(0, 2, 50)) fails :too_far(0)
  expect mover.accept(single(0, 0, 50)) fails :not_a_move
  expect mover.accept(chain((1, 2), (0, 3), 50)) fails :refused(Leg { vehicle: 0, post: 3 })
}

test "the lead's obstacle comes before the backfill's" {
  var mover = square_needing_chain()
  mover.refuse(:vehicle(0))
  mover.report(1, :on_call(none))
  expect mover.accept(chain((0, 2), (1, 0), 50)) fails :too_far(0)
  expect mover.accept(chain((1, 2), (0, 1), 50)) fails :unavailable(1)
}
