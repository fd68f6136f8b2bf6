// Tests of the dispatcher's refusals.

// ---- What a refusal rules out ----

test "a refusal rules out a leg, a vehicle or a post, and the next best is proposed" {
  (refusal, next) = each(
    (Refusal.leg(Leg { vehicle: 1, post: 4 }), single(1, 5, 50)),
    (Refusal.vehicle(1), single(0, 4, 50)),
    (Refusal.post(4), single(1, 5, 50)),
  )

  var mover = street([0, 0, 0, 0, 0, 50], [4, 5], [:idle(0), :idle(2)])
  expect mover.propose() == single(1, 4, 50)
  mover.refuse(refusal)
  expect mover.propose() == next
  expect mover.accept(single(1, 4, 50)) fails :refused(Leg { vehicle: 1, post: 4 })
}

test "a refusal applies to a chain's backfill too" {
  var mover = long_street()
  mover.refuse(each(Refusal.leg(Leg { vehicle: 0, post: 3 }), :vehicle(0), :post(3)))
  expect mover.propose() is none
}

test "a refusal of something that doesn't exist is an error" {
  var mover = long_street()
  expect mover.refuse(
    each(Refusal.vehicle(2), :leg(Leg { vehicle: 2, post: 3 }))
  ) fails :unknown_vehicle(2)
  expect mover.refuse(each(Refusal.post(1), :leg(Leg { vehicle: 0, post: 1 }))) fails :unknown_post(
    1
  )
}

// ---- How long it lasts ----

test "a refusal holds for its whole time, even across a call, and then lapses" {
  var mover = street([0, 0, 0, 50], [3], [:idle(0)])
  mover.advance_to(50)
  mover.refuse(:vehicle(0))
  mover.work(0, 600)
  expect mover.propose() is none
  mover.advance_to(651)
  expect mover.propose() == single(0, 3, 50)
}

test "a refusal of a vehicle outlasts a change of crew" {
  var mover = square_with([0, 50, 0, 0], [:idle(0)])
  mover.refuse(:vehicle(0))
  mover.report(0, :off_duty)
  mover.report(0, :idle(0))
  mover.advance_to(900)
  expect mover.propose() is none and mover.held_back() is none
  expect mover.insist(single(0, 1, 50)) fails :refused(Leg { vehicle: 0, post: 1 })
  mover.advance_to(901)
  expect mover.propose() == single(0, 1, 50)
}

test "refusing again starts the time again" {
  var mover = street([0, 0, 0, 50], [3], [:idle(0)])
  mover.refuse(:post(3))
  mover.advance_to(500)
  mover.refuse(:post(3))
  mover.advance_to(1100)
  expect mover.propose() is none
}

test "refusing again never cuts a refusal short" {
  var mover = street([0, 0, 0, 50], [3], [:idle(0)])
  mover.refuse(:post(3))
  mover.set_settings(Settings { ..usual, refusal_time: 10 })
  mover.refuse(:post(3))
  mover.advance_to(600)
  expect mover.propose() is none
}

test "a refusal keeps the length that was set when it was made" {
  var mover = street([0, 0, 0, 50], [3], [:idle(0)])
  mover.refuse(:post(3))
  mover.set_settings(Settings { ..usual, refusal_time: each(u32(0), 9000) })
  mover.advance_to(600)
  expect mover.propose() is none
  mover.advance_to(601)
  expect mover.propose() == single(0, 3, 50)
}

test "a refusal that outlasts the clock's range doesn't wrap around" {
  var mover = street([0, 0, 0, 50], [3], [:idle(0)])
  mover.advance_to(u32.max_value() - 1)
  mover.refuse(:post(3))
  mover.advance_to(u32.max_value())
  expect mover.propose() is none
}
