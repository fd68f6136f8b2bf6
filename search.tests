// Tests of which moves are found.

// ---- Single moves ----

test "a spare vehicle is sent to the gap that a call leaves" {
  var mover = street([9; 6], [1, 4], [:idle(1), :idle(1), :idle(4)])
  expect mover.propose() is none
  mover.report(2, :on_call(none))
  expect mover.propose() == single(0, 4, 27)
}

test "a gain has to pass the threshold, and not just meet it" {
  expect street([0, 0, 0, 10], [3], [:idle(0)]).propose() is none
  expect street([0, 0, 0, 11], [3], [:idle(0)]).propose() == single(0, 3, 11)
}

test "what a vehicle leaves behind counts against its move" {
  expect street([20, 0, 0, 30], [3], [:idle(0)]).propose() is none
  expect street([19, 0, 0, 30], [3], [:idle(0)]).propose() == single(0, 3, 11)
}

test "a district that stays within reach is neither gained nor lost" {
  expect street([0, 500, 0, 30], [2], [:idle(0)]).propose() == single(0, 2, 30)
}

test "a crew that isn't available stays put, however much is at stake" {
  busy = each(Status.off_duty, :on_call(none), call_until(0, 0), meal(0, true), meal(0, true, 0))
  expect street([0, 0, 0, 4_000_000_000], [3], [busy]).propose() is none
}

test "no drive is longer than the limit" {
  expect street([0, 0, 0, 0, 0, 50], [4], [:idle(0)]).propose() == single(0, 4, 50)
  expect street([0, 0, 0, 0, 0, 50], [5], [:idle(0)]).propose() is none
}

test "no second vehicle is sent where one is already going" {
  expect street([0, 0, 0, 50], [3], [driving(0, 3), :idle(0)]).propose() is none
}

test "a vehicle on its way can be diverted, from where it is now" {
  expect street([0, 0, 0, 0, 0, 0, 50], [0, 6], [driving(2, 0)]).propose() == single(0, 6, 50)
}

test "diverting a vehicle to the post of the district that it's in is a move like any other" {
  var mover = square_with([0, 50, 0, 0], [driving(1, 3)])
  expect mover.accept_all() == [single(0, 1, 50)]
  mover.expect_crew(0, driving(1, 1), moves: 1, until: 900)
  mover.take_back()
  mover.expect_crew(0, driving(1, 3), moves: 0, until: none)
}

test "even the drive across a vehicle's own district can be too long" {
  settings = Settings { ..limited, max_drive: 59 }
  mover = square_with([0, 50, 0, 0], [driving(1, 3)], settings: settings)
  expect mover.propose() is none and mover.held_back() is none
}

// ---- Chains ----

test "two vehicles go a short way each when one would have too far to go" {
  var mover = long_street()
  expect mover.accept_all() == [chain((1, 6), (0, 3), 49)]
  expect mover.status(0) == driving(0, 3) and mover.status(1) == driving(3, 6)
}

test "a second crew isn't disturbed when one can do the job" {
  var mover = long_street()
  mover.set_settings(Settings { ..usual, max_drive: 600 })
  expect mover.propose() == single(0, 6, 49)
}

test "a chain only backfills a post" {
  expect street([1, 0, 0, 90, 0, 0, 50], [0, 6], [:idle(0), :idle(3)]).propose() is none
}
