// Tests of which of several moves is proposed.

test "the greatest gain wins, and then the shortest drive" {
  expect street([0, 0, 0, 20, 0, 1], [2, 4], [:idle(0)]).propose() == single(0, 4, 21)
  expect street([0, 0, 0, 20, 0, 0], [4, 2], [:idle(0), :idle(1)]).propose() == single(1, 2, 20)
}

test "a rested crew goes in place of a tired one that's nearer" {
  var mover = street([0, 0, 0, 0, 50], [4], [:idle(0), :idle(2)])
  mover.work(1, 3600)
  expect mover.propose() == single(1, 4, 50)
  mover.work(1, 1)
  expect mover.propose() == single(0, 4, 50)
}

test "two rested crews go in place of a tired one" {
  var mover = street([1, 0, 0, 90, 0, 0, 0, 50], [3, 7], [:idle(0), :idle(3), :idle(5)])
  mover.work(2, 4000)
  expect mover.propose() == chain((1, 7), (0, 3), 49)
}

test "a tired crew goes if nobody else can" {
  var mover = street([0, 0, 0, 50], [3], [:idle(0)])
  mover.work(0, 4000)
  expect mover.propose() == single(0, 3, 50)
}

test "a rested crew's small move can shut out a tired crew's urgent one, and none is held back" {
  var mover = square_with([1000, 11, 900, 0], [:idle(0), :on_call(none)])
  mover.set_travel([
    60, 400, 800, 800,
    800, 60, 800, 800,
    800, 800, 60, 800,
    200, 800, 400, 60,
  ])

  var rested = copy mover
  rested.advance_to(3600)
  rested.report(1, :idle(3))
  expect rested.propose() == single(1, 2, 900)

  mover.advance_to(3601)
  mover.report(1, :idle(3))
  expect mover.accept_all() == [single(0, 1, 11)]
  expect mover.held_back() is none
  expect mover.insist(single(1, 2, 900)) fails :too_little_gain
}

test "an unprotected meal is interrupted only if nobody else can go" {
  var mover = street([0, 0, 0, 0, 50], [4], [:idle(0), meal(2, false)])
  expect mover.propose() == single(0, 4, 50)
  mover.report(0, :off_duty)
  expect mover.propose() == single(1, 4, 50)
}

test "of two crews at one post, the fresher goes" {
  var mover = street([0, 0, 0, 50], [3], [:idle(0), :idle(0)])
  mover.work(0, 1)
  expect mover.propose() == single(1, 3, 50)
}

test "a tie goes to the lowest vehicle and post, unless another drive is a second shorter" {
  var mover = square_with([0, 0, 50, 50], [:idle(0), :idle(0)], posts: [3, 2, 3, 0])
  expect mover.propose() == single(0, 2, 50)
  mover.set_travel_time(0, 3, 399)
  expect mover.propose() == single(0, 3, 50)
}

test "a tie between chains goes to the lowest backfill, unless another's drive is shorter" {
  var mover = square_with([0, 1000, 50, 0], [:idle(3), :idle(0), :idle(1)])
  mover.set_travel_time(0, 2, 800)
  mover.set_travel_time(3, 2, 800)
  expect mover.propose() == chain((2, 2), (0, 1), 50)
  mover.set_travel_time(0, 1, 399)
  expect mover.propose() == chain((2, 2), (1, 1), 50)
}

test "a settled crew goes before a settling one, and that before one at a meal" {
  var mover = just_arrived()
  mover.report(1, :idle(3))
  mover.set_demand([0, 50, 300, 270])
  expect mover.propose() == single(1, 2, 30)
  mover.report(1, meal(0, false))
  mover.set_demand([0, 50, 300, 0])
  expect mover.propose() == single(0, 2, 250)
  mover.set_settings(Settings { ..limited, max_moves: 1 })
  expect mover.propose() == single(1, 2, 300)
}
