// Three kinds of random exercise, in each of which the library has to agree with the model.

import random
import ./exercise as exercises { Exercise }
import ./model { Model, as_move, indexes }
import ./random_inputs { large_model, random_move, small_model }
import /standby { CannotTakeBack, HeldBack, Leg, Move }

// ---- Plain exercises ----

data Proposal { move: Move, diverts_far_off: Bool }

// Plays an exercise with no limits, and returns the proposals that came up.
fn play_plain(seed: Int, make_model: fn(edit random.Rng) -> Model) -> List<Proposal> {
  var exercise = Exercise.new(seed, make_model), proposals = List<Proposal>()
  for _ in 0..40 {
    exercise.make_mistake()
    exercise.check_read_backs()
    advice = exercise.check_advice()
    expect advice.held_back is none
    if advice.proposal is some(move) {
      donor = exercise.model.fleet[(move.backfill else move.lead).vehicle]
      proposals.push(Proposal { move, diverts_far_off: exercise.model.is_far_off(donor) })
    }

    exercise.take_step(advice.proposal)
  }

  proposals
}

test "the library agrees with the model in any exercise" (seed: Int) {
  _ = play_plain(seed, small_model)
}

test "the library agrees in a fixed set of exercises, which has plenty of single moves and chains" {
  proposals = indexes(600).flat_map(seed => play_plain(seed, small_model))
  singles = proposals.filter(proposal => proposal.move.backfill is none)
  chains = proposals.filter(proposal => proposal.move.backfill is not none)
  expect singles.size > 1000 and singles.count(single => single.diverts_far_off) > 100
  expect chains.size > 100 and chains.count(chain => chain.diverts_far_off) > 10
}

test "the library agrees on fleets of 25 to 69, and moves the later vehicles too" {
  set_time_limit(120s)
  proposals = indexes(40).flat_map(seed => play_plain(seed, large_model))
  expect proposals.count(proposal => proposal.move.lead.vehicle > 20) > 20
  expect proposals.any(proposal => proposal.move.backfill is not none)
}

// ---- Restless exercises ----

// Plays an exercise in which the demand keeps shifting and most moves are taken, so that crews run
// into the limits. Returns the moves that were held back.
fn play_restless(seed: Int) -> List<HeldBack> {
  var exercise = Exercise.new(seed, small_model), held_back = List<HeldBack>()
  for round in 0..30 {
    exercise.shift_demand()
    if round % 10 == 0 { exercise.set_random_limits() }
    advice = exercise.check_advice()
    if advice.held_back is some(held) { held_back.push(held) }

    if exercise.rng.choice(exercise.model.worthwhile_moves()) is some(legs) {
      if exercise.model.limits_on(legs).first() is some(limit) {
        expect exercise.mover.accept(as_move(legs, 0)) fails limit
      }

      is_insisting = exercise.rng.chance(0.3)
      exercise.try_move(legs, is_insisting)
    }

    any_move = random_move(edit exercise.rng, exercise.model)
    exercise.try_move(any_move, is_insisting: true)
    exercise.take_step(advice.proposal)
    exercise.check_read_backs()
  }

  held_back
}

test "the library agrees about the limits in any restless exercise" (seed: Int) {
  _ = play_restless(seed)
}

test "the library agrees in a fixed set of restless exercises, which meets each limit often" {
  set_time_limit(120s)
  held_back = indexes(2000).flat_map(seed => play_restless(seed))
  expect held_back.count(held => held.move.backfill is not none) > 20
  obstacles = held_back.map(held => held.obstacle)
  expect obstacles.count(obstacle => obstacle is :out_of_moves(_)) > 100
  expect obstacles.count(obstacle => obstacle is :sent_back(_)) > 100
  expect obstacles.count(obstacle => obstacle is :not_urgent(_)) > 100
}

// ---- Hesitant exercises ----

data Attempt { legs: List<Leg>, failure: CannotTakeBack? }

// Plays an exercise in which moves are often taken back, after a few other things have happened.
fn play_hesitant(seed: Int) -> List<Attempt> {
  var exercise = Exercise.new(seed, small_model), attempts = List<Attempt>()
  for _ in 0..20 {
    exercise.shift_demand()
    exercise.set_random_limits()
    _ = exercise.check_advice()

    if exercise.rng.choice(exercise.model.worthwhile_moves()) is some(legs) {
      exercise.check_no_trace(legs)
      is_insisting = exercise.rng.chance(0.7)
      exercise.try_move(legs, is_insisting)
    }

    for _ in 0..exercise.rng.below(6) {
      exercise.take_step(none)
      if exercise.rng.chance(0.3) { exercise.report_progress() }
    }

    exercise.make_mistake()
    if exercise.rng.chance(0.6) {
      legs = exercise.model.latest?.legs else []
      attempts.push(Attempt { legs, failure: exercise.try_take_back() })
    }

    exercise.check_read_backs()
  }

  attempts
}

test "the library agrees about taking back in any hesitant exercise" (seed: Int) {
  _ = play_hesitant(seed)
}

test "the library agrees in a fixed set of hesitant exercises, which meets each outcome often" {
  set_time_limit(120s)
  attempts = indexes(1500).flat_map(seed => play_hesitant(seed))
  expect attempts.count(attempt => attempt.failure is none and attempt.legs.size == 1) > 1000
  expect attempts.count(attempt => attempt.failure is none and attempt.legs.size == 2) > 100
  failures = attempts.filter_map(attempt => attempt.failure)
  expect failures.count(failure => failure is :nothing_to_take_back) > 100
  expect failures.count(failure => failure is :unavailable(_)) > 100
  expect failures.count(failure => failure is :new_shift(_)) > 100
  expect failures.count(failure => failure is :too_late(_)) > 100
}
