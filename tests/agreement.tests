// Random exercises that compare the library with the model.

import random
import ./model as plain { Model, as_move, indexes, never_arrives }
import ./random_inputs {
  large_model, random_move, random_settings, random_status, random_travel, small_model,
  small_numbers, with_random_limits,
}
import /bad_input { BadInput }
import /standby { CannotTakeBack, HeldBack, Leg, Move, Mover, Refusal }
import /status { Drive, MealBreak, Release, Status }

fn try_move(edit model: Model, edit mover: Mover, legs: [Leg], is_insisting: Bool) {
  was_accepted = {
    if is_insisting { mover.insist(as_move(legs, 0)) } else { mover.accept(as_move(legs, 0)) }
    true
  } catch obstacle {
    expect model.has_obstacle(legs, obstacle)
    false
  }

  expect was_accepted
    == if is_insisting { model.is_worthwhile(legs) } else { model.is_acceptable(legs) }
  if was_accepted { model.carry_out(legs) }
}

// Does one random thing to both. `proposal` is the best move, if there is one.
fn take_step(edit rng: random.Rng, edit model: Model, edit mover: Mover, proposal: List<Leg>?) {
  size = model.demand.size
  any_move = random_move(edit rng, model)
  legs = if rng.chance(0.5) { proposal else any_move } else { any_move }
  match rng.below(10) {
    0 | 1 => try_move(edit model, edit mover, legs, is_insisting: false)
    2 => {
      leg = legs[rng.below(legs.size)]
      refusal = [Refusal.leg(leg), :vehicle(leg.vehicle), :post(leg.post)][rng.below(3)]
      mover.refuse(refusal)
      model.refusals.push((refusal, model.now + model.settings.refusal_time))
    }
    3 | 4 => {
      for _ in 0..rng.below(4) { model.tick() }
      mover.advance_to(u32(model.now))
    }
    5 => {
      model.demand = small_numbers(edit rng, size, 6)
      model.travel = random_travel(edit rng, size)
      model.settings = random_settings(edit rng)
      mover.set_demand(model.demand)
      mover.set_travel(model.travel)
      mover.set_settings(model.settings)
    }
    else => {
      vehicle = rng.below(model.fleet.size)
      status = random_status(edit rng, size, model.now)
      mover.report(vehicle, status)
      model.report(vehicle, status)
    }
  }
}

// Makes one call with a bad number in it. The model isn't told, so the two go on agreeing only if
// the call has changed nothing.
fn make_mistake(edit rng: random.Rng, model: Model, edit mover: Mover) {
  size = model.demand.size
  vehicle = rng.below(model.fleet.size)
  post = model.posts[0]
  no_vehicle = [-1, model.fleet.size, Int.min_value(), Int.max_value()][rng.below(4)]
  nowhere = [-1, size, Int.min_value(), Int.max_value()][rng.below(4)]
  no_post = rng.choice(indexes(size).filter(district => not model.posts.has(district)) + [nowhere])
    else panic("it isn't empty")
  off_by = [-1, 1][rng.below(2)]
  match rng.below(8) {
    0 => expect mover.set_demand(
      List.filled(size + off_by, u32(1))
    ) fails BadInput.wrong_demand_count
    1 => expect mover.set_travel(
      List.filled(size * size + off_by, u32(1))
    ) fails BadInput.wrong_travel_count
    2 => if model.now > 0 {
      expect mover.advance_to(u32(rng.below(model.now))) fails :clock_went_back
    }
    3 => expect mover.report(no_vehicle, :off_duty) fails BadInput.unknown_vehicle(no_vehicle)
    4 => {
      status = [
        Status.idle(nowhere),
        :driving(Drive { district: nowhere, destination: post }),
        :driving(Drive { district: post, destination: nowhere }),
        :on_break(MealBreak { district: nowhere, is_protected: rng.chance(0.5), ends_at: 0 }),
        :on_call(Release { district: nowhere, at: 0 }),
      ][rng.below(5)]

      expect mover.report(vehicle, status) fails BadInput.unknown_district(nowhere)
    }
    5 => {
      refusal = [Refusal.vehicle(no_vehicle), :leg(Leg { vehicle: no_vehicle, post })][rng.below(2)]
      expect mover.refuse(refusal) fails BadInput.unknown_vehicle(no_vehicle)
    }
    6 => {
      refusal = [Refusal.post(no_post), :leg(Leg { vehicle, post: no_post })][rng.below(2)]
      expect mover.refuse(refusal) fails BadInput.unknown_post(no_post)
    }
    else => {
      bad = [Leg { vehicle: no_vehicle, post }, Leg { vehicle, post: no_post }][rng.below(2)]
      expect mover.accept(as_move([bad], 0)) fails :not_a_move
      expect mover.insist(as_move([bad], 0)) fails :not_a_move
      if mover.propose() is some(move) {
        expect mover.accept(as_move([move.lead, bad], 0)) fails :not_a_move
        expect mover.insist(as_move([move.lead, bad], 0)) fails :not_a_move
      }
    }
  }
}

// Lets each vehicle that has an open road arrive, and lists the districts that are then out of
// reach. One that's far off goes off duty instead, unless it's `awaited`. This goes by the
// uncovered list alone, so it shares no idea of a gain with the library or the model.
fn uncovered_in_the_end(model: Model, take mover: Mover, awaited: [Int] = []) -> List<Int> {
  for vehicle in 0..model.fleet.size {
    if mover.status(vehicle) is some(:driving(Drive { district, destination }))
        and model.time(district, destination) != never_arrives {
      arrives =
        model.time(district, destination) <= model.settings.max_drive or awaited.has(vehicle)
      mover.report(vehicle, if arrives { :idle(destination) } else { :off_duty })
    }
  }

  mover.uncovered()
}

// Plays out the town with and without the move. It has to win what it promised, even after paying
// for all that its own vehicles would have covered in the end. It may win more only where a
// returning crew was expected to cover.
fn check_promise(model: Model, mover: Mover, move: Move, is_held_back: Bool = false) {
  var moved = copy mover
  if is_held_back { moved.insist(move) } else { moved.accept(move) }
  before = uncovered_in_the_end(model, mover)
  if_awaited =
    uncovered_in_the_end(model, mover, [move.lead.vehicle, (move.backfill else move.lead).vehicle])
  after = uncovered_in_the_end(model, moved)
  closed = before.filter(district => not after.has(district))
  opened = after.filter(district => not if_awaited.has(district))
  won = closed.sum(district => Int(model.demand[district]))
    - opened.sum(district => Int(model.demand[district]))
  expect won >= move.gain
  if model.returning().is_empty() { expect won == move.gain }
}

// Compares all that can be read back about the crews and the town.
fn check_agreement(model: Model, mover: Mover) {
  expect mover.uncovered() == model.uncovered()
  for vehicle, status in model.fleet {
    expect mover.status(vehicle) == status
    expect mover.workload(vehicle) == u32(model.workloads[vehicle])
    expect mover.move_count(vehicle) == model.move_counts[vehicle]
    seconds = model.settling_for[vehicle]
    expect mover.settling_until(vehicle) == if seconds > 0 { model.now + seconds - 1 } else { none }
  }
}

data Proposal { move: Move, diverts_far_off: Bool }

// Returns the proposals that came up.
fn compare_exercise(seed: Int, make_model: fn(edit random.Rng) -> Model) -> List<Proposal> {
  var rng = random.new(seed), model = make_model(edit rng), proposals = List<Proposal>()
  var mover = Mover.new(model.demand, model.travel, model.posts, model.fleet, model.settings, 0)

  // Mistakes have their own numbers, so that adding a kind doesn't change the fixed exercises.
  var slips = random.new(~seed)
  for _ in 0..40 {
    make_mistake(edit slips, model, edit mover)
    check_agreement(model, mover)
    if mover.propose() is some(move) {
      check_promise(model, mover, move)
      last = move.backfill else move.lead
      proposals.push(Proposal {
        move,
        diverts_far_off: model.is_far_off(model.fleet[last.vehicle]),
      })
    }

    best = model.best_move()
    expect mover.propose() == best.map(legs => as_move(legs, model.gain(legs)))
    expect mover.held_back() is none  // These exercises set no limits.
    take_step(edit rng, edit model, edit mover, best)
  }

  proposals
}

test "the library agrees with the model in any exercise" (seed: Int) {
  _ = compare_exercise(seed, small_model)
}

test "it agrees in a fixed set of exercises, which has plenty of single moves and chains" {
  proposals = indexes(600).flat_map(seed => compare_exercise(seed, small_model))
  singles = proposals.filter(proposal => proposal.move.backfill is none)
  chains = proposals.filter(proposal => proposal.move.backfill is not none)
  expect singles.size > 1000 and singles.count(single => single.diverts_far_off) > 100
  expect chains.size > 100 and chains.count(chain => chain.diverts_far_off) > 10
}

test "it agrees on fleets of 25 to 69, and moves the later vehicles too" {
  set_time_limit(120s)
  proposals = indexes(40).flat_map(seed => compare_exercise(seed, large_model))
  expect proposals.count(proposal => proposal.move.lead.vehicle > 20) > 20
  expect proposals.any(proposal => proposal.move.backfill is not none)
}

// Plays an exercise in which the demand keeps shifting and most moves are taken, so that crews run
// into the limits. Returns the moves that were held back.
fn compare_restless_exercise(seed: Int) -> List<HeldBack> {
  var rng = random.new(seed), model = small_model(edit rng), held_back = List<HeldBack>()
  var mover = Mover.new(model.demand, model.travel, model.posts, model.fleet, model.settings, 0)
  for round in 0..30 {
    model.demand = small_numbers(edit rng, model.demand.size, 12)
    mover.set_demand(model.demand)
    if round % 10 == 0 {
      model.settings = with_random_limits(edit rng, model.settings)
    }

    mover.set_settings(model.settings)

    best = model.best_move()
    expect mover.propose() == best.map(legs => as_move(legs, model.gain(legs)))
    if mover.propose() is some(move) { check_promise(model, mover, move) }

    expect mover.held_back() == model.held_back()
    if mover.held_back() is some(held) {
      check_promise(model, mover, held.move, is_held_back: true)
      held_back.push(held)
    }

    if rng.choice(model.every_move().filter(legs => model.is_worthwhile(legs))) is some(legs) {
      if model.limits_on(legs).first() is some(limit) {
        expect mover.accept(as_move(legs, 0)) fails limit
      }

      try_move(edit model, edit mover, legs, is_insisting: rng.chance(0.3))
    }

    any_move = random_move(edit rng, model)
    try_move(edit model, edit mover, any_move, is_insisting: true)

    take_step(edit rng, edit model, edit mover, best)
    check_agreement(model, mover)
  }

  held_back
}

test "it agrees about the limits in any restless exercise" (seed: Int) {
  _ = compare_restless_exercise(seed)
}

test "it agrees in a fixed set of restless exercises, which meets each limit often" {
  set_time_limit(120s)
  held_back = indexes(2000).flat_map(seed => compare_restless_exercise(seed))
  expect held_back.count(held => held.move.backfill is not none) > 20
  obstacles = held_back.map(held => held.obstacle)
  expect obstacles.count(obstacle => obstacle is :out_of_moves(_)) > 100
  expect obstacles.count(obstacle => obstacle is :sent_back(_)) > 100
  expect obstacles.count(obstacle => obstacle is :not_urgent(_)) > 100
}

// Tries to take a move back in both, and returns why that failed, if it did.
fn try_take_back(edit model: Model, edit mover: Mover) -> CannotTakeBack? {
  before = copy mover
  if model.why_not_take_back() is some(reason) {
    expect mover.take_back() fails reason
    expect mover == before
    return reason
  }

  mover.take_back()
  model.take_back()
  expect mover.uncovered() == before.uncovered()
  none
}

// Makes a move and takes it straight back. The model isn't told, so it has the earlier answers.
fn check_no_trace(model: Model, take mover: Mover, legs: [Leg]) {
  proposal = mover.propose()
  held_back = mover.held_back()
  mover.insist(as_move(legs, 0))
  mover.take_back()
  check_agreement(model, mover)
  expect mover.propose() == proposal and mover.held_back() == held_back
}

// Reports one of the latest move's vehicles as driving to its post, from any district.
fn report_progress(edit rng: random.Rng, edit model: Model, edit mover: Mover) {
  leg = rng.choice(model.latest?.legs else []) else return
  status = Status.driving(Drive { district: rng.below(model.demand.size), destination: leg.post })
  mover.report(leg.vehicle, status)
  model.report(leg.vehicle, status)
}

data Attempt { legs: List<Leg>, failure: CannotTakeBack? }

// Plays an exercise in which moves are often taken back, after a few other things have happened.
fn compare_hesitant_exercise(seed: Int) -> List<Attempt> {
  var rng = random.new(seed), model = small_model(edit rng), attempts = List<Attempt>()
  var mover = Mover.new(model.demand, model.travel, model.posts, model.fleet, model.settings, 0)
  for _ in 0..20 {
    model.demand = small_numbers(edit rng, model.demand.size, 12)
    model.settings = with_random_limits(edit rng, model.settings)
    mover.set_demand(model.demand)
    mover.set_settings(model.settings)
    expect mover.propose() == model.best_move().map(legs => as_move(legs, model.gain(legs)))
    expect mover.held_back() == model.held_back()

    if rng.choice(model.every_move().filter(legs => model.is_worthwhile(legs))) is some(legs) {
      check_no_trace(model, mover, legs)
      try_move(edit model, edit mover, legs, is_insisting: rng.chance(0.7))
    }

    for _ in 0..rng.below(6) {
      take_step(edit rng, edit model, edit mover, none)
      if rng.chance(0.3) { report_progress(edit rng, edit model, edit mover) }
    }

    make_mistake(edit rng, model, edit mover)
    if rng.chance(0.6) {
      legs = model.latest?.legs else []
      attempts.push(Attempt { legs, failure: try_take_back(edit model, edit mover) })
    }

    check_agreement(model, mover)
  }

  attempts
}

test "it agrees about taking back in any hesitant exercise" (seed: Int) {
  _ = compare_hesitant_exercise(seed)
}

test "it agrees in a fixed set of hesitant exercises, which meets each outcome often" {
  set_time_limit(120s)
  attempts = indexes(1500).flat_map(seed => compare_hesitant_exercise(seed))
  expect attempts.count(attempt => attempt.failure is none and attempt.legs.size == 1) > 1000
  expect attempts.count(attempt => attempt.failure is none and attempt.legs.size == 2) > 100
  failures = attempts.filter_map(attempt => attempt.failure)
  expect failures.count(failure => failure is :nothing_to_take_back) > 100
  expect failures.count(failure => failure is :unavailable(_)) > 100
  expect failures.count(failure => failure is :new_shift(_)) > 100
  expect failures.count(failure => failure is :too_late(_)) > 100
}
