// One exercise, played in both the library and the model: the steps that it can take, and the
// checks that the two agree.

import random
import ./model as plain { Advice, Model, as_move, indexes, legs_of, never_arrives }
import ./random_inputs {
  random_move, random_status, random_travel, settings_without_limits, small_numbers,
  with_random_limits,
}
import /bad_input { BadInput }
import /standby { CannotTakeBack, Leg, Move, Mover, Refusal }
import /status { Drive, MealBreak, Release, Status }

pub data Exercise {
  model: Model,
  mover: Mover,
  rng: random.Rng,
  // Mistakes have their own numbers, so that adding a kind doesn't change the fixed exercises.
  slips: random.Rng,
}

// Begins an exercise, with the limits off.
pub fn Exercise.new(seed: Int, make_model: fn(edit random.Rng) -> Model) -> Exercise {
  var rng = random.new(seed)
  model = make_model(edit rng)
  mover = Mover.new(model.demand, model.travel, model.posts, model.fleet, model.settings, 0)
  Exercise { model, mover, rng, slips: random.new(~seed) }
}

// ---- Steps ----

// Replaces the demand, with numbers large enough to be urgent.
pub fn Exercise.shift_demand(edit self) {
  @model.demand = small_numbers(edit @rng, @model.demand.size, 12)
  @mover.set_demand(@model.demand)
}

pub fn Exercise.set_random_limits(edit self) {
  @model.settings = with_random_limits(edit @rng, @model.settings)
  @mover.set_settings(@model.settings)
}

fn Exercise.report(edit self, vehicle: Int, status: Status) {
  @mover.report(vehicle, status)
  @model.report(vehicle, status)
}

// Reports one of the latest move's vehicles as driving to its post, from any district.
pub fn Exercise.report_progress(edit self) {
  leg = @rng.choice(@model.latest?.legs else []) else return
  status = Status.driving(Drive { district: @rng.below(@model.demand.size), destination: leg.post })
  @report(leg.vehicle, status)
}

pub fn Exercise.try_move(edit self, legs: [Leg], is_insisting: Bool) {
  was_accepted = {
    if is_insisting { @mover.insist(as_move(legs, 0)) } else { @mover.accept(as_move(legs, 0)) }
    true
  } catch obstacle {
    expect @model.has_obstacle(legs, obstacle)
    false
  }

  expect was_accepted
    == if is_insisting { @model.is_worthwhile(legs) } else { @model.is_acceptable(legs) }
  if was_accepted { @model.carry_out(legs) }
}

// Tries to take a move back in both, and returns why that failed, if it did.
pub fn Exercise.try_take_back(edit self) -> CannotTakeBack? {
  before = copy @mover
  if @model.why_not_take_back() is some(reason) {
    expect @mover.take_back() fails reason
    expect @mover == before
    return reason
  }

  @mover.take_back()
  @model.take_back()
  expect @mover.uncovered() == before.uncovered()
  none
}

// Does one random thing to both, and favors the proposal if it's given one. One time in ten it
// replaces the map and the settings, which turns the limits off until they're next set.
pub fn Exercise.take_step(edit self, proposal: Move?) {
  size = @model.demand.size
  any_move = random_move(edit @rng, @model)
  legs = if @rng.chance(0.5) { proposal.map(move => legs_of(move)) else any_move } else { any_move }
  match @rng.below(10) {
    0 | 1 => @try_move(legs, is_insisting: false)
    2 => {
      leg = legs[@rng.below(legs.size)]
      refusal = [Refusal.leg(leg), :vehicle(leg.vehicle), :post(leg.post)][@rng.below(3)]
      @mover.refuse(refusal)
      @model.refusals.push((refusal, @model.now + @model.settings.refusal_time))
    }
    3 | 4 => {
      for _ in 0..@rng.below(4) { @model.tick() }
      @mover.advance_to(u32(@model.now))
    }
    5 => {
      @model.demand = small_numbers(edit @rng, size, 6)
      @model.travel = random_travel(edit @rng, size)
      @model.settings = settings_without_limits(edit @rng)
      @mover.set_demand(@model.demand)
      @mover.set_travel(@model.travel)
      @mover.set_settings(@model.settings)
    }
    else => {
      vehicle = @rng.below(@model.fleet.size)
      status = random_status(edit @rng, size, @model.now)
      @report(vehicle, status)
    }
  }
}

// Makes one call with a bad number in it. The model isn't told, so the two go on agreeing only if
// the call has changed nothing.
pub fn Exercise.make_mistake(edit self) {
  size = @model.demand.size
  vehicle = @slips.below(@model.fleet.size)
  post = @model.posts[0]
  no_vehicle = [-1, @model.fleet.size, Int.min_value(), Int.max_value()][@slips.below(4)]
  nowhere = [-1, size, Int.min_value(), Int.max_value()][@slips.below(4)]
  postless = indexes(size).filter(district => not @model.posts.has(district))
  no_post = @slips.choice(postless + [nowhere]) else panic("it isn't empty")
  off_by = [-1, 1][@slips.below(2)]
  match @slips.below(8) {
    0 => expect @mover.set_demand(
      List.filled(size + off_by, u32(1))
    ) fails BadInput.wrong_demand_count
    1 => expect @mover.set_travel(
      List.filled(size * size + off_by, u32(1))
    ) fails BadInput.wrong_travel_count
    2 => if @model.now > 0 {
      expect @mover.advance_to(u32(@slips.below(@model.now))) fails :clock_went_back
    }
    3 => expect @mover.report(no_vehicle, :off_duty) fails BadInput.unknown_vehicle(no_vehicle)
    4 => {
      status = [
        Status.idle(nowhere),
        :driving(Drive { district: nowhere, destination: post }),
        :driving(Drive { district: post, destination: nowhere }),
        :on_break(MealBreak { district: nowhere, is_protected: @slips.chance(0.5), ends_at: 0 }),
        :on_call(Release { district: nowhere, at: 0 }),
      ][@slips.below(5)]

      expect @mover.report(vehicle, status) fails BadInput.unknown_district(nowhere)
    }
    5 => {
      refusal =
        [Refusal.vehicle(no_vehicle), :leg(Leg { vehicle: no_vehicle, post })][@slips.below(2)]
      expect @mover.refuse(refusal) fails BadInput.unknown_vehicle(no_vehicle)
    }
    6 => {
      refusal = [Refusal.post(no_post), :leg(Leg { vehicle, post: no_post })][@slips.below(2)]
      expect @mover.refuse(refusal) fails BadInput.unknown_post(no_post)
    }
    else => {
      bad = [Leg { vehicle: no_vehicle, post }, Leg { vehicle, post: no_post }][@slips.below(2)]
      expect @mover.accept(as_move([bad], 0)) fails :not_a_move
      expect @mover.insist(as_move([bad], 0)) fails :not_a_move
      if @mover.propose() is some(move) {
        expect @mover.accept(as_move([move.lead, bad], 0)) fails :not_a_move
        expect @mover.insist(as_move([move.lead, bad], 0)) fails :not_a_move
      }
    }
  }
}

// ---- Checks ----

// Compares the proposal and the held-back move, plays out whichever there is, and returns them.
pub fn Exercise.check_advice(self) -> Advice {
  advice = @model.advice()
  expect @mover.propose() == advice.proposal
  expect @mover.held_back() == advice.held_back
  if advice.proposal is some(move) { @check_promise(move, is_held_back: false) }
  if advice.held_back is some(held) { @check_promise(held.move, is_held_back: true) }
  advice
}

// Compares all that can be read back about the crews and the town.
pub fn Exercise.check_read_backs(self) {
  expect @mover.uncovered() == @model.uncovered()
  for vehicle, status in @model.fleet {
    expect @mover.status(vehicle) == status
    expect @mover.workload(vehicle) == u32(@model.workloads[vehicle])
    expect @mover.move_count(vehicle) == @model.move_counts[vehicle]
    seconds = @model.settling_for[vehicle]
    expect @mover.settling_until(vehicle)
      == if seconds > 0 { @model.now + seconds - 1 } else { none }
  }
}

// Makes a move in a copy, and takes it straight back. The model isn't told, so it has the earlier
// answers.
pub fn Exercise.check_no_trace(self, legs: [Leg]) {
  var undone = copy self
  undone.mover.insist(as_move(legs, 0))
  undone.mover.take_back()
  undone.check_read_backs()
  expect undone.mover.propose() == @mover.propose()
  expect undone.mover.held_back() == @mover.held_back()
}

// Plays out the town with and without the move. It has to win what it promised, even after paying
// for all that its own vehicles would have covered in the end. It may win more only where a
// returning crew was expected to cover.
fn Exercise.check_promise(self, move: Move, is_held_back: Bool) {
  var moved = copy @mover
  if is_held_back { moved.insist(move) } else { moved.accept(move) }
  before = uncovered_in_the_end(@model, @mover)
  if_awaited = uncovered_in_the_end(@model, @mover, legs_of(move).map(leg => leg.vehicle))
  after = uncovered_in_the_end(@model, moved)
  closed = before.filter(district => not after.has(district))
  opened = after.filter(district => not if_awaited.has(district))
  won = closed.sum(district => Int(@model.demand[district]))
    - opened.sum(district => Int(@model.demand[district]))
  expect won >= move.gain
  if @model.returning().is_empty() { expect won == move.gain }
}

// Lets each vehicle that has an open road arrive, and lists the districts that are then out of
// reach. One that's far off goes off duty instead, unless it's `awaited`. This goes by the
// uncovered list alone, so it shares no idea of a gain with the library or the model.
fn uncovered_in_the_end(model: Model, take mover: Mover, awaited: [Int] = []) -> List<Int> {
  for vehicle in 0..model.fleet.size {
    if mover.status(vehicle) is some(:driving(Drive { district, destination }))
        and model.time(district, destination) != never_arrives {
      arrives =
        model.time(district, destination) <= model.settings.max_drive or awaited.has(vehicle)
      mover.report(vehicle, if arrives { :idle(destination) } else { :off_duty })
    }
  }

  mover.uncovered()
}
