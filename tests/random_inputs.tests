// Random towns, fleets, settings and moves.

import random
import ./model as plain { Model }
import /standby { Leg, Settings }
import /status { Drive, MealBreak, Release, Status }
import /town { no_route }

// The numbers are small, so that ties and exact limits come up all the time.
pub fn small_numbers(edit rng: random.Rng, count: Size, limit: Int) -> List<u32> {
  List.filled_by(count, _ => u32(rng.below(limit)))
}

// A large town has more closed roads, or its large fleet would never leave a gap.
pub fn random_travel(edit rng: random.Rng, size: Size) -> List<u32> {
  small_numbers(edit rng, size * size, max(9, size))
    .map(time => if time >= 8 { no_route } else { time })
}

pub fn settings_without_limits(edit rng: random.Rng) -> Settings {
  Settings {
    response_time: u32(rng.below(4)),
    threshold: u32(rng.below(4)),
    max_drive: u32(rng.below(8)),
    lookahead: u32(rng.below(4)),
    tired_after: u32(rng.below(4)),
    refusal_time: u32(rng.below(5)),
  }
}

pub fn with_random_limits(edit rng: random.Rng, settings: Settings) -> Settings {
  Settings {
    ..settings,
    settle_time: u32(rng.below(6)),
    urgent_threshold: u32(rng.below(12)),
    max_moves: u32(rng.below(5)),
  }
}

pub fn random_status(edit rng: random.Rng, size: Size, now: Int) -> Status {
  district = rng.below(size)
  at = u32(max(0, now + rng.between(-1, 5)))
  match rng.below(10) {
    0 => :off_duty
    1 => :on_call(none)
    2 => :on_call(Release { district, at })
    3 | 4 => :on_break(MealBreak { district, is_protected: rng.chance(0.5), ends_at: at })
    5 => :driving(Drive { district, destination: rng.below(size) })
    else => :idle(district)
  }
}

pub fn small_model(edit rng: random.Rng) -> Model {
  size = 1 + rng.below(9)
  random_model(edit rng, size, 1 + rng.below(6), 2 * size)
}

// It has few posts, since the model tries every pair of legs.
pub fn large_model(edit rng: random.Rng) -> Model {
  random_model(edit rng, 30 + rng.below(20), 25 + rng.below(45), 4)
}

fn random_model(edit rng: random.Rng, size: Size, vehicles: Size, most_posts: Size) -> Model {
  Model {
    demand: small_numbers(edit rng, size, 6),
    travel: random_travel(edit rng, size),
    // These are out of order, and may repeat.
    posts: List.filled_by(1 + rng.below(most_posts), _ => rng.below(size)),
    fleet: List.filled_by(vehicles, _ => random_status(edit rng, size, 0)),
    workloads: List.filled(vehicles, 0),
    move_counts: List.filled(vehicles, 0),
    settling_for: List.filled(vehicles, 0),
    settings: settings_without_limits(edit rng),
  }
}

pub fn random_move(edit rng: random.Rng, model: Model) -> List<Leg> {
  rng.choice(model.every_move()) else panic("there's a vehicle and a post")
}
