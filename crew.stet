// How hard a crew has worked, how it has been moved, and whether to spare it.

import ./status { Drive, Status }
import ./town { DistrictId, Seconds }

pub data Crew {
  status: Status,
  // The time spent on calls and driving in this shift, less the time since made up by breaks.
  workload: Seconds = 0,
  // Where each move of this shift has taken it from, in order.
  taken_from: List<DistrictId> = [],
  // Its latest spell of settling, which may have run out.
  spell: Spell? = none,
}

// What a crew goes back to if a move is taken back.
pub data BeforeMove { status: Status, spell: Spell? }

pub data Spell {
  // The position in `taken_from` of the move that began it.
  first_move: Size,
  // This may be past the end of the clock's range.
  last_second: Int,
}

// Returns the workload after some more time in the same status.
pub fn Crew.workload_after(self, elapsed: Seconds) -> Seconds {
  proved require @workload + elapsed <= u32.max_value()

  match @status {
    :on_call(_) | :driving(_) => @workload + elapsed
    // Rest can't be saved up.
    :on_break(_) => @workload - min(@workload, elapsed)
    :idle(_) | :off_duty => @workload
  }
}

fn Crew.is_tired(self, tired_after: Seconds) -> Bool { @workload > tired_after }

// Whether this crew should be moved only as a last resort.
pub fn Crew.is_spared(self, tired_after: Seconds) -> Bool {
  @is_tired(tired_after) or @status is :on_break(_)
}

pub fn Crew.move_count(self) -> Size { @taken_from.size }

pub fn Crew.is_out_of_moves(self, max_moves: u32) -> Bool {
  max_moves != 0 and @move_count() >= max_moves
}

// Returns the spell of settling that the crew is in, if any.
pub fn Crew.spell_at(self, now: Seconds) -> Spell? {
  spell = try @spell
  if now <= spell.last_second { spell } else { none }
}

// Whether the crew is settling, and a move in this spell has taken it from the post.
pub fn Crew.has_just_left(self, post: DistrictId, now: Seconds) -> Bool {
  proved require if @spell is some(spell) { spell.first_move <= @taken_from.size }

  @spell_at(now) is some(spell) and @taken_from[spell.first_move..].has(post)
}

pub fn Crew.report(edit self, status: Status) {
  // Whoever takes over a vehicle that's been off duty starts fresh.
  if status is :off_duty { self = Crew { status } } else { @status = status }
  if status is :on_call(_) { @spell = none }
}

// Begins a drive that a move asks for, and returns what `take_back_move` would need to undo that.
pub fn Crew.set_off(edit self, post: DistrictId, now: Seconds, settle_time: Seconds) -> BeforeMove {
  proved require @status.position() is not none

  here = @status.position() else panic("it's available")
  before = BeforeMove { status: @status, spell: @spell }
  first_move = @spell_at(now)?.first_move else @taken_from.size
  last_second = Int(now) + settle_time
  @spell = if settle_time == 0 { none } else { Spell { first_move, last_second } }
  @taken_from.push(if @status is :driving(earlier) { earlier.destination } else { here })
  @status = :driving(Drive { district: here, destination: post })
  before
}

// Undoes `set_off`, except that the vehicle goes on from where it was last reported.
pub fn Crew.take_back_move(edit self, before: BeforeMove) {
  proved require @status.position() is not none
  proved require before.status.position() is not none

  here = @status.position() else panic("it's available")
  @status = before.status.resumed_from(here)
  @spell = before.spell
  _ = @taken_from.pop()
}
