// Each fish that's eaten is replaced by one like it, so a pond that's left alone never empties.
import ../rules/looks { Look }

const seconds_between_hatchings: F32 = 2

pub type Nursery { owed: Deque<Look>, seconds_to_next: F32 = seconds_between_hatchings }

pub fn Nursery.new() -> Nursery { Nursery { owed: Deque() } }

pub fn Nursery.note_loss(edit self, look: Look) { @owed.push_back(look) }

// Lets some time pass, and returns a fish if one is ready.
pub fn Nursery.hatch(edit self, seconds: F32) -> Look? {
  @seconds_to_next -= seconds
  if @seconds_to_next > 0 { return none }
  @seconds_to_next = seconds_between_hatchings
  @owed.pop_front()
}
