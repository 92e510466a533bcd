// One fish's body. Its look and its shoal are in the roster.
import math { tau }
import shading { Vec2, clamp, mix, modulo }
import ../rules/looks { Build }
import ../rules/risk { Fear, Verdict, max_fear }
import ./geometry { angle_between, turn_toward }

// `stroke` is the angle that the tail has reached in its beat, and `fear` runs from 0 to 1.
// `behind` is how far back along its shoal's course it swims. `to_crumb` is the way to some food
// that it has seen, and `chewing` is in seconds. `choice` is the latest that it made, and `change`
// is the latest in which it changed sides.
pub data Swimmer {
  at: Vec2,
  heading: Vec2,
  length: F32,
  speed: F32 = 0,
  behind: F32 = 0,
  stroke: F32 = 0,
  fear: F32 = 0,
  choice: Choice? = none,
  change: Choice? = none,
  to_crumb: Vec2? = none,
  chewing: F32 = 0,
}

// A comparison that a fish made, and how many seconds ago. An F32 would drift from the pond's time.
pub data Choice { verdict: Verdict, age: F64 = 0 }

pub fn Choice.whole_age(self) -> Int { @age.floor().to_int_clamped() }

pub table length_of(build: Build) -> F32 {
  :small  => 2.3
  :medium => 3.1
  :large  => 4.1
}

const top_speed: F32 = 34

// A fish can only swim forward, so it turns toward the velocity that it wants.
pub fn Swimmer.swim(edit self, wanted: Vec2, seconds: F32) {
  turn = angle_between(@heading, wanted).abs()
  @heading = turn_toward(@heading, wanted, min(turn, 1) * mix(4.5, 9, @fear) * seconds)
  @speed = mix(@speed, clamp(wanted.length(), 2, top_speed), min(4 * seconds, 1))
  @at += @heading * (@speed * seconds)
  @stroke = modulo(@stroke + (5 + 3 * @speed / @length) * seconds, tau)
}

// The fear as the rules take it.
pub fn Swimmer.whole_fear(self) -> Fear {
  claim if 0 <= @fear <= 1 { (F32(result) - @fear * 100).abs() <= 0.501 }

  (@fear * F32(max_fear)).round().to_int_clamped(0, max_fear)
}

pub fn Swimmer.remember(edit self, verdict: Verdict) {
  @choice = Choice { verdict }
  if verdict.is_to_go() { @change = @choice }
}

pub fn Swimmer.pass_time(edit self, seconds: F32) {
  @chewing = max(@chewing - seconds, 0)
  if edit @choice is some(made) { made.age += seconds }
  if edit @change is some(made) { made.age += seconds }
}

// How hard a neighbor's nearness pushes this fish, from 0 to 1. Frightened fish put up with less
// room.
pub fn Swimmer.push_from(self, neighbor: Swimmer) -> Vec2 {
  offset = @at - neighbor.at
  room = (@length + neighbor.length) * mix(0.42, 0.32, @fear)
  if offset.length_squared() >= room * room { return Vec2.zero() }
  offset.normalize_or_zero() * (1 - offset.length() / room)
}

// No neighbor that's farther than this pushes at all.
pub const elbow_room: F32 = 3.5
