// The path that a shoal follows. An unseen head explores the pond and leaves a trail, and each fish
// keeps to its own station along that trail.
import random { Rng }
import shading { Vec2, clamp, direction, mix, noise, saturate, smoothstep, sqrt, vec2 }
import ./geometry { Shore, angle_between, shorten_to, turn_toward }

const trail_points = 32
const trail_spacing: F32 = 3

// `trail` runs back from the head. `size` follows the shoal's, and `tension` its fear. `seed` makes
// each course wander in its own way.
pub type Course {
  pub readonly head: Vec2,
  pub readonly heading: Vec2,
  trail: Deque<Vec2>,
  size: F32,
  tension: F32,
  seed: Int,
  age: F32 = 0,
}

pub fn new_seed(edit rng: Rng) -> Int { rng.below(1_000_000_000) }

// A straight course, laid so that the shoal's middle is at `center`.
pub fn Course.new(center: Vec2, heading: Vec2, size: Int, seed: Int) -> Course {
  var course = Course { head: center, heading, trail: Deque(), size: F32(size), tension: 0, seed }

  course.head += heading * (course.length() / 2)
  for k in 1..=trail_points {
    course.trail.push_back(course.head - heading * (F32(k) * trail_spacing))
  }

  course
}

// A course for part of the shoal. It leaves this one some way behind the head, and veers to one
// side.
pub fn Course.branch(self, behind: F32, veer: Vec2, seed: Int) -> Course {
  fork = @waypoint(behind)
  var trail = Deque<Vec2>()
  for k in 1..=trail_points {
    trail.push_back(@waypoint(behind + F32(k) * trail_spacing).at)
  }

  Course { ..self, head: fork.at, heading: turn_toward(fork.forward, veer, 0.9), trail, seed }
}

// Fear draws a slow, loose cloud out into a quick, narrow ribbon.
fn tension_at(fear: F32) -> F32 { smoothstep(0, 0.65, fear) }

fn Course.speed(self) -> F32 { mix(5.5, 12, @tension) }

fn Course.length(self) -> F32 {
  mix(3.6 * sqrt(@size), min(2 * sqrt(@size) + 0.66 * @size, 85), @tension)
}

fn Course.half_width(self) -> F32 { mix(1.05, 0.36, @tension) * sqrt(@size) }

// Moves the head on. It meanders unless `urge` is much longer than 1.
pub fn Course.advance(edit self, urge: Vec2, size: Int, fear: F32, seconds: F32) {
  (@size, @tension) = (F32(size), tension_at(fear))
  @age += seconds
  whim = noise(vec2(@age * 0.45, F32(@seed % 1000))) * 2 - 1
  turn = angle_between(@heading, @heading.rotate(direction(whim)) + urge)
  stride = @speed() * seconds
  @heading = @heading.rotate(direction(clamp(turn, -1, 1) * stride * 0.1)).normalize_or_zero()
  @head += @heading * stride
  if (@head - @trail[0]).length() >= 2 * trail_spacing {
    @trail.push_front(@head.mix(@trail[0], 0.5))
    _ = @trail.pop_back()
  }
}

// A course that was laid near the shore may have its head on land, so this slides all of it back.
pub fn Course.keep_afloat(edit self, shore: Shore) {
  shift = shore.keep_inside(@head, 4) - @head
  @head += shift
  for k in 0..@trail.size { @trail[k] += shift }
}

// A point of the trail, and the way that it runs there.
data Waypoint { at: Vec2, forward: Vec2 }

fn Course.waypoint(self, behind: F32) -> Waypoint {
  lead = (@head - @trail[0]).length()
  if behind < lead {
    return Waypoint { at: @head.mix(@trail[0], behind / lead), forward: @heading }
  }

  steps = (behind - lead) / trail_spacing
  k = steps.floor().to_int_clamped(0, trail_points - 2)
  (front, back) = (@trail[k], @trail[k + 1])
  Waypoint { at: front.mix(back, steps - F32(k)), forward: (front - back).normalize_or_zero() }
}

// How far behind the head a newcomer falls in, which is wherever the trail is nearest.
pub fn Course.entry_for(self, at: Vec2) -> F32 {
  entries = List.filled_by(trail_points, k => F32(k) * trail_spacing)
  entries.min_by(behind => (@waypoint(behind).at - at).length() + max(behind - @length(), 0))
    else panic("a trail always has points")
}

// A fish slowly works its way to its own place in the line. That depends on its number and never on
// its look, so only the fishes' choices can sort them.
pub fn Course.settle(self, number: Int, behind: F32, seconds: F32) -> F32 {
  own_place = shading.random(@seed + 2 * number) * @length()
  pace = @speed() * (if behind > @length() { 0.8 } else { 0.4 })
  behind + clamp(own_place - behind, -pace, pace) * seconds
}

// The velocity that carries a fish along with the shoal, and toward its station.
pub fn Course.velocity_for(self, number: Int, behind: F32, at: Vec2) -> Vec2 {
  (rank, side) = (min(behind / @length(), 0.9), shading.random(@seed + 2 * number + 1))
  waypoint = @waypoint(behind)
  taper = 2 * sqrt(rank * (1 - rank))
  weave = (side * 40 + @age * (0.15 + side * 0.3)).sin()
  station = waypoint.at + waypoint.forward.perpendicular() * (weave * taper * @half_width())

  // A fish that's far from its station makes straight for it.
  nearness = saturate(1.4 - (station - at).length() / 16)
  waypoint.forward * (@speed() * nearness)
    + shorten_to((station - at) * mix(0.5, 1.5, @tension), @speed() * (1.8 - nearness))
}
