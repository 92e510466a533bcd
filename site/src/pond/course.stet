// The path that a shoal follows. An unseen head explores the pond and leaves a trail, and each fish
// keeps to its own station along that trail.
import shading { Vec2, clamp, direction, mix, noise, random, saturate, smoothstep, sqrt, vec2 }
import ./geometry { Shore, angle_between, shorten_to }

const trail_points = 32
const trail_spacing: F32 = 3

// `trail` runs back from the head. `size` follows the shoal's, and `tension` its fear. `seed` makes
// each course wander in its own way.
pub type Course {
  pub readonly head: Vec2,
  pub readonly heading: Vec2,
  trail: Deque<Vec2>,
  size: F32,
  tension: F32,
  seed: Int,
  age: F32 = 0,
}

// A straight course, laid so that the shoal's middle is at `center`.
pub fn Course.new(center: Vec2, heading: Vec2, size: Int, fear: F32, seed: Int) -> Course {
  var course = Course {
    head: center,
    heading,
    trail: Deque(),
    size: F32(size),
    tension: tension_at(fear),
    seed,
  }

  course.head += heading * (course.length() / 2)
  for k in 1..=trail_points {
    course.trail.push_back(course.head - heading * (F32(k) * trail_spacing))
  }

  course
}

// Fear draws a slow, loose cloud out into a quick, narrow ribbon.
fn tension_at(fear: F32) -> F32 { smoothstep(0, 0.65, fear) }

fn Course.speed(self) -> F32 { mix(5.5, 12, @tension) }

fn Course.length(self) -> F32 {
  mix(3.6 * sqrt(@size), min(2 * sqrt(@size) + 0.55 * @size, 85), @tension)
}

fn Course.half_width(self) -> F32 { mix(1.05, 0.36, @tension) * sqrt(@size) }

// Moves the head on. It meanders unless `urge` is much longer than 1.
pub fn Course.advance(edit self, urge: Vec2, size: Int, fear: F32, seconds: F32) {
  (@size, @tension) = (F32(size), tension_at(fear))
  @age += seconds
  whim = noise(vec2(@age * 0.45, F32(@seed % 1000))) * 2.4 - 1.2
  turn = angle_between(@heading, @heading.rotate(direction(whim)) + urge)
  stride = @speed() * seconds
  @heading = @heading.rotate(direction(clamp(turn, -1, 1) * stride * 0.1)).normalize_or_zero()
  @head += @heading * stride
  if (@head - @trail[0]).length() >= 2 * trail_spacing {
    @trail.push_front(@head.mix(@trail[0], 0.5))
    _ = @trail.pop_back()
  }
}

// A course that was laid near the shore may have its head on land, so this slides all of it back.
pub fn Course.keep_afloat(edit self, shore: Shore) {
  shift = shore.keep_inside(@head, 4) - @head
  @head += shift
  for k in 0..@trail.size { @trail[k] += shift }
}

// A point of the trail, and the way that it runs there.
data Waypoint { at: Vec2, forward: Vec2 }

fn Course.waypoint(self, behind: F32) -> Waypoint {
  lead = (@head - @trail[0]).length()
  if behind < lead {
    return Waypoint { at: @head.mix(@trail[0], behind / lead), forward: @heading }
  }

  steps = (behind - lead) / trail_spacing
  k = steps.floor().to_int_clamped(0, trail_points - 2)
  (front, back) = (@trail[k], @trail[k + 1])
  Waypoint { at: front.mix(back, steps - F32(k)), forward: (front - back).normalize_or_zero() }
}

// The velocity that carries a fish along with the shoal, and toward its station. That depends on
// its number and never on its look, so only the fishes' choices can sort them.
pub fn Course.velocity_for(self, number: Int, at: Vec2) -> Vec2 {
  (rank, side) = (random(@seed + 2 * number), random(@seed + 2 * number + 1))
  waypoint = @waypoint(rank * @length())
  taper = 2 * sqrt(rank * (1 - rank))
  weave = (side * 40 + @age * (0.15 + side * 0.3)).sin()
  station = waypoint.at + waypoint.forward.perpendicular() * (weave * taper * @half_width())

  // A fish that's far from its station makes straight for it.
  nearness = saturate(1.4 - (station - at).length() / 16)
  waypoint.forward * (@speed() * nearness)
    + shorten_to((station - at) * mix(0.5, 1.5, @tension), @speed() * (1.8 - nearness))
}
