// The pond's shape, and a few sums that everything in it needs. The pond is seen from above, with
// (0, 0) in its middle and y running down. A medium fish is about three units long.
import math { tau }
import random { Rng }
import shading { Vec2, clamp, direction, sign, sqrt, vec2 }

// The pond takes the window's shape but keeps its area, so it's as crowded on any screen.
const area: F32 = 16_000

pub data Shore { size: Vec2 }

// `aspect` is the window's width over its height.
pub fn Shore.new(aspect: F32) -> Shore {
  height = sqrt(area / aspect)
  Shore { size: vec2(height * aspect, height) }
}

// The place under a point of the window, which runs from (0, 0) to (1, 1).
pub fn Shore.place_at(self, uv: Vec2) -> Vec2 { (uv - 0.5) * @size }

// Whether a place is beyond the shore, and so outside the window.
pub spec fn Shore.is_land(self, at: Vec2) -> Bool {
  at.x.abs() > @size.x.abs() / 2 or at.y.abs() > @size.y.abs() / 2
}

// The nearest place that's at least `margin` from the shore.
pub fn Shore.keep_inside(self, at: Vec2, margin: F32) -> Vec2 {
  claim if margin >= 0 { not @is_land(result) }

  (right, bottom) = (max(@size.x / 2 - margin, 0), max(@size.y / 2 - margin, 0))
  vec2(clamp(at.x, -right, right), clamp(at.y, -bottom, bottom))
}

// The same, but with the corners rounded off. Shoals get trapped there, and the lilies hide them.
pub fn Shore.keep_in_open_water(self, at: Vec2, margin: F32) -> Vec2 {
  half_width = min(@size.x, @size.y) / 2
  midline = @keep_inside(at, half_width)
  midline + shorten_to(at - midline, max(half_width - margin, 1))
}

// A push away from the shore, which grows from 0 at `margin` to 1 at the shore itself.
pub fn Shore.push_at(self, at: Vec2, margin: F32) -> Vec2 {
  (@keep_inside(at, margin) - at) / margin
}

// Turns a heading toward a direction, by at most `limit` radians.
pub fn turn_toward(heading: Vec2, wanted: Vec2, limit: F32) -> Vec2 {
  heading.rotate(direction(clamp(angle_between(heading, wanted), -limit, limit)))
    .normalize_or_zero()
}

pub fn angle_between(from: Vec2, to: Vec2) -> F32 { from.cross(to).atan2(from.dot(to)) }

pub fn shorten_to(vector: Vec2, limit: F32) -> Vec2 {
  vector * (limit / max(vector.length(), limit))
}

pub fn random_heading(edit rng: Rng) -> Vec2 { direction(F32(rng.float()) * tau) }

pub fn random_place_near(center: Vec2, radius: F32, edit rng: Rng) -> Vec2 {
  distance = radius * sqrt(F32(rng.float()))
  center + random_heading(edit rng) * distance
}
