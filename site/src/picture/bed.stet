// The bed of the pond: sand, with pebbles and tufts of weed in the shallows. Nothing here is
// stored, since each thing's number says where it is and what it's like.
import gpu
import graphics { RenderPass }
import math { tau }
import shading {
  Quad, Rgb, Rgba, Vec2, abs, direction, mix, noise, random, rgb, saturate, sin, smoothstep, sqrt,
  vec2,
}
import ./water { Water }

const pebble_count = 1500
const tuft_count = 30
const blades_per_tuft = 16

// These are the colors in white light. The scene shades them afterward.
pub fn draw(edit pass: RenderPass, water: Water) {
  pass.fill(pixel => sand_at(pixel.position_2d()))
  pebbles = gpu.Buffer.filled_by(pebble_count, k => Pebble(k, water))
  pass.draw_quads(
    pebbles,
    :alpha,
    pebble => pebble.quad(),
    (pixel, pebble) => pebble.color_at(pixel.position_2d()),
  )
  blades = gpu.Buffer.filled_by(tuft_count * blades_per_tuft, k => Blade(k, water))
  pass.draw_quads(
    blades,
    :alpha,
    blade => Quad.stroke(blade.root, blade.tip, 1.6),
    (pixel, blade) => blade.color_at(pixel.uv),
  )
}

fn sand_at(at: Vec2) -> Rgb {
  ridges = sin(at.x * 0.7 + at.y * 1.1 + noise(at * 0.11) * 13) * 0.045
  moss = smoothstep(0.45, 0.85, noise(at * 0.07 + 40) * 0.8 + noise(at * 0.4) * 0.2)
  rgb(0.3, 0.27, 0.19).mix(rgb(0.13, 0.2, 0.11), moss) * (0.92 + ridges + noise(at * 5) * 0.14)
}

// A place on the way from the middle of the pond (0) to its shore (1). `turn` goes from 0 to 1
// around it.
fn toward_shore(water: Water, turn: F32, outward: F32) -> Vec2 {
  way = direction(turn * tau)
  way / way.max_abs_component() * water.size * (outward / 2)
}

data Pebble { at: Vec2, radius: F32, grain: Vec2, color: Rgb }

fn Pebble.new(number: Int, water: Water) -> Pebble {
  seed = number *% 8
  outward = 1.03 - random(seed).powi(5) * 0.6 - random(seed +% 1) * 0.12
  Pebble {
    at: toward_shore(water, random(seed +% 2), outward),
    radius: (0.45 + random(seed +% 3).powi(6) * 2.3) * outward,
    grain: direction(random(seed +% 4) * tau),
    color: rgb(0.2, 0.22, 0.24).mix(rgb(0.5, 0.33, 0.2), random(seed +% 5))
      * (0.55 + random(seed +% 6) * 0.75),
  }
}

fn Pebble.quad(self) -> Quad { Quad.square(@at, @radius * 1.6) }

fn Pebble.color_at(self, at: Vec2) -> Rgba {
  offset = (at - @at) / @radius
  outward =
    (offset.rotate(@grain) * vec2(1, 1.3)).length() + (noise(offset * 1.1 + @at) - 0.5) * 0.3
  stone = smoothstep(1.04, 0.92, outward)
  shadow = smoothstep(1.3, 0.6, (offset - vec2(0.16, 0.26)).length()) * 0.6
  shade = 0.55 + 0.5 * sqrt(saturate(1 - outward * outward)) - offset.dot(vec2(0.2, 0.3))
  (@color * (shade * stone)).with_alpha(max(stone, shadow))
}

data Blade { root: Vec2, tip: Vec2, phase: F32, color: Rgb }

fn Blade.new(number: Int, water: Water) -> Blade {
  (tuft, seed) = (number / blades_per_tuft, number *% 4 +% 50_000)
  root = toward_shore(
    water,
    (F32(tuft) + random(tuft +% 70) * 1.6) / F32(tuft_count),
    mix(0.86, 1.02, random(tuft)),
  )
  spread = direction(random(seed) * tau) + vec2(0.6, -0.3) + water.swell_at(root) * 0.15
  Blade {
    root,
    tip: root + spread * mix(2.5, 8, random(seed +% 1)),
    phase: random(seed +% 2) * tau - water.time * 1.1,
    color: rgb(0.03, 0.15, 0.04).mix(rgb(0.24, 0.46, 0.07), random(seed +% 3)),
  }
}

fn Blade.color_at(self, uv: Vec2) -> Rgba {
  off_center = abs(uv.y * 2 - 1 + sin(@phase + uv.x * 6) * uv.x * 0.5)
  half_width = 0.9 * uv.x * (1 - uv.x)
  (@color * (0.4 + uv.x)).with_alpha(smoothstep(0, 0.08, half_width - off_center))
}
