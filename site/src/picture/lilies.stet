// Water lilies, which float in clumps near the shore.
import math { tau }
import shading {
  Quad, Rgb, Rgba, Vec2, abs, cos, direction, mix, noise, random, rgb, sin, smoothstep, sqrt, vec2,
}
import ./water { Water }

// These are the clumps' places, with the pond running from -0.5 to 0.5 each way.
const clumps = [vec2(-0.47, 0.41), vec2(0.47, 0.4), vec2(0.08, -0.52)]
const pads_per_clump = 8

// Turning by this much for each pad packs a clump evenly.
const golden_angle: F32 = 2.4

pub data Lily { at: Vec2, radius: F32, facing: Vec2, color: Rgb, has_flower: Bool }

pub fn lilies_in(water: Water) -> List<Lily> {
  List.filled_by(clumps.size * pads_per_clump, k => {
    // The middle of a clump comes last, so that its flowers are on top.
    rank = pads_per_clump - 1 - k % pads_per_clump
    moored = clumps[k / pads_per_clump] * water.size
      + direction(F32(k) * golden_angle) * (sqrt(F32(rank)) * 4.9)
    Lily {
      at: moored + water.swell_at(moored) * 0.2,
      radius: mix(3.4, 4.9, random(k)) - F32(rank) * 0.2,
      facing: direction(random(k + 50) * tau + sin(water.time * 0.3 + F32(k)) * 0.12),
      color: rgb(0.05, 0.22, 0.04).mix(rgb(0.22, 0.4, 0.05), random(k + 90)),
      has_flower: rank == 0 or k == 12,
    }
  })
}

pub fn Lily.quad(self) -> Quad { Quad.square(@at, @radius * 1.15) }

// `blur` is the width of its edge, in the pond's units.
pub fn Lily.color_at(self, at: Vec2, blur: F32) -> Rgba {
  offset = ((at - @at) / @radius).rotate(@facing)
  (outward, angle, edge) = (offset.length(), offset.y.atan2(offset.x), blur / @radius)
  notch = (abs(angle) - 0.13) * outward
  cover = smoothstep(-edge, edge, min(1 + sin(angle * 7) * 0.015 - outward, notch))
  veins = smoothstep(0.05, 0, abs(sin(angle * 6.5)) * outward * 0.3) * (1 - outward)
  shade =
    0.7 + noise(offset * 2.5 + @radius) * 0.35 + veins * 0.6 + smoothstep(0.86, 1, outward) * 0.55
  pad = (@color * shade).with_alpha(cover)
  if @has_flower { add_flower(pad, outward, angle, edge) } else { pad }
}

// A flower has three rings of petals, each of which shades the one below it, and a yellow heart.
fn add_flower(pad: Rgba, outward: F32, angle: F32, edge: F32) -> Rgba {
  var color = pad
  for ring in 0..3 {
    tip = 0.8 - F32(ring) * 0.19
    inside = tip * (1 - 0.42 * abs(cos(angle * 4 + F32(ring) * 1.57)).pow(1.6)) - outward
    shaded = (color.rgb() * mix(1, 0.6, smoothstep(-0.14, 0, inside))).with_alpha(color.a)
    petal = rgb(0.95, 0.4, 0.55).mix(rgb(1, 0.88, 0.9), min(outward / tip, 1))
    color = shaded.mix(petal.opaque(), smoothstep(-edge, edge, inside))
  }

  color.mix(rgb(1, 0.68, 0.08).opaque(), smoothstep(edge, -edge, outward - 0.13))
}
