// Splashes, which bend the view of whatever is under them.
import gpu
import graphics { Fragment, Frame, RenderPass, Texture }
import math { tau }
import shading {
  Quad, Rgb, Vec2, direction, exp, random, rgb, rgba, sin, smoothstep, sqrt, transparent, vec2,
}
import ../pond/geometry { shorten_to }
import ../pond/splash { Splash }
import ./fish
import ./water { Water }

// A picture whose red and green are the slope of the surface.
pub fn render_slopes(edit frame: Frame, water: Water, splashes: [Splash]) -> Texture {
  (width, height) = water.extent_at(5)
  frame.render_to_texture(width, height, transparent, (edit pass) => {
    pass.camera = water.camera()
    pass.draw_quads(
      gpu.Buffer.of(splashes),
      :sum,
      ring => Quad.square(ring.at, ring.radius),
      (pixel, ring) => {
        slope = slope_of(ring, pixel.position_2d())
        rgba(slope.x, slope.y, 0, 0)
      },
    )
  })
}

fn slope_of(ring: Splash, at: Vec2) -> Vec2 {
  left = 1 - ring.progress()
  behind_front = ring.radius * (1 - left * left) - (at - ring.at).length()
  height = smoothstep(0, 0.8, behind_front) * exp(-0.4 * max(behind_front, 0)) * left
  (at - ring.at).normalize_or_zero() * (sin(behind_front * 3.4) * height)
}

// What's under the water, as it looks from above. Slopes that face the sun catch its light.
pub fn look_through(pixel: Fragment, water: Water, slopes: Texture, underwater: Texture) -> Rgb {
  // The limit keeps a pile of splashes from hiding the fish that made them.
  slope = shorten_to(pixel.sample(slopes, pixel.uv).rg(), 0.55)
  bend = slope * 0.55 + water.swell_at(pixel.position_2d()) * 0.07
  glint = (max(slope.dot(vec2(-0.55, -0.83)), 0) + slope.length() * 0.3).powi(2)
  pixel.sample(underwater, pixel.uv + bend / water.size).rgb() + rgb(0.4, 0.6, 0.65) * glint
}

const scales_per_catch = 36

pub data Scale { at: Vec2, light: Rgb }

// A catch leaves a glittering cloud, in the color of the fish that was taken.
pub fn scales_in(splashes: [Splash]) -> List<Scale> {
  var scales = List<Scale>()
  for ring in splashes {
    coat = ring.caught?.coat else continue
    for k in 0..scales_per_catch {
      drift = direction(random(k) * tau) * (random(k + 99) * 7 * sqrt(ring.progress()))
      glitter = (1.6 + sin(ring.age * 14 + F32(k))) * (1 - ring.progress())
      scales.push(Scale { at: ring.at + drift, light: fish.color_of(coat) * glitter })
    }
  }

  scales
}

pub fn draw_scales(edit pass: RenderPass, splashes: [Splash]) {
  pass.draw_quads(
    gpu.Buffer.of(scales_in(splashes)),
    :add,
    scale => Quad.square(scale.at, 0.36),
    (pixel, scale) => scale.light.with_alpha(smoothstep(0.5, 0.15, (pixel.uv - 0.5).length())),
  )
}
