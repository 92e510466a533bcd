// The water and the light in it, which color everything else.
import graphics { Extent }
import shading { Camera2d, Rgb, Vec2, abs, exp, mix, noise, rgb, saturate, smoothstep, vec2 }
import ../pond/pond { Pond }

// The conditions for one frame. The light follows the pond's mood: `gloom` is 0 in sunshine, 1 when
// the fish are afraid, and a little more through the pike's eyes.
pub data Water { size: Vec2, pixel_size: F32, time: F32, gloom: F32 }

// Shadows fall this far from something that's halfway up to the surface.
pub const shadow_offset = vec2(1.3, 2)

pub fn Water.new(pond: Pond, pixels_high: Int, gloom: F32) -> Water {
  // The shaders' clock runs back and forth, so that it never outgrows an F32's precision.
  time = F32((pond.time - (pond.time / 1800.0).round() * 1800.0).abs())
  size = pond.shore.size
  Water { size, pixel_size: size.y / F32(pixels_high), time, gloom }
}

pub fn Water.camera(self) -> Camera2d { Camera2d { top_left: @size * -0.5, size: @size } }

// The width and height of a picture of the whole pond.
pub fn Water.extent_at(self, pixels_per_unit: F32) -> (Extent, Extent) {
  pixels = @size * pixels_per_unit
  (pixels.x.to_int_clamped(1, 4096), pixels.y.to_int_clamped(1, 4096))
}

// This runs from 0 in the shallows to 1 in the middle.
pub fn Water.depth_at(self, at: Vec2) -> F32 {
  scaled = at / @size * 2
  smoothstep(1.35, 0.05, (scaled * scaled).length() + (noise(at * 0.05 + 9) - 0.5) * 0.55)
}

pub fn Water.daylight(self) -> Rgb { rgb(1, 1, 1).mix(rgb(0.28, 0.33, 0.55), @gloom) }

// The light that comes back from the bed, where `shadow` of the sun is hidden.
pub fn Water.light_at(self, at: Vec2, shadow: F32) -> Rgb {
  depth = @depth_at(at)
  glade = 0.55 + 0.9 * noise(at * 0.022 + vec2(@time * 0.03, 3))
  sun = (0.5 + @caustics_at(at) * mix(1.4, 0.8, depth)) * glade * (1 - shadow * 0.85)
  sky = rgb(0.3, 0.38, 0.42) * (1 - shadow * 0.4)
  lit = sky + rgb(1.15, 1.05, 0.75).mix(rgb(0.2, 0.3, 0.5), @gloom) * sun

  // Water absorbs red first, so the shallows are green and the middle is blue.
  lit * (rgb(0.75, 0, 0.12) + rgb(3.2, 1.25, 0.5) * depth).map(absorbed => exp(-absorbed))
    * @daylight()
}

// The light that the water itself scatters.
pub fn Water.haze(self) -> Rgb {
  rgb(0.002, 0.018, 0.024).mix(rgb(0.001, 0.007, 0.019), @gloom)
}

// Ripples focus the sun into a shifting net of bright threads.
pub fn Water.caustics_at(self, at: Vec2) -> F32 {
  bent = at * 0.2 + @swell_at(at) * 0.45
  first = thread(noise(bent + vec2(@time * 0.17, 0)))
  second = thread(noise(bent.rotate(vec2(1.1, 0.8)) - vec2(0, @time * 0.21)))
  (first + second) * 0.35 + first * second * 1.3
}

fn thread(level: F32) -> F32 { saturate(1 - abs(level - 0.5) * 3.2).powi(4) }

// The slope of the surface when nothing has disturbed it.
pub fn Water.swell_at(self, at: Vec2) -> Vec2 {
  vec2(
    (at.y * 0.31 + at.x * 0.12 + @time * 0.9).sin()
      + (at.y * 0.53 - at.x * 0.4 - @time * 1.2).sin() * 0.5,
    (at.x * 0.27 - at.y * 0.1 + @time * 0.7).sin()
      + (at.x * 0.61 + at.y * 0.3 - @time * 1.1).sin() * 0.5,
  ) * 0.6
}
