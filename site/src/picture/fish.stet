// Draws a fish from above. A place on a fish is measured in its own lengths: x runs from 0 at the
// tip of the tail to 1 at the nose, and y is the distance from its spine.
import shading { Quad, Rgb, Rgba, Vec2, abs, cos, rgb, saturate, sin, smoothstep, sqrt, srgb, vec2 }
import ../pond/population { Population }
import ../pond/swimmer { Swimmer }
import ../rules/looks { Coat }
import ../rules/tally { max_oddness }
import ./views { View }

// These are the colors of the body and of its markings. style.css has the same ones.
table colors_of(coat: Coat) -> (u32, u32) {
  :coral  => (0xff4f38, 0xfff3e4)
  :gold   => (0xffc61f, 0x5a3208)
  :azure  => (0x1f8fff, 0xa8fbff)
  :violet => (0xc04cf5, 0xffd0f4)
  :pearl  => (0xf2f5e8, 0x2c3a44)
}

const body_colors = Coat.all.map(coat => srgb(colors_of(coat).0))
const marking_colors = Coat.all.map(coat => srgb(colors_of(coat).1))

pub fn color_of(coat: Coat) -> Rgb { body_colors[Int(coat)] }

pub data Figure { body: Swimmer, coat: Coat, color: Rgb, marking: Rgb }

pub fn figures_of(fishes: Population, view: View) -> List<Figure> {
  List.filled_by(fishes.size(), fish => figure_of(fishes, fish, view))
}

pub fn figure_of(fishes: Population, fish: Int, view: View) -> Figure {
  coat = fishes.roster.members[fish].look.coat
  (color, marking) = match view {
    :plain => (color_of(coat), marking_colors[Int(coat)])
    :pike_eyes => glow_of(fishes.roster.oddness_of(fish))
  }

  Figure { body: fishes.swimmers[fish], coat, color, marking }
}

// The pike sees no colors, only how much a fish stands out. This is for its body and its markings.
fn glow_of(oddness: Int) -> (Rgb, Rgb) {
  share = F32(oddness) / F32(max_oddness)
  color = rgb(0.03, 0.09, 0.14)
    .mix(rgb(0.9, 0.22, 0.02), smoothstep(0.12, 0.65, share))
    .mix(rgb(1.6, 1.2, 0.5), smoothstep(0.6, 0.9, share))
  (color, color * 0.6)
}

// The quad has room for the tail to swing.
const quad_size = vec2(1.1, 0.64)

pub fn Figure.quad(self) -> Quad {
  half = @body.heading * (@body.length / 2)
  Quad { center: @body.at, across: half * quad_size.x, down: half.perpendicular() * quad_size.y }
}

// It's long, so that a quick fish's wake has no gaps from one frame to the next.
pub fn Figure.wake_quad(self) -> Quad {
  Quad {
    center: @body.at - @body.heading,
    across: @body.heading * 2,
    down: @body.heading.perpendicular() * (@body.length * 0.27),
  }
}

pub fn Figure.wake_at(self, uv: Vec2, opacity: F32) -> Rgba {
  strength = 0.02 + 0.28 * smoothstep(0, 0.6, @body.fear)
  (@color * strength).with_alpha(smoothstep(0.5, 0, (uv - 0.5).length()) * opacity)
}

// Each stroke is a wave that grows as it runs down the spine.
fn Figure.place_at(self, uv: Vec2) -> Vec2 {
  straight = (uv - 0.5) * quad_size + vec2(0.5, 0)
  swing =
    sin(@body.stroke + straight.x * 5.5) * (0.012 + 0.13 * saturate(0.85 - straight.x).powi(2))
  vec2(straight.x, straight.y - swing)
}

// The body is widest just behind the head, and tapers to the root of the tail.
fn half_width_at(x: F32) -> F32 {
  nose = sqrt(saturate(1 - (max(x - 0.66, 0) / 0.34).powi(2)))
  (0.02 + 0.125 * smoothstep(0.08, 0.68, x)) * nose
}

// How much of a pixel the body covers, and how much the fins do. `blur` is the width of their
// edges.
fn cover_at(at: Vec2, blur: F32) -> (F32, F32) {
  (x, y) = (at.x, abs(at.y))
  body = min(half_width_at(x) - y, min(x - 0.15, 1 - x))
  tail = min((0.28 - x) * 0.6 - y, x - 0.1 + y * 0.65)
  pectoral = min(min((0.76 - x) * 0.75 + 0.1 - y, x - 0.68 + y * 0.5), 0.25 - y)
  (smoothstep(-blur, blur, body), smoothstep(-blur, blur, max(tail, pectoral)))
}

// This is positive inside a marking, by about the distance to its edge.
fn depth_in_marking(coat: Coat, at: Vec2) -> F32 {
  (x, y) = (at.x, abs(at.y))
  match coat {
    :coral => (cos((x - 0.72) * 23) - 0.7) * 0.09
    :gold => min((cos((x - 0.72) * 40) - 0.5) * 0.04, 0.8 - x)
    :azure => min(0.03 - y, 0.9 - x)
    :violet => min((cos((x + y * 0.9 - 0.76) * 34) - 0.7) * 0.05, 0.84 - x)
    :pearl => min(0.016 - abs(y - half_width_at(x) * 0.45), 0.8 - x)
  }
}

// `softness` is the width of an edge, in the pond's units.
pub fn Figure.color_at(self, uv: Vec2, softness: F32) -> Rgba {
  (at, blur) = (@place_at(uv), softness / @body.length)
  (body, fins) = cover_at(at, blur)
  marked = smoothstep(-blur, blur, depth_in_marking(@coat, at))
  eye = smoothstep(blur, -blur, (vec2(at.x, abs(at.y)) - vec2(0.88, 0.08)).length() - 0.026)
  roundness = sqrt(saturate(1 - (at.y / (half_width_at(at.x) + 0.01)).powi(2)))
  skin = @color.mix(@marking, marked) * ((0.45 + 0.6 * roundness) * (1 - 0.95 * eye))
  @color.mix(skin, body).with_alpha(max(body, fins * 0.62))
}
