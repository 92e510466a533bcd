// Rings that show the rules at work: what the pike can reach, whom it has marked, who has
// confused it, and who has just changed sides.
import gpu
import graphics { RenderPass }
import shading { Quad, Rgb, Rgba, Vec2, abs, black, cos, mix, rgb, smoothstep, sqrt, srgb, white }
import ../pond/following { followed_position }
import ../pond/hunt
import ../pond/pike
import ../pond/pond { Pond }
import ./fish

const amber = rgb(1, 0.62, 0.2)
const switch_seconds: F32 = 0.7

// No fish has either color, even in the pike's view. style.css has the same ones.
const lime = srgb(0xb6ff1a)
const ice = srgb(0x8fe3ff)

// This is outside the ring of a followed fish, which may be the mark too.
const mark_radius: F32 = 4
const flash_seconds: F32 = 1.2

// A ring with no dashes is solid.
data Ring {
  at: Vec2,
  radius: F32,
  color: Rgb,
  opacity: F32 = 1,
  half_width: F32 = 0.08,
  dashes: F32 = 0,
}

pub fn draw(edit pass: RenderPass, pond: Pond, blur: F32) {
  rings = gpu.Buffer.of(
    switch_rings(pond)
      + hunt_rings(pond)
      + flash_rings(pond)
      + mark_rings(pond)
      + followed_rings(pond)
  )
  pass.draw_quads(
    rings,
    :alpha,
    ring => Quad.square(ring.at, ring.radius + ring.half_width + 0.5),
    (pixel, ring) => ring.color_at(pixel.position_2d(), blur),
  )
}

fn switch_rings(pond: Pond) -> List<Ring> {
  var rings = List<Ring>()
  for k, body in pond.fishes.swimmers {
    change = body.change else continue
    progress = F32(change.age) / switch_seconds
    if progress >= 1 { continue }
    color = fish.color_of(pond.fishes.roster.members[k].look.coat)
    rings.push(Ring {
      at: body.at,
      radius: 1 + 1.8 * sqrt(progress),
      color,
      opacity: 0.8 * (1 - progress),
    })
  }

  rings
}

fn hunt_rings(pond: Pond) -> List<Ring> {
  hunter = pond.hunt.pike
  var rings: List<Ring> = [
    Ring {
      at: hunter.reach_center(),
      radius: pike.reach,
      color: amber,
      opacity: hunter.menace * 0.6,
      dashes: 32,
    },
  ]
  if hunter.lure is some(at) {
    rings.push(Ring { at, radius: 1.5, color: white, opacity: 0.6 })
  }

  rings
}

// The mark has sights on it, and a ring that closes on those as the time runs out. A dark edge sets
// both off from a crowd, and the fish inside the sights are put in the shade.
fn mark_rings(pond: Pond) -> List<Ring> {
  mark = pond.hunt.target() else return []
  left = if pond.hunt.jaws is :stalking(_, seconds) { seconds / hunt.stalk_seconds } else { 0 }
  at = pond.fishes.swimmers[mark].at
  sights = Ring { at, radius: mark_radius, color: lime, half_width: 0.5, dashes: 4 }
  closing = Ring { at, radius: mix(mark_radius, pike.reach, left), color: lime, half_width: 0.3 }
  shade = Ring { at, radius: 0, color: black, opacity: 0.9, half_width: mark_radius }
  [shade, edge_of(sights), edge_of(closing), sights, closing]
}

fn edge_of(ring: Ring) -> Ring {
  Ring { ..ring, color: black, opacity: 0.9, half_width: ring.half_width + 0.4 }
}

// The look-alikes light up as the pike loses track, and then fade.
fn flash_rings(pond: Pond) -> List<Ring> {
  :confused(look_alikes, left) = pond.hunt.jaws else return []
  progress = (hunt.confusion_seconds - left) / flash_seconds
  if progress >= 1 { return [] }
  var rings = List<Ring>()
  for k in look_alikes {
    rim = Ring {
      at: pond.fishes.swimmers[k].at,
      radius: 2.6,
      color: ice,
      opacity: 1 - progress * progress,
      half_width: 0.3,
    }

    rings.extend([Ring { ..rim, radius: 0, opacity: 0.3 * (1 - progress), half_width: 2.6 }, rim])
  }

  rings
}

// The followed fish has a ring, and each of its companions has a dot.
fn followed_rings(pond: Pond) -> List<Ring> {
  followed = followed_position(pond) else return []
  var rings = List<Ring>()
  for k, body in pond.fishes.swimmers {
    if k == followed {
      rings.push(Ring { at: body.at, radius: 3, color: white, half_width: 0.25 })
    } else if pond.fishes.shoal_of(k) == pond.fishes.shoal_of(followed) {
      rings.push(Ring {
        at: body.at + body.heading * (body.length * 0.7),
        radius: 0,
        color: white,
        half_width: 0.22,
      })
    }
  }

  rings
}

fn Ring.color_at(self, at: Vec2, blur: F32) -> Rgba {
  offset = at - @at
  line = smoothstep(blur, -blur, abs(offset.length() - @radius) - @half_width)
  dash = smoothstep(-0.5, -0.2, cos(offset.y.atan2(offset.x) * @dashes))
  @color.with_alpha(line * dash * @opacity)
}
