// Draws the pike, on a strip that bends with its spine. A place on it is in the pond's units: x is
// the distance behind the snout, and y the distance from the spine.
import graphics { RenderPass }
import shading { Rgb, Rgba, Vec2, abs, noise, rgb, saturate, sin, smoothstep, sqrt, vec2 }
import ../pond/pike { Pike, joint_count, joint_spacing }

const strip_half_width: F32 = 3.8

// `blur` is the width of an edge.
pub fn draw(edit pass: RenderPass, hunter: Pike, blur: F32) {
  (camera, corners) = (pass.camera, strip_of(hunter))
  pass.draw(
    :triangle_strip,
    corners.size,
    1,
    :alpha,
    (k, _) => (camera.project(corners[k].in_pond), corners[k].on_pike),
    (_, at, _) => color_at(at, blur),
  )
}

data Corner { in_pond: Vec2 = Vec2.zero(), on_pike: Vec2 = Vec2.zero() }

fn strip_of(hunter: Pike) -> [Corner; 2 * joint_count] {
  var corners = [Corner {}; 2 * joint_count]
  for k in 0..corners.size {
    joint = k / 2
    forward = hunter.spine[max(joint - 1, 0)] - hunter.spine[min(joint + 1, joint_count - 1)]
    on_pike = vec2(F32(joint) * joint_spacing, F32(k % 2 * 2 - 1) * strip_half_width)
    swing = sin(hunter.stroke - on_pike.x * 0.27) * (on_pike.x / 22).powi(2)
      * min(0.4 + hunter.speed * 0.08, 1.7)
    in_pond =
      hunter.spine[joint] + forward.normalize_or_zero().perpendicular() * (on_pike.y + swing)
    corners[k] = Corner { in_pond, on_pike }
  }

  corners
}

fn color_at(at: Vec2, blur: F32) -> Rgba {
  folded = vec2(at.x, abs(at.y))
  body = smoothstep(-blur, blur, min(half_width_at(at.x) - folded.y, min(at.x - 0.1, 20 - at.x)))
  fins = smoothstep(-blur, blur, depth_in_fins(folded))
  rays = sin(folded.y / (2 + abs(at.x - 17)) * 34) * 0.2 + noise(at * 1.8)
  fin_color = rgb(0.08, 0.035, 0.01).mix(rgb(0.55, 0.22, 0.04), saturate(rays))
  fin_color.mix(skin_at(at, blur), body * smoothstep(20, 18.8, at.x))
    .with_alpha(max(body, fins * 0.85))
}

// A pike has a bill like a duck's, broad cheeks, and a long, even body.
fn half_width_at(x: F32) -> F32 {
  bill = sqrt(saturate(1 - saturate(1.1 - x).powi(2)))
  (0.72 + 0.7 * smoothstep(0.8, 5, x) + 0.35 * smoothstep(4, 10, x) - 1.25 * smoothstep(11, 20, x))
    * bill
}

fn depth_in_fins(folded: Vec2) -> F32 {
  tail = min((folded.x - 17.9) * 0.52 - folded.y, min(21.6 + folded.y * 0.6, 23) - folded.x)
  paired = max(depth_in_fin(folded, vec2(6.6, 2.1), 1.5), depth_in_fin(folded, vec2(12, 2), 1.25))
  max(max(tail, paired), depth_in_fin(folded, vec2(16.8, 1), 1.3))
}

// A fin is an oval that's swept back from the body.
fn depth_in_fin(folded: Vec2, center: Vec2, radius: F32) -> F32 {
  (radius - ((folded - center).rotate(vec2(0.74, -0.67)) * vec2(1, 2.2)).length()) / 2
}

fn skin_at(at: Vec2, blur: F32) -> Rgb {
  flank = saturate(abs(at.y) / (half_width_at(at.x) + 0.01))
  olive = rgb(0.035, 0.075, 0.015).mix(rgb(0.2, 0.32, 0.05), smoothstep(0, 0.8, flank))
  spots = smoothstep(0.58, 0.7, noise(at * vec2(1.7, 3.4))) * smoothstep(3.5, 6, at.x)
    * (0.25 + flank * 0.75)
  gill = smoothstep(0.14, 0.02, abs(at.x - 4.6 - flank * 0.7)) * smoothstep(0.25, 0.5, flank)
  pale = max(spots, max(smoothstep(0.82, 1, flank) * 0.6, smoothstep(3, 0, at.x) * 0.25))
  skin = olive.mix(rgb(0.72, 0.75, 0.3), pale) * (1 - gill * 0.7)

  from_eye = (vec2(at.x, abs(at.y)) - vec2(2.9, 0.8)).length()
  eye = rgb(1, 0.7, 0.06) * smoothstep(-blur, blur, from_eye - 0.18)
  skin.mix(eye, smoothstep(blur, -blur, from_eye - 0.36))
}
