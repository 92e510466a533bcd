// How the pike makes a fish feel, and how the fish gets out of its way.
import shading { Vec2, mix, smoothstep }
import ./pike { Pike }
import ./swimmer { Swimmer }

const seconds_to_forget: F32 = 30

// The whole pond knows when the pike is out, and the fish that can see it are terrified.
pub fn update_fear(edit body: Swimmer, hunter: Pike, seconds: F32) {
  nearness = smoothstep(36, 10, (body.at - hunter.snout()).length())
  cause = hunter.menace * mix(0.6, 1, nearness)
  body.fear = if body.fear < cause {
    min(body.fear + mix(0.09, 2, nearness) * seconds, cause)
  } else {
    max(body.fear - seconds / seconds_to_forget, cause)
  }
}

// A velocity away from the pike's head and its body. Even a resting pike is given some room.
pub fn escape_from(hunter: Pike, at: Vec2) -> Vec2 {
  berth = mix(8, 12, hunter.menace)
  away = away_from(hunter.spine[1], berth, at)
    + away_from(hunter.spine[5], berth * 0.7, at)
    + away_from(hunter.spine[9], berth * 0.6, at)
  away * mix(22, 30, hunter.menace)
}

// A push that grows from 0 at `radius` to 1 near the threat.
pub fn away_from(threat: Vec2, radius: F32, at: Vec2) -> Vec2 {
  offset = at - threat
  if offset.length_squared() > radius * radius { return Vec2.zero() }
  offset.normalize_or_zero() * smoothstep(radius, radius * 0.3, offset.length())
}
