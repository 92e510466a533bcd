// Where the shoals head, and how each fish keeps up.
import shading { Vec2, smoothstep }
import ./fright
import ./geometry { Shore, shorten_to }
import ./neighbors { Neighbors }
import ./pike { Pike }
import ./population { Population }
import ./swimmer

pub fn steer_shoals(
  edit fishes: Population,
  nearby: Neighbors,
  shore: Shore,
  hunter: Pike,
  seconds: F32,
) {
  for shoal, summary in fishes.summaries() {
    if summary.size == 0 { continue }
    swerve = swerve_of(fishes, shoal, nearby) * smoothstep(8, 24, F32(summary.size))
    edit course = fishes.courses[shoal]
    ahead = course.head + course.heading * 8
    dread = fright.away_from(hunter.snout(), 24, course.head) * 2
    urge = shore.push_at(ahead, 18) * 9 - course.head / shore.size + dread + swerve
    course.advance(urge, summary.size, summary.fear, seconds)
    course.keep_afloat(shore)
  }
}

// A shoal turns to pass alongside one that's in its way, so that the two can be told apart.
fn swerve_of(fishes: Population, shoal: Int, nearby: Neighbors) -> Vec2 {
  course = fishes.courses[shoal]
  var away = Vec2.zero()
  nearby.each_within(11, course.head + course.heading * 6, fish => {
    if fishes.shoal_of(fish) != shoal {
      away += (course.head - fishes.swimmers[fish].at).normalize_or_zero()
    }
  })

  shorten_to(away * 0.15, 1.8)
}

pub fn move_fish(
  edit fishes: Population,
  nearby: Neighbors,
  shore: Shore,
  hunter: Pike,
  seconds: F32,
) {
  for fish in 0..fishes.size() {
    member = fishes.roster.members[fish]
    jostle = jostle_on(fishes, fish, nearby)
    following = fishes.courses[member.shoal].velocity_for(member.number, fishes.swimmers[fish].at)
    edit body = fishes.swimmers[fish]
    avoiding = fright.escape_from(hunter, body.at) + shore.push_at(body.at, 4) * 20
    body.swim(following + avoiding + jostle * 3, seconds)

    // Most of a jostle slides the fish sideways, since turning for each one would make it twitch.
    body.at = shore.keep_inside(body.at + jostle * (7 * seconds), 0)
  }
}

fn jostle_on(fishes: Population, fish: Int, nearby: Neighbors) -> Vec2 {
  body = fishes.swimmers[fish]
  var jostle = Vec2.zero()
  nearby.each_within(swimmer.elbow_room, body.at, other => {
    jostle += body.push_from(fishes.swimmers[other])
  })

  jostle
}
