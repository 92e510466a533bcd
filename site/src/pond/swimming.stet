// Where the shoals head, and how each fish keeps up.
import shading { Vec2, smoothstep }
import ./feeding { Crumb }
import ./fright
import ./geometry { Shore, shorten_to }
import ./neighbors { Neighbors }
import ./pike { Pike }
import ./population { Population, Summary }
import ./swimmer

pub data Surroundings { nearby: Neighbors, shore: Shore, hunter: Pike, crumbs: [Crumb] }

pub fn steer_shoals(edit fishes: Population, around: Surroundings, seconds: F32) {
  claim identical(fishes.swimmers, old fishes.swimmers)

  summaries = fishes.summaries()
  for shoal, summary in summaries {
    if summary.size == 0 { continue }
    urge = urge_of(fishes, shoal, summary, around) + longing_of(summary, summaries)
    fishes.course(shoal).advance(urge, summary.size, summary.fear, seconds)
    fishes.course(shoal).keep_afloat(around.shore)
  }
}

fn urge_of(fishes: Population, shoal: Int, summary: Summary, around: Surroundings) -> Vec2 {
  (head, heading) = (fishes.courses[shoal].head, fishes.courses[shoal].heading)
  ahead = head + heading * 8
  to_open_water = (around.shore.keep_in_open_water(ahead, 14) - ahead) * 0.5
  dread = fright.away_from(around.hunter.snout(), 24, head) * 2
  hunger = feeding.craving(around.crumbs, head, summary.fear) * 1.8
  swerve = swerve_of(fishes, shoal, around.nearby) * smoothstep(8, 24, F32(summary.size))
  to_open_water + dread + hunger + swerve
}

// A handful of fish make for the nearest company.
fn longing_of(own: Summary, summaries: [Summary]) -> Vec2 {
  if own.size > 12 { return Vec2.zero() }
  others = summaries.filter(other => other.size > 0 and other != own)
  nearest = others.min_by(other => (other.center - own.center).length_squared()) else own
  (nearest.center - own.center).normalize_or_zero() * 2.5
}

// A shoal turns to pass alongside one that's in its way, so that the two can be told apart.
fn swerve_of(fishes: Population, shoal: Int, nearby: Neighbors) -> Vec2 {
  course = fishes.courses[shoal]
  var away = Vec2.zero()
  nearby.each_within(11, course.head + course.heading * 6, fish => {
    if fishes.shoal_of(fish) != shoal {
      away += (course.head - fishes.swimmers[fish].at).normalize_or_zero()
    }
  })

  shorten_to(away * 0.15, 1.8)
}

pub fn move_fish(
  edit fishes: Population,
  around: Surroundings,
  seconds: F32,
  carried: Int? = none,
) {
  claim every fish, body in old fishes.swimmers {
    if carried == fish { identical(fishes.swimmers[fish].at, body.at) }
  }

  for fish in 0..fishes.size() {
    (member, at) = (fishes.roster.members[fish], fishes.swimmers[fish].at)
    jostle = jostle_on(fishes, fish, around.nearby)
    avoiding = fright.escape_from(around.hunter, at) + around.shore.push_at(at, 4) * 20

    edit body = fishes.body(fish)
    body.behind = fishes.courses[member.shoal].settle(member.number, body.behind, seconds)
    following = fishes.courses[member.shoal].velocity_for(member.number, body.behind, at)
    wanted = if body.to_crumb is some(way) { way.normalize_or_zero() * 9 } else { following }
    body.swim(wanted + avoiding + jostle * 3, seconds)

    // Most of a jostle slides the fish sideways, since turning for each one would make it twitch.
    body.at = around.shore.keep_inside(body.at + jostle * (7 * seconds), 0)

    // A carried fish wriggles, but gets nowhere.
    if carried == fish { body.at = at }
  }
}

fn jostle_on(fishes: Population, fish: Int, nearby: Neighbors) -> Vec2 {
  body = fishes.swimmers[fish]
  var jostle = Vec2.zero()
  nearby.each_within(swimmer.elbow_room, body.at, other => {
    jostle += body.push_from(fishes.swimmers[other])
  })

  jostle
}
