// Crumbs float on the water. They draw calm shoals together, and calm them further.
import shading { Vec2, direction, mix, noise, smoothstep }
import ./geometry { Shore, shorten_to }
import ./neighbors { Neighbors }
import ./population { Population, moves_no_fish }
import ./splash { Splash }

pub const max_crumbs = 240
const seconds_afloat: F32 = 45
const bites_per_crumb = 5

// A fish that's more afraid than this won't eat.
const appetite_limit: F32 = 0.55
const comfort_per_bite: F32 = 0.2
const seconds_to_chew: F32 = 2.5

pub data Crumb { at: Vec2, bites_left: Int = bites_per_crumb, age: F32 = 0 }

// This runs from 1 for a new crumb to 0 for one that has been eaten or has sunk.
pub fn Crumb.remains(self) -> F32 {
  F32(@bites_left) / F32(bites_per_crumb) * smoothstep(seconds_afloat, seconds_afloat - 5, @age)
}

// Shoals keep to open water, so a current carries the crumbs there from the shore and the corners.
pub fn drift(edit crumbs: List<Crumb>, shore: Shore, seconds: F32) {
  for edit crumb in crumbs {
    crumb.age += seconds
    eddy = direction(noise(crumb.at * 0.12) * 14) * 0.35
    current = shorten_to(shore.keep_in_open_water(crumb.at, 8) - crumb.at, 2)
    crumb.at += (eddy + current) * seconds
  }

  crumbs.retain(crumb => crumb.remains() > 0)
}

// Each hungry fish notes the nearest crumb that it can see, and bites one that it has reached.
pub fn nibble(
  edit fishes: Population,
  nearby: Neighbors,
  edit crumbs: List<Crumb>,
  edit splashes: List<Splash>,
) {
  claim moves_no_fish(old fishes, fishes) and fishes.size() == old fishes.size()

  for fish in 0..fishes.size() { fishes.body(fish).to_crumb = none }
  for edit crumb in crumbs {
    for fish in nearby.within(8, crumb.at) {
      edit body = fishes.body(fish)
      if body.fear > appetite_limit or body.chewing > 0 or crumb.bites_left == 0 { continue }
      offset = crumb.at - body.at
      if offset.length() < body.length / 2 {
        crumb.bites_left -= 1
        (body.fear, body.chewing) = (max(body.fear - comfort_per_bite, 0), seconds_to_chew)
        splashes.push(Splash { at: crumb.at, radius: 2.2 })
      } else if offset.length() < (body.to_crumb?.length() else 99) {
        body.to_crumb = offset
      }
    }
  }
}

// The way from a shoal to the nearest food. It's 1 long at most, and shorter if the food is far
// or the shoal is afraid.
pub fn craving(crumbs: [Crumb], from: Vec2, fear: F32) -> Vec2 {
  nearest = crumbs.min_by(crumb => (crumb.at - from).length_squared()) else return Vec2.zero()
  scent = mix(1, 0.6, smoothstep(30, 70, (nearest.at - from).length()))
  appetite = smoothstep(appetite_limit, appetite_limit - 0.2, fear)
  (nearest.at - from).normalize_or_zero() * (scent * appetite)
}
