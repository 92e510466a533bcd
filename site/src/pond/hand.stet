// What the viewer's touch does to the pond.
import random { Rng }
import shading { Vec2 }
import ./bucket { Bucket }
import ./following { is_carried }
import ./geometry { random_place_near }
import ./pond { Pond }
import ./population { keeps_every_fish }

pub type Tool = pour | lead | feed | follow

// `is_new` is true only for the first step of a press.
pub data Touch { tool: Tool, at: Vec2, is_new: Bool, bucket: Bucket = Bucket {} }

// Call this before each step, with none if the viewer isn't touching the water. A touch with Follow
// needs a call for each of its moves instead.
pub fn apply(edit pond: Pond, touching: Touch?, seconds: F32) {
  // No touch removes a fish, changes the pike's mark or its record, or overfills the pond.
  claim keeps_every_fish(old pond.fishes.roster, pond.fishes.roster)
  claim identical(pond.hunt.jaws, old pond.hunt.jaws) and pond.hunt.record == old pond.hunt.record
  claim if old pond.fishes.size() <= 900 { pond.fishes.size() <= 900 }

  // Only pouring adds one.
  claim if touching is not some(Touch { tool: :pour, .. }) {
    pond.fishes.size() == old pond.fishes.size()
  }

  // No touch changes the shoal of any fish but one that was being carried.
  claim every fish in 0..old pond.fishes.size() {
    is_carried(old pond, fish) or pond.fishes.shoal_of(fish) == (old pond.fishes).shoal_of(fish)
  }

  // A grip that isn't carrying yet has the place where its own touch began.
  claim if pond.grip is :pressing(began) {
    touching is some(Touch { tool: :follow, is_new, at, .. })
      and if is_new { identical(began, at) } else { identical(pond.grip, old pond.grip) }
  }

  // Carrying only starts as a touch with Follow gets 3 units from where it began, and ends with it.
  claim (pond.grip is :carrying)
    == (touching is some(Touch { tool: :follow, is_new: false, at, .. })
      and (old pond.grip is :carrying
        or (old pond.grip is :pressing(began) and (at - began).length() >= 3)))

  claim if old pond.grip is :carrying and pond.grip is not :carrying { following.let_go called }

  // No touch moves any fish but one that it carries, which is under it or at the shore.
  claim every fish, body in old pond.fishes.swimmers {
    at = pond.fishes.swimmers[fish].at
    if is_carried(pond, fish) and touching is some(touch) {
      identical(at, pond.shore.keep_inside(touch.at, 0)) and not pond.shore.is_land(at)
    } else {
      identical(at, body.at)
    }
  }

  pond.hunt.pike.lead_to(none)

  // Anything but more of the same touch with Follow lets go of a fish.
  if touching is not some(Touch { tool: :follow, is_new: false, .. }) {
    following.let_go(edit pond)
  }

  touch = touching else return
  match touch.tool {
    :lead => pond.hunt.pike.lead_to(touch.at)
    :follow if touch.is_new => following.press(edit pond, touch.at)
    :follow => following.drag_to(edit pond, touch.at)
    :pour => for _ in 0..handful(touch, edit pond.rng, seconds) {
      at = random_place_near(touch.at, 3, edit pond.rng)
      look = touch.bucket.scoop(edit pond.rng)
      pond.pour(look, at)
    }
    :feed => {
      // No fish would eat with the pike about.
      pond.hunt.pike.send_to_rest()
      for _ in 0..handful(touch, edit pond.rng, seconds) {
        at = random_place_near(touch.at, 7, edit pond.rng)
        pond.drop_crumb(at)
      }
    }
  }
}

// A tap lets go of a few things at once, and holding on lets go of a stream.
fn handful(touch: Touch, edit rng: Rng, seconds: F32) -> Int {
  if touch.is_new { 4 } else if rng.chance(30 * seconds) { 1 } else { 0 }
}
