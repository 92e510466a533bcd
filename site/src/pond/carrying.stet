// The viewer drags the followed fish through the water, and lets it go.
import shading { Vec2 }
import ./course { Course, new_seed }
import ./pond { Pond }
import ./population { Population }

// A touch that moves less than this only picks out a fish.
const least_drag: F32 = 3

// A fish that's let go looks this far for company.
const joining_range: F32 = 7

// The hold that a touch with Follow has on the followed fish.
pub type Grip = open | pressing(began: Vec2) | carrying

pub fn press(edit pond: Pond, at: Vec2) {
  pond.follow_nearest(at)
  pond.grip = :pressing(at)
}

pub fn drag_to(edit pond: Pond, at: Vec2) {
  if pond.grip is :pressing(began) and (at - began).length() >= least_drag { pond.grip = :carrying }
  fish = pond.carried() else return
  pond.fishes.body(fish).at = pond.shore.keep_inside(at, 0)
}

pub fn let_go(edit pond: Pond) {
  carried = pond.carried()
  pond.grip = :open
  fish = carried else return

  // The viewer chooses the shoal, but a fish still only goes over to one that it judges safer.
  if nearest_to(pond.fishes, fish) is some(neighbor) {
    shoal = pond.fishes.shoal_of(neighbor)
    if shoal != pond.fishes.shoal_of(fish) { pond.fishes.consider(fish, shoal) }
  }

  // A lone fish would otherwise hurry back to its course, with no shoal there to rejoin.
  if pond.fishes.roster.companions_of(fish).size == 0 {
    body = pond.fishes.swimmers[fish]
    laid = Course(body.at, body.heading, 1, new_seed(edit pond.rng))
    pond.fishes.course(pond.fishes.shoal_of(fish)) = laid
  }
}

fn nearest_to(fishes: Population, fish: Int) -> Int? {
  at = fishes.swimmers[fish].at
  others = fishes.within(joining_range, at).filter(other => other != fish)
  others.min_by(other => (fishes.swimmers[other].at - at).length())
}
