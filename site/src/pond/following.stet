// The viewer picks out a fish to follow, carries it through the water, and lets it go.
//
// The pond keeps that fish's number, since its position in the roster can change when another fish
// is eaten.
import shading { Vec2 }
import ../rules/risk
import ../rules/roster { has_moved }
import ./course { Course, new_seed }
import ./pond { Pond }
import ./population { Population, keeps_every_fish }
import ./swimmer { Swimmer }

// A press looks this far for a fish.
const picking_range: F32 = 7

// A touch that moves less than this only picks out a fish.
const least_drag: F32 = 3

// A fish that's let go looks this far for company.
const joining_range: F32 = 7

// The hold that a touch with Follow has on the followed fish.
pub type Grip = open | pressing(began: Vec2) | carrying

// Keeps a press at its place in the window, as the pond changes shape.
pub fn Grip.stretch(edit self, scale: Vec2) {
  if self is :pressing(began) { self = :pressing(began * scale) }
}

// Once the fish has been eaten, these two give none.
pub fn followed_position(pond: Pond) -> Int? { pond.fishes.find(try pond.followed_number) }

pub fn carried_position(pond: Pond) -> Int? {
  claim every fish: Int { (result == fish) == is_carried(pond, fish) }

  if pond.grip is :carrying { followed_position(pond) } else { none }
}

pub spec fn is_carried(pond: Pond, fish: Int) -> Bool {
  pond.grip is :carrying
    and 0 <= fish < pond.fishes.size()
    and pond.followed_number == pond.fishes.roster.members[fish].number
}

// A fish that's still being carried is in the same place.
pub spec fn leaves_carried_fish(before: Pond, after: Pond) -> Bool {
  if carried_position(after) is some(fish) and carried_position(before) is some(was_at) {
    identical(after.fishes.swimmers[fish].at, before.fishes.swimmers[was_at].at)
  }
}

// Picks out the fish at a place, or nobody if it's open water.
pub fn press(edit pond: Pond, at: Vec2) {
  claim identical(pond.fishes, old pond.fishes) and identical(pond.grip, Grip.pressing(at))
  claim (pond.followed_number is none)
    == every body in pond.fishes.swimmers { not ((body.at - at).length() <= 7) }

  nearest = pond.fishes.nearest(picking_range, at)
  pond.followed_number = nearest.map(fish => pond.fishes.roster.members[fish].number)
  pond.grip = :pressing(at)
}

pub fn drag_to(edit pond: Pond, at: Vec2) {
  // Carrying starts just when the touch is 3 units from where it began, and goes on from then.
  claim if old pond.grip is :pressing(began) and (at - began).length() >= 3 {
    pond.grip is :carrying
  } else {
    identical(pond.grip, old pond.grip)
  }

  // The followed fish is then under the touch, as far as the shore. Nothing else about any fish
  // changes.
  claim pond.followed_number == old pond.followed_number
    and identical(pond.fishes.roster, old pond.fishes.roster)
  claim every fish, body in old pond.fishes.swimmers {
    if is_carried(pond, fish) {
      identical(pond.fishes.swimmers[fish], Swimmer { ..body, at: pond.shore.keep_inside(at, 0) })
        and not pond.shore.is_land(pond.fishes.swimmers[fish].at)
    } else {
      identical(pond.fishes.swimmers[fish], body)
    }
  }

  if pond.grip is :pressing(began) and (at - began).length() >= least_drag { pond.grip = :carrying }
  fish = carried_position(pond) else return
  pond.fishes.body(fish).at = pond.shore.keep_inside(at, 0)
}

pub fn let_go(edit pond: Pond) {
  claim pond.grip is :open and pond.followed_number == old pond.followed_number

  // No fish comes, goes or is moved, and only the carried one can change its shoal.
  claim keeps_every_fish(old pond.fishes.roster, pond.fishes.roster)
  claim pond.fishes.size() == old pond.fishes.size()
  claim every fish, body in old pond.fishes.swimmers {
    identical(pond.fishes.swimmers[fish].at, body.at)
      and (is_carried(old pond, fish) or is_unchanged(old pond.fishes, pond.fishes, fish))
  }

  // It weighs up the shoal of the nearest fish within 7 units, unless that's its own.
  claim if carried_position(old pond) is some(fish) {
    if neighbor_of(old pond.fishes, fish) is some(neighbor)
        and (old pond.fishes).shoal_of(neighbor) != (old pond.fishes).shoal_of(fish) {
      has_considered(old pond.fishes, pond.fishes, fish, (old pond.fishes).shoal_of(neighbor))
    } else {
      is_unchanged(old pond.fishes, pond.fishes, fish)
    }
  }

  // It never weighs up a shoal by way of a carried fish.
  claim before Population.consider(now, fish, shoal) {
    any stranger in 0..now.size() {
      now.shoal_of(stranger) == shoal
        and not is_carried(old pond, stranger)
        and now.distance(stranger, now.swimmers[fish].at) <= 7
    }
  }

  carried = carried_position(pond)
  pond.grip = :open
  fish = carried else return

  // The viewer chooses the shoal, but a fish still only goes over to one that it judges safer.
  at = pond.fishes.swimmers[fish].at
  if pond.fishes.nearest(joining_range, at, other_than: fish) is some(neighbor) {
    shoal = pond.fishes.shoal_of(neighbor)
    if shoal != pond.fishes.shoal_of(fish) { pond.fishes.consider(fish, shoal) }
  }

  // A lone fish would otherwise hurry back to its course, with no shoal there to rejoin.
  if pond.fishes.roster.companions_of(fish).size == 0 {
    laid = Course(at, pond.fishes.swimmers[fish].heading, 1, new_seed(edit pond.rng))
    pond.fishes.course(pond.fishes.shoal_of(fish)) = laid
  }
}

spec fn neighbor_of(fishes: Population, fish: Int) -> Int? {
  fishes.nearest(7, fishes.swimmers[fish].at, other_than: fish)
}

// That fish has the same shoal, the same body and the same memories.
spec fn is_unchanged(before: Population, after: Population, fish: Int) -> Bool {
  0 <= fish < before.size() <= after.size()
    and after.roster.members[fish] == before.roster.members[fish]
    and identical(after.swimmers[fish], before.swimmers[fish])
}

// It has gone over just if that shoal is safer, and remembers which it did.
spec fn has_considered(before: Population, after: Population, fish: Int, shoal: Int) -> Bool {
  fear = before.swimmers[fish].whole_fear()
  stay = before.roster.risk_of(fish, fear)
  go = risk.judge(before.roster.members[fish].look, before.roster.shoals[shoal], fear)
  body = after.swimmers[fish]
  body.choice is some(latest)
    and latest.verdict.stay == stay
    and latest.verdict.go == go
    and if go.total() < stay.total() {
      has_moved(before.roster, after.roster, [fish], shoal) and identical(body.change, body.choice)
    } else {
      identical(after.roster, before.roster)
    }
}
