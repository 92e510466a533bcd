// The viewer drags the followed fish through the water, and lets it go.
import shading { Vec2 }
import ../rules/risk
import ../rules/roster { has_moved }
import ./course { Course, new_seed }
import ./pond { Pond, is_carried }
import ./population { Population, keeps_every_fish }
import ./swimmer { Swimmer }

// A touch that moves less than this only picks out a fish.
const least_drag: F32 = 3

// A fish that's let go looks this far for company.
const joining_range: F32 = 7

// The hold that a touch with Follow has on the followed fish.
pub type Grip = open | pressing(began: Vec2) | carrying

pub fn press(edit pond: Pond, at: Vec2) {
  claim identical(pond.fishes, old pond.fishes) and identical(pond.grip, Grip.pressing(at))
  claim (pond.followed is none)
    == every body in pond.fishes.swimmers { not ((body.at - at).length() <= 7) }

  pond.follow_nearest(at)
  pond.grip = :pressing(at)
}

pub fn drag_to(edit pond: Pond, at: Vec2) {
  // Carrying starts just when the touch is 3 units from where it began, and goes on from then.
  claim if old pond.grip is :pressing(began) and (at - began).length() >= 3 {
    pond.grip is :carrying
  } else {
    identical(pond.grip, old pond.grip)
  }

  // The followed fish is then under the touch, as far as the shore. Nothing else about any fish
  // changes.
  claim pond.followed == old pond.followed and identical(pond.fishes.roster, old pond.fishes.roster)
  claim every fish, body in old pond.fishes.swimmers {
    if is_carried(pond, fish) {
      identical(pond.fishes.swimmers[fish], Swimmer { ..body, at: pond.shore.keep_inside(at, 0) })
        and not pond.shore.is_land(pond.fishes.swimmers[fish].at)
    } else {
      identical(pond.fishes.swimmers[fish], body)
    }
  }

  if pond.grip is :pressing(began) and (at - began).length() >= least_drag { pond.grip = :carrying }
  fish = pond.carried() else return
  pond.fishes.body(fish).at = pond.shore.keep_inside(at, 0)
}

pub fn let_go(edit pond: Pond) {
  claim pond.grip is :open and pond.followed == old pond.followed

  // No fish comes, goes or is moved, and only the carried one can change its shoal.
  claim keeps_every_fish(old pond.fishes.roster, pond.fishes.roster)
  claim pond.fishes.size() == old pond.fishes.size()
  claim every fish, body in old pond.fishes.swimmers {
    identical(pond.fishes.swimmers[fish].at, body.at)
      and (is_carried(old pond, fish) or is_unchanged(old pond.fishes, pond.fishes, fish))
  }

  // It weighs up the shoal of the nearest fish within 7 units, unless that's its own.
  claim if (old pond).carried() is some(fish) {
    if nearest_to(old pond.fishes, fish) is some(neighbor)
        and (old pond.fishes).shoal_of(neighbor) != (old pond.fishes).shoal_of(fish) {
      has_considered(old pond.fishes, pond.fishes, fish, (old pond.fishes).shoal_of(neighbor))
    } else {
      is_unchanged(old pond.fishes, pond.fishes, fish)
    }
  }

  // It never weighs up a shoal by way of a carried fish.
  claim before Population.consider(now, fish, shoal) {
    any stranger in 0..now.size() {
      now.shoal_of(stranger) == shoal
        and not is_carried(old pond, stranger)
        and gap(now, fish, stranger) <= 7
    }
  }

  carried = pond.carried()
  pond.grip = :open
  fish = carried else return

  // The viewer chooses the shoal, but a fish still only goes over to one that it judges safer.
  if nearest_to(pond.fishes, fish) is some(neighbor) {
    shoal = pond.fishes.shoal_of(neighbor)
    if shoal != pond.fishes.shoal_of(fish) { pond.fishes.consider(fish, shoal) }
  }

  // A lone fish would otherwise hurry back to its course, with no shoal there to rejoin.
  if pond.fishes.roster.companions_of(fish).size == 0 {
    body = pond.fishes.swimmers[fish]
    laid = Course(body.at, body.heading, 1, new_seed(edit pond.rng))
    pond.fishes.course(pond.fishes.shoal_of(fish)) = laid
  }
}

fn nearest_to(fishes: Population, fish: Int) -> Int? {
  claim every other in 0..fishes.size() {
    if other != fish and gap(fishes, fish, other) <= 7 {
      result is some(nearest) and gap(fishes, fish, nearest) <= gap(fishes, fish, other)
    }
  }

  claim if result is some(nearest) {
    0 <= nearest < fishes.size() and nearest != fish and gap(fishes, fish, nearest) <= 7
  }

  at = fishes.swimmers[fish].at
  others = fishes.within(joining_range, at).filter(other => other != fish)
  others.min_by(other => (fishes.swimmers[other].at - at).length())
}

spec fn gap(fishes: Population, fish: Int, other: Int) -> F32 {
  (fishes.swimmers[other].at - fishes.swimmers[fish].at).length()
}

// That fish has the same shoal, the same body and the same memories.
spec fn is_unchanged(before: Population, after: Population, fish: Int) -> Bool {
  0 <= fish < before.size() <= after.size()
    and after.roster.members[fish] == before.roster.members[fish]
    and identical(after.swimmers[fish], before.swimmers[fish])
}

// It has gone over just if that shoal is safer, and remembers which it did.
spec fn has_considered(before: Population, after: Population, fish: Int, shoal: Int) -> Bool {
  fear = before.swimmers[fish].whole_fear()
  stay = before.roster.risk_of(fish, fear)
  go = risk.judge(before.roster.members[fish].look, before.roster.shoals[shoal], fear)
  body = after.swimmers[fish]
  body.choice is some(latest)
    and latest.verdict.stay == stay
    and latest.verdict.go == go
    and if go.total() < stay.total() {
      has_moved(before.roster, after.roster, [fish], shoal) and identical(body.change, body.choice)
    } else {
      identical(after.roster, before.roster)
    }
}
