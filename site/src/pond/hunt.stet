// The pike stalks the shoals, and strikes at the most conspicuous fish in reach.
import random { Rng }
import shading { Vec2, mix }
import ../rules/tally { max_oddness }
import ./geometry { Shore }
import ./pike { Pike }
import ./population { Population, keeps_every_fish, loses_only }
import ./splash { Splash }
import ./splits

const longest_strike: F32 = 0.6
const bite_radius: F32 = 2.2

// Nothing else removes a fish, so `prey` keeps its position in the roster for the whole strike.
pub type Jaws = ready | striking(prey: Int, seconds_left: F32) | recovering(seconds_left: F32)

pub type Hunt { pub pike: Pike, pub readonly jaws: Jaws = :ready, pub readonly misses: Int = 0 }

pub fn Hunt.new(shore: Shore) -> Hunt { Hunt { pike: Pike(shore) } }

// Returns a splash if a strike has just ended.
pub fn Hunt.step(
  edit self,
  edit fishes: Population,
  shore: Shore,
  edit rng: Rng,
  seconds: F32,
) -> Splash? {
  // A pike that's ready and hunting strikes as soon as any fish is in reach, and at the oddest.
  claim if old @jaws is :ready {
    (@jaws is :striking(_, _))
      == (@pike.is_hunting and any body in fishes.swimmers { is_in_reach(@pike, body.at) })
  }

  claim if @jaws is :striking(prey, _) {
    match old @jaws {
      :ready => is_oddest_in_reach(@pike, fishes, prey)
      :striking(first_prey, _) => prey == first_prey
      :recovering(_) => false
    }
  }

  // Nothing happens to the fish until a strike ends.
  claim (result is not none) == (old @jaws is :striking(_, _) and @jaws is not :striking(_, _))
  claim if result is none { identical(fishes, old fishes) }

  // Then only the prey can be eaten, and only if the pike's snout has got to it.
  claim if old @jaws is :striking(prey, _) and result is some(splash) {
    if splash.caught is some(look) {
      loses_only(old fishes.roster, fishes.roster, prey)
        and look == (old fishes).roster.members[prey].look
        and ((old fishes).swimmers[prey].at - @pike.spine[0]).length() < 2.2
    } else {
      keeps_every_fish(old fishes.roster, fishes.roster) and fishes.size() == old fishes.size()
    }
  }

  // A miss is counted for each strike that ends with no fish eaten, and for nothing else.
  claim if result is not none and fishes.size() == old fishes.size() {
    @misses == old @misses + 1
  } else {
    @misses == old @misses
  }

  // Whether or not it's eaten, its shoal is cut along the pike's path.
  claim if old @jaws is :striking(prey, _) and result is not none {
    any splits.cut(_, shoal, through, along, _) returned _ {
      shoal == (old fishes).shoal_of(prey)
        and identical((through, along), (@pike.spine[0], @pike.heading))
    }
  }

  // No move takes the pike out of the water.
  claim not shore.is_land(@pike.spine[0])

  @pike.pass_time(seconds)
  @move_pike(fishes, shore, seconds)
  @pike.keep_afloat(shore)
  match @jaws {
    :ready => if @target(fishes) is some(prey) { @jaws = :striking(prey, longest_strike) }
    :striking(prey, left) if left > 0 and not @can_bite(fishes, prey) =>
      @jaws = :striking(prey, left - seconds)
    :striking(prey, _) => return @snap(edit fishes, prey, edit rng)
    :recovering(left) => @jaws = if left > 0 { :recovering(left - seconds) } else { :ready }
  }

  none
}

// The reach is a circle of 9 units, around a point that's 8 ahead of the snout.
pub spec fn is_in_reach(hunter: Pike, at: Vec2) -> Bool {
  (at - (hunter.spine[0] + hunter.heading * 8)).length() <= 9
}

pub spec fn is_oddest_in_reach(hunter: Pike, fishes: Population, prey: Int) -> Bool {
  0 <= prey < fishes.size()
    and is_in_reach(hunter, fishes.swimmers[prey].at)
    and every fish, body in fishes.swimmers {
      if is_in_reach(hunter, body.at) {
        fishes.roster.oddness_of(fish) <= fishes.roster.oddness_of(prey)
      }
    }
}

// The fish that the pike is striking at, or would if it were ready.
pub fn Hunt.target(self, fishes: Population) -> Int? {
  claim if @jaws is not :striking(_, _) {
    match result {
      some(prey) => @pike.is_hunting and is_oddest_in_reach(@pike, fishes, prey)
      none => not @pike.is_hunting
        or every body in fishes.swimmers { not is_in_reach(@pike, body.at) }
    }
  }

  if @jaws is :striking(prey, _) { return prey }
  if not @pike.is_hunting { return none }
  fishes.roster.most_conspicuous(fishes.within(pike.reach, @pike.reach_center()))
}

fn Hunt.move_pike(edit self, fishes: Population, shore: Shore, seconds: F32) {
  if @jaws is :striking(prey, _) {
    @pike.dart_at(fishes.swimmers[prey].at, seconds)
  } else if not @pike.is_hunting {
    @pike.drift_to(pike.lair(shore), seconds)
  } else if @pike.lure is some(lure) {
    @pike.circle(shore.keep_inside(lure, 10), 11, seconds)
  } else {
    @pike.circle(shore.keep_in_open_water(best_hunting(fishes), 34), 17, seconds)
  }
}

// Left to itself, the pike haunts the shoal that has the most oddness in it.
fn best_hunting(fishes: Population) -> Vec2 {
  var oddness = List.filled(fishes.roster.shoals.size, 0)
  for fish, member in fishes.roster.members {
    oddness[member.shoal] += fishes.roster.oddness_of(fish)
  }

  member = fishes.roster.members.max_by(other => oddness[other.shoal]) else return Vec2.zero()
  fishes.summaries()[member.shoal].center
}

fn Hunt.can_bite(self, fishes: Population, prey: Int) -> Bool {
  (fishes.swimmers[prey].at - @pike.snout()).length() < bite_radius
}

// Whether or not it catches anything, the strike cuts its prey's shoal in two.
fn Hunt.snap(edit self, edit fishes: Population, prey: Int, edit rng: Rng) -> Splash {
  shoal = fishes.shoal_of(prey)
  var splash = Splash { at: @pike.snout(), radius: 20 }
  if @can_bite(fishes, prey) and rng.chance(catch_chance(fishes.roster.oddness_of(prey))) {
    splash.caught = fishes.roster.members[prey].look
    fishes.remove_eaten(prey)
    @jaws = :recovering(4.5)
  } else {
    @misses += 1
    @jaws = :recovering(3.5)
  }

  splits.cut(edit fishes, shoal, @pike.snout(), @pike.heading, edit rng)
  splash
}

// The pike loses track of a fish that looks like all the others.
fn catch_chance(oddness: Int) -> F32 { mix(0.03, 0.98, F32(oddness) / F32(max_oddness)) }
