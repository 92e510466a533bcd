// The pike stalks the shoals, and strikes at the most conspicuous fish in reach.
import random { Rng }
import shading { Vec2, mix }
import ../rules/record { Mark, Record }
import ../rules/roster { Member }
import ../rules/tally { max_oddness }
import ./geometry { Shore }
import ./hunt_rules as rules {
  has_quarry, has_two_look_alikes, is_look_alike, is_oddest_in_reach, keeps_to,
}
import ./pike { Pike }
import ./population { Population }
import ./splash { Splash }
import ./splits

pub const stalk_seconds: F32 = 1.5
const longest_strike: F32 = 0.6
const recovery_after_catch: F32 = 4.5
const recovery_after_miss: F32 = 3.5
const bite_radius: F32 = 2.2

// This many fish that look just like its mark make the pike lose track, for this long.
const confusing_look_alikes = 2
pub const confusion_seconds: F32 = 2

// Only the end of a strike removes a fish, so those named here keep their positions in the roster.
pub type Jaws =
  | ready
  | stalking(mark: Int, seconds_left: F32)
  | striking(prey: Int, marked: Mark, seconds_left: F32)
  | recovering(seconds_left: F32)
  | confused(look_alikes: List<Int>, seconds_left: F32)

pub type Hunt {
  pub pike: Pike,
  pub readonly jaws: Jaws = :ready,
  pub readonly record: Record = Record {},
}

pub fn Hunt.new(shore: Shore) -> Hunt { Hunt { pike: Pike(shore) } }

// Returns a splash if a strike has just ended. hunt_rules.stet spells out its rules.
pub fn Hunt.step(
  edit self,
  edit fishes: Population,
  shore: Shore,
  edit rng: Rng,
  seconds: F32,
) -> Splash? {
  // The stalk
  claim rules.marks_at_once(old self, self, fishes)
  claim rules.stalks_the_oddest(old self, self, fishes, seconds)
  claim rules.runs_its_time(old self, self, old fishes, seconds)
  claim rules.is_only_confused_by_look_alikes(old self, self, old fishes)

  // The strike
  claim rules.strikes_at_its_mark(old self, self, fishes, seconds)
  claim rules.ends_strike(old @jaws, @jaws) == (result is not none)
  claim rules.eats_only_its_prey(old self, self, old fishes, fishes, result)
  claim rules.moves_no_survivor(old self, old fishes, fishes)

  // The cut, which comes as the pike loses track or its strike ends. Nothing happens to the fish at
  // any other step.
  claim rules.cuts_if_confused(old self, self, old fishes, fishes)
  claim if old @jaws is :striking(prey, _, _) and result is not none {
    any splits.cut(_, shoal, through, along, _) returned _ {
      shoal == (old fishes).shoal_of(prey)
        and identical((through, along), (@pike.spine[0], @pike.heading))
    }
  }

  claim result is not none or rules.loses_track(old @jaws, @jaws) or identical(fishes, old fishes)

  // The record
  claim rules.counts_each_stalk(old self, self, old fishes, fishes)
  claim rules.counts_each_miss(old self, self, old fishes, fishes)

  // No move takes the pike out of the water.
  claim not shore.is_land(@pike.spine[0])

  @pike.pass_time(seconds)
  @move_pike(fishes, shore, seconds)
  @pike.keep_afloat(shore)
  match @jaws {
    :ready => if @choose_mark(fishes) is some(mark) { @jaws = :stalking(mark, stalk_seconds) }
    :stalking(_, left) => @stalk(edit fishes, left - seconds, edit rng)
    :striking(prey, marked, left) if left > 0 and not @can_bite(fishes, prey) =>
      @jaws = :striking(prey, marked, left - seconds)
    :striking(prey, marked, _) => return @snap(edit fishes, prey, marked, edit rng)
    :recovering(left) => @jaws = if left > 0 { :recovering(left - seconds) } else { :ready }
    :confused(look_alikes, left) => @jaws = if left - seconds > 0 {
      :confused(look_alikes, left - seconds)
    } else {
      :ready
    }
  }

  none
}

// The fish that the pike is stalking or striking at.
pub fn Hunt.target(self) -> Int? {
  match @jaws {
    :stalking(fish, _) | :striking(fish, _, _) => fish
    else => none
  }
}

fn Hunt.in_reach(self, fishes: Population) -> List<Int> {
  fishes.within(pike.reach, @pike.reach_center())
}

// One of the oddest in reach. If the pike's mark is still one of those, it keeps to it.
fn Hunt.choose_mark(self, fishes: Population) -> Int? {
  claim match result {
    some(mark) => @pike.is_hunting and is_oddest_in_reach(@pike, fishes, mark)
    none => not has_quarry(@pike, fishes)
  }

  claim if @jaws is :stalking(last_mark, _) and result is some(mark) {
    keeps_to(last_mark, mark, @pike, fishes)
  }

  if not @pike.is_hunting { return none }
  in_reach = @in_reach(fishes)
  oddest = try fishes.roster.most_conspicuous(in_reach)
  :stalking(mark, _) = @jaws else return oddest
  is_as_odd = fishes.roster.oddness_of(mark) == fishes.roster.oddness_of(oddest)
  if is_as_odd and in_reach.has(mark) { mark } else { oddest }
}

// The other fish in reach that have the mark's coat and size, whatever their shoal.
fn Hunt.look_alikes_of(self, fishes: Population, mark: Int) -> List<Int> {
  claim every fish: Int { result.has(fish) == is_look_alike(@pike, fishes, mark, fish) }
  claim every later in 0..result.size {
    every earlier in 0..later { result[earlier] < result[later] }
  }

  claim (result.size >= 2) == has_two_look_alikes(@pike, fishes, mark)

  look = fishes.roster.members[mark].look
  @in_reach(fishes).filter(fish => fish != mark and fishes.roster.members[fish].look == look)
}

fn Hunt.stalk(edit self, edit fishes: Population, seconds_left: F32, edit rng: Rng) {
  mark = @choose_mark(fishes) else {
    @jaws = :ready
    return
  }

  if seconds_left > 0 {
    @jaws = :stalking(mark, seconds_left)
    return
  }

  Member { number, look, shoal } = fishes.roster.members[mark]
  marked = Mark { number, look, oddness: fishes.roster.oddness_of(mark) }
  look_alikes = @look_alikes_of(fishes, mark)
  if look_alikes.size < confusing_look_alikes {
    @jaws = :striking(mark, marked, longest_strike)
  } else {
    @record.add(marked, :lost_track(look_alikes.size))
    @jaws = :confused(look_alikes, confusion_seconds)
    splits.cut(edit fishes, shoal, @pike.snout(), @pike.heading, edit rng)
  }
}

fn Hunt.move_pike(edit self, fishes: Population, shore: Shore, seconds: F32) {
  if @jaws is :striking(prey, _, _) {
    @pike.dart_at(fishes.swimmers[prey].at, seconds)
  } else if not @pike.is_hunting {
    @pike.drift_to(pike.lair(shore), seconds)
  } else if @jaws is :stalking(mark, _) {
    @pike.shadow(fishes.swimmers[mark].at, seconds)
  } else if @pike.lure is some(lure) {
    @pike.circle(shore.keep_inside(lure, 10), 11, seconds)
  } else {
    @pike.circle(shore.keep_in_open_water(best_hunting(fishes), 34), 17, seconds)
  }
}

// Left to itself, the pike haunts the shoal that has the most oddness in it.
fn best_hunting(fishes: Population) -> Vec2 {
  var oddness = List.filled(fishes.roster.shoals.size, 0)
  for fish, member in fishes.roster.members {
    oddness[member.shoal] += fishes.roster.oddness_of(fish)
  }

  member = fishes.roster.members.max_by(other => oddness[other.shoal]) else return Vec2.zero()
  fishes.summaries()[member.shoal].center
}

fn Hunt.can_bite(self, fishes: Population, prey: Int) -> Bool {
  (fishes.swimmers[prey].at - @pike.snout()).length() < bite_radius
}

// Whether or not it catches anything, the strike cuts its prey's shoal in two.
fn Hunt.snap(edit self, edit fishes: Population, prey: Int, marked: Mark, edit rng: Rng) -> Splash {
  shoal = fishes.shoal_of(prey)
  var splash = Splash { at: @pike.snout(), radius: 20 }
  if @can_bite(fishes, prey) and rng.chance(catch_chance(fishes.roster.oddness_of(prey))) {
    splash.caught = fishes.roster.members[prey].look
    fishes.remove_eaten(prey)
    @record.add(marked, :eaten)
    @jaws = :recovering(recovery_after_catch)
  } else {
    @record.add(marked, :got_away)
    @jaws = :recovering(recovery_after_miss)
  }

  splits.cut(edit fishes, shoal, @pike.snout(), @pike.heading, edit rng)
  splash
}

// The pike fumbles a fish that looks like the rest of its shoal.
fn catch_chance(oddness: Int) -> F32 { mix(0.03, 0.98, F32(oddness) / F32(max_oddness)) }
