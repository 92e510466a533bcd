// The pike stalks the shoals, and strikes at the most conspicuous fish in reach.
import random { Rng }
import shading { Vec2, mix }
import ../rules/record { Mark, Outcome, Record, adds_only }
import ../rules/roster { Member }
import ../rules/tally { max_oddness }
import ./geometry { Shore }
import ./pike { Pike }
import ./population { Population, keeps_every_fish, loses_only }
import ./splash { Splash }
import ./splits

pub const stalk_seconds: F32 = 1.5
const longest_strike: F32 = 0.6
const recovery_after_catch: F32 = 4.5
const recovery_after_miss: F32 = 3.5
const bite_radius: F32 = 2.2

// This many fish that look just like its mark make the pike lose track, for this long.
const confusing_look_alikes = 2
pub const confusion_seconds: F32 = 2

// Only the end of a strike removes a fish, so those named here keep their positions in the roster.
pub type Jaws =
  | ready
  | stalking(mark: Int, seconds_left: F32)
  | striking(prey: Int, marked: Mark, seconds_left: F32)
  | recovering(seconds_left: F32)
  | confused(look_alikes: List<Int>, seconds_left: F32)

pub type Hunt {
  pub pike: Pike,
  pub readonly jaws: Jaws = :ready,
  pub readonly record: Record = Record {},
}

pub fn Hunt.new(shore: Shore) -> Hunt { Hunt { pike: Pike(shore) } }

// Returns a splash if a strike has just ended.
pub fn Hunt.step(
  edit self,
  edit fishes: Population,
  shore: Shore,
  edit rng: Rng,
  seconds: F32,
) -> Splash? {
  // A pike that's ready and hunting marks a fish as soon as any is in reach.
  claim if old @jaws is :ready { (@jaws is :stalking(_, _)) == has_quarry(@pike, fishes) }

  // A stalk starts with 1.5 seconds, and its clock runs on whichever fish is the mark. That's
  // always one of the oddest in reach, and it doesn't move while it's still one of them.
  claim if @jaws is :stalking(mark, left) {
    @pike.is_hunting and is_oddest_in_reach(@pike, fishes, mark) and match old @jaws {
      :ready => left == 1.5
      :stalking(last_mark, last_left) =>
        left == last_left - seconds and keeps_to(last_mark, mark, @pike, fishes)
      else => false
    }
  }

  // It's dropped just when the reach empties or the hunt stops, and otherwise runs its time.
  claim if old @jaws is :stalking(_, left) {
    if not has_quarry(@pike, old fishes) {
      @jaws is :ready
    } else if left - seconds > 0 {
      @jaws is :stalking(_, _)
    } else {
      @jaws is :striking(_, _, _) | :confused(_, _)
    }
  }

  // A strike only starts as a stalk's time runs out, and at a mark that has few look-alikes.
  // It notes how that fish is then, and keeps to both the fish and the note.
  claim if @jaws is :striking(prey, marked, _) {
    match old @jaws {
      :stalking(mark, left) => not (left - seconds > 0)
        and is_oddest_in_reach(@pike, fishes, prey)
        and keeps_to(mark, prey, @pike, fishes)
        and not has_two_look_alikes(@pike, fishes, prey)
        and describes(marked, fishes, prey)
      :striking(first_prey, first_marked, _) => prey == first_prey and marked == first_marked
      else => false
    }
  }

  // Nothing happens to the fish until a strike ends, or the pike loses track.
  claim (result is not none)
    == (old @jaws is :striking(_, _, _) and @jaws is not :striking(_, _, _))
  claim if result is none and not loses_track(old @jaws, @jaws) { identical(fishes, old fishes) }

  // It only loses track as a stalk's time runs out, and of a mark that has two look-alikes or more.
  // That's counted, and cuts the mark's shoal along the pike's path, but takes no fish.
  claim if loses_track(old @jaws, @jaws) {
    old @jaws is :stalking(last_mark, _)
      and @jaws is :confused(look_alikes, left)
      and left == 2
      and @record.latest is some(outcome)
      and outcome.ending == :lost_track(look_alikes.size)
      and adds_only(old @record, @record, outcome)
      and any mark in 0..old fishes.size() {
        is_oddest_in_reach(@pike, old fishes, mark)
          and keeps_to(last_mark, mark, @pike, old fishes)
          and describes(outcome.mark, old fishes, mark)
          and has_two_look_alikes(@pike, old fishes, mark)
          and splits.is_cut(
            old fishes,
            fishes,
            (old fishes).shoal_of(mark),
            @pike.spine[0],
            @pike.heading,
          )
          and every fish: Int {
            look_alikes.has(fish) == is_look_alike(@pike, old fishes, mark, fish)
          }
      }
  }

  // Only a strike's prey can be eaten, and only if the pike's snout has got to it.
  claim if old @jaws is :striking(prey, _, _) and result is some(splash) {
    if splash.caught is some(look) {
      loses_only(old fishes.roster, fishes.roster, prey)
        and look == (old fishes).roster.members[prey].look
        and ((old fishes).swimmers[prey].at - @pike.spine[0]).length() < 2.2
    } else {
      keeps_every_fish(old fishes.roster, fishes.roster) and fishes.size() == old fishes.size()
    }
  }

  // A miss is counted for each strike that ends with no fish eaten, and for nothing else.
  claim if result is not none and fishes.size() == old fishes.size() {
    @record.got_away() == old @record.got_away() + 1
  } else {
    @record.got_away() == old @record.got_away()
  }

  // Whether or not it's eaten, its shoal is cut along the pike's path.
  claim if old @jaws is :striking(prey, _, _) and result is not none {
    any splits.cut(_, shoal, through, along, _) returned _ {
      shoal == (old fishes).shoal_of(prey)
        and identical((through, along), (@pike.spine[0], @pike.heading))
    }
  }

  // A stalk is counted as the pike loses track or its strike ends, and at no other step.
  claim if old @jaws is :striking(_, marked, _) and result is not none {
    adds_only(old @record, @record, Outcome {
      mark: marked,
      ending: if fishes.size() < old fishes.size() { :eaten } else { :got_away },
    })
  } else {
    loses_track(old @jaws, @jaws) or @record == old @record
  }

  // It moves no fish, though the last may take the position of one that's eaten.
  claim every fish, body in fishes.swimmers {
    is_freed =
      fishes.size() < old fishes.size() and old @jaws is :striking(prey, _, _) and prey == fish
    identical(body.at, (old fishes).swimmers[if is_freed { fishes.size() } else { fish }].at)
  }

  // No move takes the pike out of the water.
  claim not shore.is_land(@pike.spine[0])

  @pike.pass_time(seconds)
  @move_pike(fishes, shore, seconds)
  @pike.keep_afloat(shore)
  match @jaws {
    :ready => if @choose_mark(fishes) is some(mark) { @jaws = :stalking(mark, stalk_seconds) }
    :stalking(_, left) => @stalk(edit fishes, left - seconds, edit rng)
    :striking(prey, marked, left) if left > 0 and not @can_bite(fishes, prey) =>
      @jaws = :striking(prey, marked, left - seconds)
    :striking(prey, marked, _) => return @snap(edit fishes, prey, marked, edit rng)
    :recovering(left) => @jaws = if left > 0 { :recovering(left - seconds) } else { :ready }
    :confused(look_alikes, left) => @jaws = if left - seconds > 0 {
      :confused(look_alikes, left - seconds)
    } else {
      :ready
    }
  }

  none
}

// The reach is a circle of 9 units, around a point that's 8 ahead of the snout.
pub spec fn is_in_reach(hunter: Pike, at: Vec2) -> Bool {
  (at - (hunter.spine[0] + hunter.heading * 8)).length() <= 9
}

pub spec fn is_oddest_in_reach(hunter: Pike, fishes: Population, prey: Int) -> Bool {
  0 <= prey < fishes.size()
    and is_in_reach(hunter, fishes.swimmers[prey].at)
    and every fish, body in fishes.swimmers {
      if is_in_reach(hunter, body.at) {
        fishes.roster.oddness_of(fish) <= fishes.roster.oddness_of(prey)
      }
    }
}

pub spec fn has_quarry(hunter: Pike, fishes: Population) -> Bool {
  hunter.is_hunting and any body in fishes.swimmers { is_in_reach(hunter, body.at) }
}

spec fn loses_track(before: Jaws, after: Jaws) -> Bool {
  before is not :confused(_, _) and after is :confused(_, _)
}

spec fn keeps_to(last_mark: Int, mark: Int, hunter: Pike, fishes: Population) -> Bool {
  mark == last_mark or not is_oddest_in_reach(hunter, fishes, last_mark)
}

spec fn is_look_alike(hunter: Pike, fishes: Population, mark: Int, fish: Int) -> Bool {
  0 <= mark < fishes.size()
    and 0 <= fish < fishes.size()
    and fish != mark
    and is_in_reach(hunter, fishes.swimmers[fish].at)
    and fishes.roster.members[fish].look == fishes.roster.members[mark].look
}

spec fn has_two_look_alikes(hunter: Pike, fishes: Population, mark: Int) -> Bool {
  any one in 0..fishes.size() {
    any other in 0..one {
      is_look_alike(hunter, fishes, mark, one) and is_look_alike(hunter, fishes, mark, other)
    }
  }
}

spec fn describes(marked: Mark, fishes: Population, fish: Int) -> Bool {
  0 <= fish < fishes.size()
    and marked.number == fishes.roster.members[fish].number
    and marked.look == fishes.roster.members[fish].look
    and marked.oddness == fishes.roster.oddness_of(fish)
}

// The fish that the pike is stalking or striking at.
pub fn Hunt.target(self) -> Int? {
  match @jaws {
    :stalking(fish, _) | :striking(fish, _, _) => fish
    else => none
  }
}

fn Hunt.in_reach(self, fishes: Population) -> List<Int> {
  fishes.within(pike.reach, @pike.reach_center())
}

// One of the oddest in reach. If the pike's mark is still one of those, it keeps to it.
fn Hunt.choose_mark(self, fishes: Population) -> Int? {
  claim match result {
    some(mark) => @pike.is_hunting and is_oddest_in_reach(@pike, fishes, mark)
    none => not has_quarry(@pike, fishes)
  }

  claim if @jaws is :stalking(last_mark, _) and result is some(mark) {
    keeps_to(last_mark, mark, @pike, fishes)
  }

  if not @pike.is_hunting { return none }
  in_reach = @in_reach(fishes)
  oddest = try fishes.roster.most_conspicuous(in_reach)
  :stalking(mark, _) = @jaws else return oddest
  is_as_odd = fishes.roster.oddness_of(mark) == fishes.roster.oddness_of(oddest)
  if is_as_odd and in_reach.has(mark) { mark } else { oddest }
}

// The other fish in reach that have the mark's coat and size, whatever their shoal.
fn Hunt.look_alikes_of(self, fishes: Population, mark: Int) -> List<Int> {
  claim every fish: Int { result.has(fish) == is_look_alike(@pike, fishes, mark, fish) }
  claim every later in 0..result.size {
    every earlier in 0..later { result[earlier] < result[later] }
  }

  claim (result.size >= 2) == has_two_look_alikes(@pike, fishes, mark)

  look = fishes.roster.members[mark].look
  @in_reach(fishes).filter(fish => fish != mark and fishes.roster.members[fish].look == look)
}

fn Hunt.stalk(edit self, edit fishes: Population, seconds_left: F32, edit rng: Rng) {
  mark = @choose_mark(fishes) else {
    @jaws = :ready
    return
  }

  if seconds_left > 0 {
    @jaws = :stalking(mark, seconds_left)
    return
  }

  Member { number, look, shoal } = fishes.roster.members[mark]
  marked = Mark { number, look, oddness: fishes.roster.oddness_of(mark) }
  look_alikes = @look_alikes_of(fishes, mark)
  if look_alikes.size < confusing_look_alikes {
    @jaws = :striking(mark, marked, longest_strike)
  } else {
    @record.add(marked, :lost_track(look_alikes.size))
    @jaws = :confused(look_alikes, confusion_seconds)
    splits.cut(edit fishes, shoal, @pike.snout(), @pike.heading, edit rng)
  }
}

fn Hunt.move_pike(edit self, fishes: Population, shore: Shore, seconds: F32) {
  if @jaws is :striking(prey, _, _) {
    @pike.dart_at(fishes.swimmers[prey].at, seconds)
  } else if not @pike.is_hunting {
    @pike.drift_to(pike.lair(shore), seconds)
  } else if @jaws is :stalking(mark, _) {
    @pike.shadow(fishes.swimmers[mark].at, seconds)
  } else if @pike.lure is some(lure) {
    @pike.circle(shore.keep_inside(lure, 10), 11, seconds)
  } else {
    @pike.circle(shore.keep_in_open_water(best_hunting(fishes), 34), 17, seconds)
  }
}

// Left to itself, the pike haunts the shoal that has the most oddness in it.
fn best_hunting(fishes: Population) -> Vec2 {
  var oddness = List.filled(fishes.roster.shoals.size, 0)
  for fish, member in fishes.roster.members {
    oddness[member.shoal] += fishes.roster.oddness_of(fish)
  }

  member = fishes.roster.members.max_by(other => oddness[other.shoal]) else return Vec2.zero()
  fishes.summaries()[member.shoal].center
}

fn Hunt.can_bite(self, fishes: Population, prey: Int) -> Bool {
  (fishes.swimmers[prey].at - @pike.snout()).length() < bite_radius
}

// Whether or not it catches anything, the strike cuts its prey's shoal in two.
fn Hunt.snap(edit self, edit fishes: Population, prey: Int, marked: Mark, edit rng: Rng) -> Splash {
  shoal = fishes.shoal_of(prey)
  var splash = Splash { at: @pike.snout(), radius: 20 }
  if @can_bite(fishes, prey) and rng.chance(catch_chance(fishes.roster.oddness_of(prey))) {
    splash.caught = fishes.roster.members[prey].look
    fishes.remove_eaten(prey)
    @record.add(marked, :eaten)
    @jaws = :recovering(recovery_after_catch)
  } else {
    @record.add(marked, :got_away)
    @jaws = :recovering(recovery_after_miss)
  }

  splits.cut(edit fishes, shoal, @pike.snout(), @pike.heading, edit rng)
  splash
}

// The pike fumbles a fish that looks like the rest of its shoal.
fn catch_chance(oddness: Int) -> F32 { mix(0.03, 0.98, F32(oddness) / F32(max_oddness)) }
