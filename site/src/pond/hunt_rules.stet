// The pike's rules, which `Hunt.step` and `Pond.step` claim. Each is about one step: `before` and
// `after` are the hunt on either side of it, and `was` and `now` are the fish.
//
// The numbers are written out here, so that a slip in one of the code's constants breaks a proof.
import shading { Vec2 }
import ../rules/record { Ending, Mark, Outcome, Record, adds_only }
import ./hunt { Hunt, Jaws }
import ./pike { Pike }
import ./population { Population, keeps_every_fish, loses_only }
import ./splash { Splash }
import ./splits { is_cut }

// The stalk

// A pike that's ready and hunting marks a fish as soon as any is in reach.
pub spec fn marks_at_once(before: Hunt, after: Hunt, now: Population) -> Bool {
  if before.jaws is :ready {
    (after.jaws is :stalking(_, _)) == has_quarry(after.pike, now)
  }
}

// A stalk starts with 1.5 seconds, and its clock runs on whichever fish is the mark. That's always
// one of the oddest in reach, and it doesn't move while it's still one of them.
pub spec fn stalks_the_oddest(before: Hunt, after: Hunt, now: Population, seconds: F32) -> Bool {
  :stalking(mark, left) = after.jaws else return true
  after.pike.is_hunting and is_oddest_in_reach(after.pike, now, mark) and match before.jaws {
    :ready => left == 1.5
    :stalking(last_mark, last_left) =>
      left == last_left - seconds and keeps_to(last_mark, mark, after.pike, now)
    else => false
  }
}

// Those 1.5 seconds run down with the pond's time.
pub spec fn keeps_time(before: Hunt, after: Hunt, seconds: F32) -> Bool {
  :stalking(_, left) = after.jaws else return true
  left == (if before.jaws is :stalking(_, last_left) { last_left - seconds } else { 1.5 })
}

// A stalk is dropped just when the reach empties or the hunt stops, and otherwise runs its time.
pub spec fn runs_its_time(before: Hunt, after: Hunt, was: Population, seconds: F32) -> Bool {
  :stalking(_, left) = before.jaws else return true
  if not has_quarry(after.pike, was) {
    after.jaws is :ready
  } else if left - seconds > 0 {
    after.jaws is :stalking(_, _)
  } else {
    after.jaws is :striking(_, _, _) | :confused(_, _)
  }
}

// The pike only loses track at the end of a stalk, of a mark that has two look-alikes or more. It's
// then confused by just those fish, for two seconds.
pub spec fn is_only_confused_by_look_alikes(before: Hunt, after: Hunt, was: Population) -> Bool {
  if not loses_track(before.jaws, after.jaws) { return true }
  before.jaws is :stalking(last_mark, _)
    and after.jaws is :confused(look_alikes, left)
    and left == 2
    and any mark in 0..was.size() {
      is_latest_mark(after.record, was, mark)
        and is_oddest_in_reach(after.pike, was, mark)
        and keeps_to(last_mark, mark, after.pike, was)
        and has_two_look_alikes(after.pike, was, mark)
        and every fish: Int {
          look_alikes.has(fish) == is_look_alike(after.pike, was, mark, fish)
        }
    }
}

// The strike

// A strike only starts as a stalk's time runs out, and at a mark that has few look-alikes. It notes
// how that fish is then, and keeps to both the fish and the note.
pub spec fn strikes_at_its_mark(before: Hunt, after: Hunt, now: Population, seconds: F32) -> Bool {
  :striking(prey, marked, _) = after.jaws else return true
  match before.jaws {
    :stalking(mark, left) => not (left - seconds > 0)
      and is_oddest_in_reach(after.pike, now, prey)
      and keeps_to(mark, prey, after.pike, now)
      and not has_two_look_alikes(after.pike, now, prey)
      and describes(marked, now, prey)
    :striking(first_prey, first_marked, _) => prey == first_prey and marked == first_marked
    else => false
  }
}

// It starts at one of the oddest fish in reach, and `prey` names that same fish until it ends,
// whatever the other fish do.
pub spec fn keeps_to_oddest_prey(
  before: Hunt,
  after: Hunt,
  was: Population,
  now: Population,
  seconds: F32,
) -> Bool {
  :striking(prey, _, _) = after.jaws else return true
  match before.jaws {
    :stalking(_, left) => not (left - seconds > 0) and is_oddest_in_reach(after.pike, now, prey)
    :striking(first_prey, _, _) => prey == first_prey and keeps_every_fish(was.roster, now.roster)
    else => false
  }
}

// No fish but that one ever leaves the pond.
pub spec fn takes_no_other_fish(before: Hunt, was: Population, now: Population) -> Bool {
  every fish, member in was.roster.members {
    (before.jaws is :striking(prey, _, _) and prey == fish)
      or any survivor in now.roster.members { survivor.number == member.number }
  }
}

// Only a strike's prey can be eaten, and only if the pike's snout has got to it.
pub spec fn eats_only_its_prey(
  before: Hunt,
  after: Hunt,
  was: Population,
  now: Population,
  splash: Splash?,
) -> Bool {
  :striking(prey, _, _) = before.jaws else return true
  ring = splash else return true
  if ring.caught is some(look) {
    loses_only(was.roster, now.roster, prey)
      and look == was.roster.members[prey].look
      and (was.swimmers[prey].at - after.pike.spine[0]).length() < 2.2
  } else {
    keeps_every_fish(was.roster, now.roster) and now.size() == was.size()
  }
}

// No fish is moved, though the last may take the position of one that's eaten.
pub spec fn moves_no_survivor(before: Hunt, was: Population, now: Population) -> Bool {
  now.size() <= was.size() and every fish, body in now.swimmers {
    is_freed = now.size() < was.size() and before.jaws is :striking(prey, _, _) and prey == fish
    identical(body.at, was.swimmers[if is_freed { now.size() } else { fish }].at)
  }
}

// The cut

// Losing track cuts the mark's shoal along the pike's path, and takes no fish.
pub spec fn cuts_if_confused(before: Hunt, after: Hunt, was: Population, now: Population) -> Bool {
  if not loses_track(before.jaws, after.jaws) { return true }
  every mark in 0..was.size() {
    if is_latest_mark(after.record, was, mark) {
      is_cut(was, now, was.shoal_of(mark), after.pike.spine[0], after.pike.heading)
    }
  }
}

// The record

// A stalk is counted as the pike loses track or its strike ends, and at no other step.
pub spec fn counts_each_stalk(before: Hunt, after: Hunt, was: Population, now: Population) -> Bool {
  if before.jaws is :striking(_, marked, _) and ends_strike(before.jaws, after.jaws) {
    ending: Ending = if now.size() < was.size() { :eaten } else { :got_away }
    adds_only(before.record, after.record, Outcome { mark: marked, ending })
  } else if loses_track(before.jaws, after.jaws) {
    after.jaws is :confused(look_alikes, _)
      and after.record.latest is some(outcome)
      and outcome.ending == :lost_track(look_alikes.size)
      and adds_only(before.record, after.record, outcome)
  } else {
    after.record == before.record
  }
}

// A miss is counted for each strike that ends with no fish eaten, and for nothing else.
pub spec fn counts_each_miss(before: Hunt, after: Hunt, was: Population, now: Population) -> Bool {
  is_miss = ends_strike(before.jaws, after.jaws) and now.size() == was.size()
  misses_in(after.record) == misses_in(before.record) + (if is_miss { 1 } else { 0 })
}

// The words that the rules use

// The reach is a circle of 9 units, around a point that's 8 ahead of the snout.
pub spec fn is_in_reach(hunter: Pike, at: Vec2) -> Bool {
  (at - (hunter.spine[0] + hunter.heading * 8)).length() <= 9
}

pub spec fn is_oddest_in_reach(hunter: Pike, fishes: Population, prey: Int) -> Bool {
  0 <= prey < fishes.size()
    and is_in_reach(hunter, fishes.swimmers[prey].at)
    and every fish, body in fishes.swimmers {
      if is_in_reach(hunter, body.at) {
        fishes.roster.oddness_of(fish) <= fishes.roster.oddness_of(prey)
      }
    }
}

pub spec fn has_quarry(hunter: Pike, fishes: Population) -> Bool {
  hunter.is_hunting and any body in fishes.swimmers { is_in_reach(hunter, body.at) }
}

pub spec fn loses_track(before: Jaws, after: Jaws) -> Bool {
  before is not :confused(_, _) and after is :confused(_, _)
}

pub spec fn ends_strike(before: Jaws, after: Jaws) -> Bool {
  before is :striking(_, _, _) and after is not :striking(_, _, _)
}

// The mark has only moved if the last is no longer one of the oddest in reach.
pub spec fn keeps_to(last_mark: Int, mark: Int, hunter: Pike, fishes: Population) -> Bool {
  mark == last_mark or not is_oddest_in_reach(hunter, fishes, last_mark)
}

pub spec fn is_look_alike(hunter: Pike, fishes: Population, mark: Int, fish: Int) -> Bool {
  0 <= mark < fishes.size()
    and 0 <= fish < fishes.size()
    and fish != mark
    and is_in_reach(hunter, fishes.swimmers[fish].at)
    and fishes.roster.members[fish].look == fishes.roster.members[mark].look
}

pub spec fn has_two_look_alikes(hunter: Pike, fishes: Population, mark: Int) -> Bool {
  any one in 0..fishes.size() {
    any other in 0..one {
      is_look_alike(hunter, fishes, mark, one) and is_look_alike(hunter, fishes, mark, other)
    }
  }
}

spec fn describes(marked: Mark, fishes: Population, fish: Int) -> Bool {
  0 <= fish < fishes.size()
    and marked.number == fishes.roster.members[fish].number
    and marked.look == fishes.roster.members[fish].look
    and marked.oddness == fishes.roster.oddness_of(fish)
}

// The record's latest line is about that fish.
spec fn is_latest_mark(kept: Record, fishes: Population, fish: Int) -> Bool {
  kept.latest is some(outcome) and describes(outcome.mark, fishes, fish)
}

spec fn misses_in(kept: Record) -> Int { kept.stood_out.got_away + kept.blended_in.got_away }
