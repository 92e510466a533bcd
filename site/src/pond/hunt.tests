import math { tau }
import shading { direction, vec2 }
import ../rules/record { Outcome, Row }
import ../rules/samples {
  large_azure, large_coral, large_gold, medium_gold, medium_pearl, small_azure, small_coral,
  small_gold,
}
import ./hand
import ./pond { Pond }
import ./trials {
  finish_stalk, hunt_for, hunt_until, landscape, long_step, page_step, pike_among, place, run_for,
  shoal_sizes,
}

test "the pike passes over a nearer fish for an odder one, but not for one out of reach" {
  var pond = Pond.empty(landscape, 1)
  center = pond.hunt.pike.reach_center()
  pond.add_shoal(
    [large_azure, large_coral, small_azure] + List.filled(9, small_coral),
    center,
    vec2(1, 0),
  )
  for fish in 0..pond.fishes.size() { pond.fishes.body(fish).at = center }
  pond.fishes.body(0).at = center + vec2(9.1, 0)
  pond.fishes.body(2).at = center + vec2(8.9, 0)
  expect pond.hunt.choose_mark(pond.fishes) is none

  pond.hunt.pike.lead_to(center)
  expect pond.hunt.choose_mark(pond.fishes) == 2
}

// An F32 may leave a sliver of a stalk's 90 steps over.
test "the odd fish is marked at once, and struck at a second and a half later" {
  var pond = pike_among([[large_azure] + List.filled(9, small_coral)])
  hunt_for(edit pond, 1)
  expect pond.hunt.jaws == :stalking(0, 1.5)
  expect finish_stalk(edit pond) is 90..=91
  expect pond.hunt.jaws is :striking(0, _, _) and shoal_sizes(pond) == [10]

  // It's only counted once the strike has ended.
  while pond.hunt.jaws is :striking(_, _, _) {
    expect pond.hunt.record == Record {}
    hunt_for(edit pond, 1)
  }

  latest = Outcome { mark: Mark { number: 1, look: large_azure, oddness: 1000 }, ending: :eaten }
  expect pond.hunt.record == Record { stood_out: Row { eaten: 1 }, latest }
}

// The time is about to run out on a stalk of ten golds, with this many in reach. Four are left of
// the pike's path, and six are right of it.
fn ten_golds(in_reach: Int) -> Pond {
  var pond = pike_among([List.filled(10, medium_gold)])
  _ = hunt_until(edit pond, jaws => jaws is :stalking(_, left) and left <= page_step)
  for fish in 0..10 {
    place(edit pond, fish, if fish < in_reach { 0 } else { 20 }, if fish < 4 { -4 } else { 4 })
  }

  pond
}

test "two look-alikes make the pike lose track, which cuts the shoal and costs it two seconds" {
  var pond = ten_golds(3)
  hunt_for(edit pond, 1)
  expect pond.hunt.jaws == :confused([1, 2], 2)
  expect shoal_sizes(pond) == [4, 6] and pond.hunt.record.got_away() == 0
  expect pond.fishes.shoal_of(0) == pond.fishes.shoal_of(3)
  mark = Mark { number: 1, look: medium_gold, oddness: 0 }
  latest = Outcome { mark, ending: :lost_track(2) }

  var steps = 0
  while pond.hunt.jaws is not :stalking(_, _) {
    place(edit pond, 0, 0, 0)
    hunt_for(edit pond, 1)
    steps += 1
  }

  expect steps is 120..=122
  expect pond.hunt.record == Record { blended_in: Row { lost_track: 1 }, latest }
}

test "one look-alike in reach isn't enough, however many are out of it" {
  var pond = ten_golds(2)
  hunt_for(edit pond, 1)
  expect pond.hunt.jaws is :striking(0, _, _) and shoal_sizes(pond) == [10]
}

test "a look-alike may be of any shoal, but needs the mark's coat and its size" {
  (others, is_lost) = each(
    (List.filled(5, small_gold), false),
    (List.filled(5, large_azure), false),
    (List.filled(2, large_gold), true),
  )
  var pond = pike_among([[large_gold], others])
  _ = finish_stalk(edit pond)
  expect if is_lost {
    pond.hunt.jaws == :confused([1, 2], 2)
  } else {
    pond.hunt.jaws is :striking(0, _, _)
  }

  expect pond.hunt.record.stood_out == Row { lost_track: if is_lost { 1 } else { 0 } }

  // Only the mark's shoal is cut, though the other lies across the pike's path.
  expect shoal_sizes(pond) == [1, others.size]
}

// The pike is a second into a stalk of fish 1. Fish 2 is in reach too, but fish 0, which is a gold
// of their shoal, and fish 3, which is a lone pearl, are far off.
fn a_second_into_a_stalk() -> Pond {
  var pond = pike_among([List.filled(3, medium_gold), [medium_pearl]])
  for fish in [0, 3] { place(edit pond, fish, 40, 0) }
  hunt_for(edit pond, 61)
  expect pond.hunt.target() == 1
  pond
}

test "the mark moves to an odder fish, or when it leaves the reach, and the clock runs on" {
  (fish, ahead, mark) = each((3, 3, 3), (0, 3, 1), (1, 40, 2))
  var pond = a_second_into_a_stalk()
  place(edit pond, fish, F32(ahead), 0)
  hunt_for(edit pond, 1)
  expect pond.hunt.jaws is :stalking(marked, _) and marked == mark
  expect 1 + finish_stalk(edit pond) is 30..=31
  expect if fish == 0 {
    pond.hunt.jaws == :confused([0, 2], 2)
  } else {
    pond.hunt.jaws is :striking(prey, _, _) and prey == mark
  }
}

test "an odder fish that comes on the very last step is the one that's struck at" {
  var pond = ten_golds(3)
  pond.pour(medium_pearl, pond.hunt.pike.reach_center())
  hunt_for(edit pond, 1)
  expect pond.hunt.jaws is :striking(10, _, _)
}

test "food, the end of the hunt or an empty reach drops a stalk, and the next takes its full time" {
  var pond = a_second_into_a_stalk()
  place(edit pond, 2, 0, 4)
  match each("food", "the end of the hunt", "an empty reach") {
    "food" => hand.apply(edit pond, :tap(:feed), vec2(0, 0), 0)
    "the end of the hunt" => pond.hunt.pike.mood_seconds_left = 0
    else => for fish in [1, 2] { place(edit pond, fish, 40, 0) }
  }

  fishes = copy pond.fishes
  hunt_for(edit pond, 1)
  expect pond.hunt.jaws == :ready and pond.fishes == fishes and pond.hunt.record == Record {}

  pond.hunt.pike.lead_to(vec2(0, 0))
  place(edit pond, 3, 0, 0)
  hunt_for(edit pond, 1)
  expect pond.hunt.jaws == :stalking(3, 1.5) and finish_stalk(edit pond) is 90..=91
}

test "a stalk keeps the row and the oddness that it had when its time was up" {
  (larges, oddness, totals) = each((4, 200, (1, 0)), (3, 187, (0, 1)))
  var pond =
    pike_among([[small_gold, small_gold] + List.filled(larges, large_gold)], seed: each(1..=10))
  _ = finish_stalk(edit pond)

  // In mid-strike, it may go over to a shoal in which it's as odd as can be, or not odd at all.
  if each(none, some(large_azure), some(small_gold)) is some(look) {
    pond.add_shoal(List.filled(20, look), vec2(60, -30), vec2(1, 0))
    pond.fishes.consider(0, pond.fishes.shoal_of(10))
    expect pond.fishes.roster.oddness_of(0) is 0 | 1000
  }

  _ = hunt_until(edit pond, jaws => jaws is :recovering(_))
  Record { stood_out, blended_in, latest } = pond.hunt.record
  expect (stood_out.total(), blended_in.total()) == totals
  expect latest?.mark == Mark { number: 1, look: small_gold, oddness }
}

test "food in mid-strike lets that strike end and be counted" {
  var pond = striking(1)
  hand.apply(edit pond, :tap(:feed), vec2(0, 0), 0)
  _ = hunt_until(edit pond, jaws => jaws is :recovering(_))
  expect pond.hunt.record.stood_out == Row { eaten: 1 } and pond.fishes.size() == 3
}

test "the pike keeps its mark in reach, whichever way it swims and wherever the pike is led" {
  var pond = pike_among([[large_azure]])
  pond.hunt.pike.slide_to(vec2(0, 0))
  pond.hunt.pike.speed = each(0.0, 26.0)
  start = direction(F32(each(-2..3)) * tau / 8) * 8
  place(edit pond, 0, start.x, start.y)

  // This is as fast as a frightened shoal, or else still.
  stride = direction(F32(each(0..8)) * tau / 8) * F32(each(0, 12)) / 60
  lure = each(none, some(vec2(-70, 40)))
  hunt_for(edit pond, 1)
  for _ in 0..89 {
    pond.fishes.body(0).at += stride
    pond.hunt.pike.lead_to(lure)
    hunt_for(edit pond, 1)
    expect pond.hunt.jaws is :stalking(0, _)
  }
}

// This looks at each companion, and doesn't use the roster's tallies.
fn plain_oddness(fishes: Population, fish: Int) -> Int {
  own = fishes.roster.members[fish]
  companions = fishes.roster.members.filter(other => other.shoal == own.shoal and other != own)
  if companions.is_empty() { return 1000 }
  coats = companions.count(other => other.look.coat != own.look.coat)
  builds = companions.sum(other => (Int(other.look.build) - Int(own.look.build)).abs())
  (coats * 750 + builds * 125) / companions.size
}

fn expect_oddest_in_reach(pond: Pond, prey: Int) {
  for fish, body in pond.fishes.swimmers {
    if (body.at - pond.hunt.pike.reach_center()).length() <= 9 {
      expect plain_oddness(pond.fishes, fish) <= plain_oddness(pond.fishes, prey)
    } else {
      expect fish != prey
    }
  }
}

test "in a whole hunt, each strike ends a stalk of the oddest in reach, and no other is eaten" {
  var pond = Pond.stocked(landscape, each(1, 2, 3)), strikes = 0, losses = 0, marked_at = 0.0
  while pond.time < 85.0 {
    (jaws, members) = (copy pond.hunt.jaws, copy pond.fishes.roster.members)
    poured = pond.fishes.roster.poured
    pond.step(long_step)
    if pond.hunt.jaws is :stalking(mark, _) {
      if jaws is :ready { marked_at = pond.time }
      expect_oddest_in_reach(pond, mark)
    }

    if jaws is not :striking(_, _, _) and pond.hunt.jaws is :striking(prey, _, _) {
      strikes += 1
      expect jaws is :stalking(_, _) and 1.499 < pond.time - marked_at < 1.54
      expect_oddest_in_reach(pond, prey)
    }

    if jaws is :stalking(_, _) and pond.hunt.jaws is :confused(_, _) { losses += 1 }
    survivors = pond.fishes.roster.members.count(member => member.number <= poured)
    if survivors != members.size {
      expect survivors == members.size - 1
      expect jaws is :striking(prey, _, _)
        and pond.fishes.roster.members.all(left => left.number != members[prey].number)
    }
  }

  expect strikes + losses >= 8 and strikes == pond.fishes.roster.eaten + pond.hunt.record.got_away()
  Record { stood_out, blended_in, .. } = pond.hunt.record
  expect stood_out.eaten + blended_in.eaten == pond.fishes.roster.eaten
  expect stood_out.got_away + blended_in.got_away == pond.hunt.record.got_away()
  expect stood_out.lost_track + blended_in.lost_track == losses
  expect pond.fishes.roster.eaten > 0 and pond.hunt.record.got_away() > 0
  expect pond.percent_sorted() is some(85..=100)
}

test "the pike seldom catches a fish among its likes, and nearly always one that's unlike them" {
  (look, fewest, most) = each((small_coral, 0, 10), (large_azure, 90, 100))
  var eaten = 0
  for seed in 0..100 {
    var pond = Pond.empty(landscape, seed)
    pond.add_shoal([look, small_coral, small_coral], vec2(0, 0), vec2(1, 0))
    pond.fishes.body(0).at = pond.hunt.pike.snout()
    splash =
      pond.hunt.snap(edit pond.fishes, 0, Mark { number: 1, look, oddness: 0 }, edit pond.rng)
    expect (splash.caught == look) == (pond.fishes.roster.eaten == 1)
    eaten += pond.fishes.roster.eaten
  }

  expect fewest <= eaten <= most
}

// The pike is on the last step of a strike at fish 0, which is this far ahead of its snout. That's
// the odd one of a shoal which lies on both sides of the pike's path.
fn about_to_snap(distance: F32, seed: Int) -> Pond {
  var pond = Pond.empty(landscape, seed)
  pond.add_shoal([large_azure] + List.filled(7, small_coral), vec2(0, 0), vec2(1, 0))

  // The snout is 8 units behind the middle of the reach.
  place(edit pond, 0, distance - 8, 0.01)
  for fish in 1..8 {
    place(edit pond, fish, -4, if fish < 3 { 5 } else { -5 })
  }

  pond.hunt.jaws = :striking(0, Mark { number: 1, look: large_azure, oddness: 1000 }, 0)
  pond
}

test "a strike only catches prey that it has reached, and cuts the shoal either way" {
  (distance, is_caught, sizes) = each((F32(2.1), true, [2, 5]), (F32(2.3), false, [3, 5]))
  var pond = about_to_snap(distance, each(1, 2, 3))
  splash = pond.hunt.step(edit pond.fishes, landscape, edit pond.rng, 0)
  expect splash is some(ring) and (ring.caught == large_azure) == is_caught
  expect shoal_sizes(pond) == sizes
  expect pond.hunt.record.got_away() + pond.fishes.roster.eaten == 1
}

// The pike has just begun a strike at fish 3, the odd one, which is across its path from the rest.
fn striking(seed: Int) -> Pond {
  var pond = pike_among([List.filled(3, small_coral) + [large_azure]], seed: seed)
  for fish in 0..4 {
    place(edit pond, fish, 3, if fish == 3 { 5 } else { -5 })
  }

  pond.hunt.pike.lead_to(pond.hunt.pike.reach_center())
  _ = finish_stalk(edit pond)
  expect pond.hunt.jaws is :striking(3, _, _)
  pond
}

fn seconds_until(edit pond: Pond, is_wanted: fn(Jaws) -> Bool) -> F32 {
  F32(hunt_until(edit pond, is_wanted, step: long_step)) * long_step
}

test "the pike darts at the fish that it picked, eats it, and takes a while to recover" {
  var pond = striking(each(1, 2, 3))
  expect seconds_until(edit pond, jaws => jaws is :recovering(_)) < 0.5
  expect pond.fishes.roster.members.map(member => member.number) == [1, 2, 3]
  expect 4.4 < seconds_until(edit pond, jaws => jaws is :ready) < 4.6
}

test "the pike soon gives up on prey that has got away, and takes no other in its place" {
  var pond = striking(1)
  pond.fishes.body(3).at = vec2(70, -40)
  expect 0.55 < seconds_until(edit pond, jaws => jaws is :recovering(_)) < 0.7
  expect pond.fishes.size() == 4 and pond.hunt.record.got_away() == 1
  expect 3.4 < seconds_until(edit pond, jaws => jaws is :ready) < 3.6
}

test "the pike circles where it's led, and goes home a while after it's let go" {
  var pond = Pond.empty(landscape, 1)
  for second in 0..20 {
    pond.hunt.pike.lead_to(vec2(40, -20))
    run_for(edit pond, 1)
    if second >= 10 {
      expect 8 < (pond.hunt.pike.snout() - vec2(40, -20)).length() < 14
    }
  }

  pond.hunt.pike.lead_to(none)
  run_for(edit pond, 60)
  expect (pond.hunt.pike.snout() - pike.lair(landscape)).length() < 12
    and pond.hunt.pike.menace == 0
}

test "a pike that's led along the shore stays in the pond, even after a strike" {
  var pond = Pond.empty(landscape, 1)

  // It loses track among forty of a kind, but not among two.
  count = each(2, 40)
  pond.add_shoal(List.filled(count, small_coral), vec2(0, 30), vec2(1, 0))
  for _ in 0..30 * 30 {
    pond.hunt.pike.lead_to(vec2(pond.fishes.swimmers[0].at.x, 50))
    pond.step(long_step)
    expect pond.hunt.pike.snout().x.abs() <= 80 and pond.hunt.pike.snout().y.abs() <= 50
  }

  expect pond.hunt.record.got_away() > 0 or count == 40
}
