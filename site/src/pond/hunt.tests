import shading { vec2 }
import ../rules/samples { large_azure, large_coral, small_azure, small_coral }
import ./pond { Pond }
import ./trials { landscape, run_for, shoal_sizes, step_seconds }

test "the pike passes over a nearer fish for an odder one, but not for one out of reach" {
  var pond = Pond.empty(landscape, 1)
  center = pond.hunt.pike.reach_center()
  pond.add_shoal(
    [large_azure, large_coral, small_azure] + List.filled(9, small_coral),
    center,
    vec2(1, 0),
  )
  for fish in 0..pond.fishes.size() { pond.fishes.body(fish).at = center }
  pond.fishes.body(0).at = center + vec2(9.1, 0)
  pond.fishes.body(2).at = center + vec2(8.9, 0)
  expect pond.hunt.target(pond.fishes) is none

  pond.hunt.pike.lead_to(center)
  expect pond.hunt.target(pond.fishes) == 2
}

// This looks at each companion, and doesn't use the roster's tallies.
fn plain_oddness(fishes: Population, fish: Int) -> Int {
  own = fishes.roster.members[fish]
  companions = fishes.roster.members.filter(other => other.shoal == own.shoal and other != own)
  if companions.is_empty() { return 1000 }
  coats = companions.count(other => other.look.coat != own.look.coat)
  builds = companions.sum(other => (Int(other.look.build) - Int(own.look.build)).abs())
  (coats * 750 + builds * 125) / companions.size
}

fn expect_oddest_in_reach(pond: Pond, prey: Int) {
  for fish, body in pond.fishes.swimmers {
    if (body.at - pond.hunt.pike.reach_center()).length() <= 9 {
      expect plain_oddness(pond.fishes, fish) <= plain_oddness(pond.fishes, prey)
    } else {
      expect fish != prey
    }
  }
}

test "in a whole hunt, each strike is at the oddest fish in reach, and no other is eaten" {
  var pond = Pond.stocked(landscape, each(1, 2, 3)), strikes = 0
  while pond.time < 85.0 {
    (jaws, members) = (copy pond.hunt.jaws, copy pond.fishes.roster.members)
    poured = pond.fishes.roster.poured
    pond.step(step_seconds)
    if jaws is :ready and pond.hunt.jaws is :striking(prey, _) {
      strikes += 1
      expect_oddest_in_reach(pond, prey)
    }

    survivors = pond.fishes.roster.members.count(member => member.number <= poured)
    if survivors != members.size {
      expect survivors == members.size - 1
      expect jaws is :striking(prey, _)
        and pond.fishes.roster.members.all(left => left.number != members[prey].number)
    }
  }

  expect strikes >= 8 and strikes == pond.fishes.roster.eaten + pond.hunt.misses
  expect pond.fishes.roster.eaten > 0 and pond.hunt.misses > 0
  expect pond.percent_sorted() is some(85..=100)
}

test "the pike seldom catches a fish among its likes, and nearly always one that's unlike them" {
  (look, fewest, most) = each((small_coral, 0, 10), (large_azure, 90, 100))
  var eaten = 0
  for seed in 0..100 {
    var pond = Pond.empty(landscape, seed)
    pond.add_shoal([look, small_coral, small_coral], vec2(0, 0), vec2(1, 0))
    pond.fishes.body(0).at = pond.hunt.pike.snout()
    splash = pond.hunt.snap(edit pond.fishes, 0, edit pond.rng)
    expect (splash.caught == look) == (pond.fishes.roster.eaten == 1)
    eaten += pond.fishes.roster.eaten
  }

  expect fewest <= eaten <= most
}

// The pike is on the last step of a strike at fish 0, which is this far ahead of its snout. That's
// the odd one of a shoal which lies on both sides of the pike's path.
fn about_to_snap(distance: F32, seed: Int) -> Pond {
  var pond = Pond.empty(landscape, seed)
  (snout, heading) = (pond.hunt.pike.snout(), pond.hunt.pike.heading)
  pond.add_shoal([large_azure] + List.filled(7, small_coral), snout, heading)
  pond.fishes.body(0).at = snout + vec2(distance, 0.01).rotate(heading)
  for fish in 1..8 {
    pond.fishes.body(fish).at = snout + vec2(4, if fish < 3 { 5 } else { -5 }).rotate(heading)
  }

  pond.hunt.jaws = :striking(0, 0)
  pond
}

test "a strike only catches prey that it has reached, and cuts the shoal either way" {
  (distance, is_caught, sizes) = each((F32(2.1), true, [2, 5]), (F32(2.3), false, [3, 5]))
  var pond = about_to_snap(distance, each(1, 2, 3))
  splash = pond.hunt.step(edit pond.fishes, landscape, edit pond.rng, 0)
  expect splash is some(ring) and (ring.caught == large_azure) == is_caught
  expect shoal_sizes(pond) == sizes
  expect pond.hunt.misses + pond.fishes.roster.eaten == 1
}

// The pike has just begun a strike at fish 3, the odd one, which is across its path from the rest.
fn striking(seed: Int) -> Pond {
  var pond = Pond.empty(landscape, seed)
  (center, heading) = (pond.hunt.pike.reach_center(), pond.hunt.pike.heading)
  pond.add_shoal(List.filled(3, small_coral) + [large_azure], center, heading)
  for fish in 0..4 {
    pond.fishes.body(fish).at = center + vec2(3, if fish == 3 { 5 } else { -5 }).rotate(heading)
  }

  pond.hunt.pike.lead_to(center)
  _ = pond.hunt.step(edit pond.fishes, landscape, edit pond.rng, step_seconds)
  expect pond.hunt.jaws is :striking(3, _)
  pond
}

// Lets the pike move until its jaws are as wanted, while the fish hold still.
fn seconds_until(edit pond: Pond, is_wanted: fn(Jaws) -> Bool) -> F32 {
  var seconds: F32 = 0
  while seconds < 60 and not is_wanted(pond.hunt.jaws) {
    _ = pond.hunt.step(edit pond.fishes, landscape, edit pond.rng, step_seconds)
    seconds += step_seconds
  }

  seconds
}

test "the pike darts at the fish that it picked, eats it, and takes a while to recover" {
  var pond = striking(each(1, 2, 3))
  expect seconds_until(edit pond, jaws => jaws is :recovering(_)) < 0.5
  expect pond.fishes.roster.members.map(member => member.number) == [1, 2, 3]
  expect 4.4 < seconds_until(edit pond, jaws => jaws is :ready) < 4.6
}

test "the pike soon gives up on prey that has got away, and takes no other in its place" {
  var pond = striking(1)
  pond.fishes.body(3).at = vec2(70, -40)
  expect 0.55 < seconds_until(edit pond, jaws => jaws is :recovering(_)) < 0.7
  expect pond.fishes.size() == 4 and pond.hunt.misses == 1
  expect 3.4 < seconds_until(edit pond, jaws => jaws is :ready) < 3.6
}

test "the pike circles where it's led, and goes home a while after it's let go" {
  var pond = Pond.empty(landscape, 1)
  for second in 0..20 {
    pond.hunt.pike.lead_to(vec2(40, -20))
    run_for(edit pond, 1)
    if second >= 10 {
      expect 8 < (pond.hunt.pike.snout() - vec2(40, -20)).length() < 14
    }
  }

  pond.hunt.pike.lead_to(none)
  run_for(edit pond, 60)
  expect (pond.hunt.pike.snout() - pike.lair(landscape)).length() < 12
    and pond.hunt.pike.menace == 0
}

test "a pike that's led along the shore stays in the pond, even after a strike" {
  var pond = Pond.empty(landscape, 1)
  pond.add_shoal(List.filled(40, small_coral), vec2(0, 30), vec2(1, 0))
  for _ in 0..30 * 30 {
    pond.hunt.pike.lead_to(vec2(pond.fishes.swimmers[0].at.x, 50))
    pond.step(step_seconds)
    expect pond.hunt.pike.snout().x.abs() <= 80 and pond.hunt.pike.snout().y.abs() <= 50
  }

  expect pond.hunt.misses > 0
}
