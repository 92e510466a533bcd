import shading { vec2 }
import ../pond/trials {
  finish_stalk, gold_among_azures, hunt_for, hunt_until, landscape, meet, pike_among, place,
  run_as_page, run_for,
}
import ../rules/samples { large_azure, medium_gold, small_azure, small_coral }

test "the reach and the target are ringed only while the pike hunts" {
  var pond = Pond.empty(landscape, 1)
  center = pond.hunt.pike.reach_center()
  pond.add_shoal([small_coral, small_azure, small_coral], center, vec2(1, 0))
  for k in 0..3 { pond.fishes.body(k).at = center + vec2(F32(k), 2) }
  expect hunt_rings(pond).all(ring => ring.opacity == 0) and mark_rings(pond).is_empty()

  pond.hunt.pike.is_hunting = true
  pond.hunt.pike.pass_time(1)
  _ = pond.hunt.step(edit pond.fishes, landscape, edit pond.rng, 0)
  expect hunt_rings(pond).filter(ring => ring.opacity > 0).map(ring => ring.at) == [center]
  expect mark_rings(pond).map(ring => ring.at) == List.filled(5, center + vec2(1, 2))
}

fn widest_radius(pond: Pond) -> F32? { mark_rings(pond).map(ring => ring.radius).max() }

test "the mark's ring closes as the time runs out, and goes when the strike ends" {
  var pond = pike_among([[large_azure] + List.filled(9, small_coral)])
  pond.pour(small_azure, vec2(70, -40))
  hunt_for(edit pond, 1)
  expect widest_radius(pond) == 9
  hunt_for(edit pond, 45)
  expect widest_radius(pond) is some(radius) and (radius - 6.5).abs() < 0.01

  // It goes with the mark, and doesn't start over.
  place(edit pond, 0, 40, 0)
  hunt_for(edit pond, 9)
  expect widest_radius(pond) is some(radius) and (radius - 6).abs() < 0.01
  expect mark_rings(pond).all(ring => ring.at != pond.fishes.swimmers[0].at)

  place(edit pond, 0, 0, 0)
  _ = finish_stalk(edit pond)
  while pond.hunt.jaws is :striking(_, _, _) {
    expect widest_radius(pond) == 4 and mark_rings(pond)[0].at == pond.fishes.swimmers[0].at
    hunt_for(edit pond, 1)
  }

  while pond.hunt.jaws is :recovering(_) {
    place(edit pond, 0, 0, 0)
    expect mark_rings(pond).is_empty() and flash_rings(pond).is_empty()
    hunt_for(edit pond, 1)
  }
}

test "when the pike loses track, the mark's ring goes, and just its look-alikes flash" {
  var pond = pike_among([[medium_gold], [medium_gold, medium_gold, small_coral, medium_gold]])
  place(edit pond, 4, 40, 0)
  _ = hunt_until(edit pond, jaws => jaws is :stalking(_, _))
  expect flash_rings(pond).is_empty()

  _ = finish_stalk(edit pond)
  expect flash_rings(pond).filter(ring => ring.opacity == 1).map(ring => ring.at)
    == [pond.fishes.swimmers[1].at, pond.fishes.swimmers[2].at]
  expect flash_rings(pond).size == 4 and mark_rings(pond).is_empty()

  hunt_for(edit pond, 75)
  expect flash_rings(pond).is_empty() and mark_rings(pond).is_empty()
}

test "a fish that changes sides is ringed for a moment, and one that stays isn't" {
  var pond = Pond.empty(landscape, 1)
  pond.add_shoal(List.filled(3, small_coral), vec2(0, 0), vec2(1, 0))
  pond.pour(small_azure, vec2(5, 5))
  pond.fishes.consider(0, pond.fishes.shoal_of(3))
  pond.fishes.consider(3, pond.fishes.shoal_of(0))
  expect switch_rings(pond).map(ring => ring.at) == [vec2(5, 5)]
  run_for(edit pond, 1)
  expect switch_rings(pond).is_empty()
}

test "a later choice to stay neither cuts short the ring of a change nor prolongs it" {
  var pond = gold_among_azures()
  meet(edit pond, :gold)
  run_as_page(edit pond, 500ms)
  rings = switch_rings(pond)
  meet(edit pond, :azure)
  expect switch_rings(pond) == rings and rings.size == 1

  run_as_page(edit pond, 250ms)
  expect switch_rings(pond).is_empty()
}

test "a carried fish is ringed as it's let go into another shoal, and its dots move to that shoal" {
  var pond = gold_among_azures()
  pond.fishes.body(0).fear = 1
  pond.fishes.body(0).at = vec2(0, 0)
  beside_golds = pond.fishes.swimmers[20].at + vec2(0.5, 0)
  following.press(edit pond, vec2(0, 0))
  following.drag_to(edit pond, beside_golds)
  expect switch_rings(pond).is_empty() and followed_rings(pond).size == 20

  following.let_go(edit pond)
  expect switch_rings(pond).map(ring => ring.at) == [beside_golds]
  expect followed_rings(pond).size == 10
}
