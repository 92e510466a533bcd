import shading { vec2 }
import ../pond/trials { gold_among_azures, landscape, meet, run_for }
import ../rules/samples { small_azure, small_coral }

test "the reach and the target are ringed only while the pike hunts" {
  var pond = Pond.empty(landscape, 1)
  center = pond.hunt.pike.reach_center()
  pond.add_shoal([small_coral, small_azure, small_coral], center, vec2(1, 0))
  for k in 0..3 { pond.fishes.body(k).at = center + vec2(F32(k), 2) }
  expect hunt_rings(pond).all(ring => ring.opacity == 0)

  pond.hunt.pike.is_hunting = true
  pond.hunt.pike.pass_time(1)
  _ = pond.hunt.step(edit pond.fishes, landscape, edit pond.rng, 0)
  expect hunt_rings(pond).filter(ring => ring.opacity > 0).map(ring => ring.at)
    == [center, center + vec2(1, 2)]
}

test "a fish that changes sides is ringed for a moment, and one that stays isn't" {
  var pond = Pond.empty(landscape, 1)
  pond.add_shoal(List.filled(3, small_coral), vec2(0, 0), vec2(1, 0))
  pond.pour(small_azure, vec2(5, 5))
  pond.fishes.consider(0, pond.fishes.shoal_of(3))
  pond.fishes.consider(3, pond.fishes.shoal_of(0))
  expect switch_rings(pond).map(ring => ring.at) == [vec2(5, 5)]
  run_for(edit pond, 1)
  expect switch_rings(pond).is_empty()
}

test "a later choice to stay neither cuts short the ring of a change nor prolongs it" {
  var pond = gold_among_azures()
  meet(edit pond, :gold)
  for _ in 0..30 { pond.step(1.0 / 60.0) }
  rings = switch_rings(pond)
  meet(edit pond, :azure)
  expect switch_rings(pond) == rings and rings.size == 1

  for _ in 0..15 { pond.step(1.0 / 60.0) }
  expect switch_rings(pond).is_empty()
}
