import shading { vec2 }
import ../rules/samples { small_azure, small_coral }
import ./pond { Pond }
import ./trials { frighten_all, keep_pike_resting, landscape, run_for, shoal_sizes }

// Two shoals that each have five fish of the other's coat, after a long time to think it over.
fn after_meeting(apart: F32, fear: F32) -> Pond {
  var pond = Pond.empty(landscape, 1)
  pond.add_shoal(List.filled(40, small_coral) + List.filled(5, small_azure), vec2(0, 0), vec2(0, 1))
  pond.add_shoal(
    List.filled(20, small_azure) + List.filled(5, small_coral),
    vec2(apart, 0),
    vec2(0, 1),
  )
  frighten_all(edit pond, fear)
  nearby = pond.fishes.neighbors()
  for _ in 0..200 { compare_shoals(edit pond.fishes, nearby, edit pond.rng, 0.5) }
  pond
}

test "frightened shoals that meet trade their odd ones" {
  pond = after_meeting(2, 1)
  expect shoal_sizes(pond) == [25, 45] and pond.percent_sorted() == 100
}

test "calm shoals that meet merge" { expect shoal_sizes(after_meeting(2, 0)) == [70] }

test "shoals that are out of each other's sight trade nobody" {
  pond = after_meeting(40, each(0.0, 1.0))
  expect shoal_sizes(pond) == [25, 45] and pond.fishes.swimmers.all(body => body.choice is none)
}

test "a fish sees another shoal at 13 units, in any direction, and no farther" {
  (distance, shoals) = each((F32(12.9), 1), (F32(13.1), 2))
  var pond = Pond.empty(landscape, 1)
  pond.pour(small_coral, vec2(0, 0))
  pond.pour(small_coral, each(vec2(1, 0), vec2(0, -1), vec2(-0.6, 0.8)) * distance)
  nearby = pond.fishes.neighbors()
  compare_shoals(edit pond.fishes, nearby, edit pond.rng, 1)
  expect shoal_sizes(pond).size == shoals
}

test "in a second, each frightened fish looks at the other shoal, and few calm ones do" {
  var pond = Pond.empty(landscape, 1)
  for _ in 0..2 {
    pond.add_shoal(List.filled(50, small_coral), vec2(0, 0), vec2(0, 1))
  }

  frightened_half = each(0, 1)
  for fish in frightened_half..100 by 2 { pond.fishes.body(fish).fear = 1 }
  nearby = pond.fishes.neighbors()
  compare_shoals(edit pond.fishes, nearby, edit pond.rng, 1)
  have_looked = pond.fishes.swimmers.filter(body => body.choice is not none)
  expect have_looked.count(body => body.fear == 1) == 50
  expect have_looked.count(body => body.fear == 0) < 12
}

test "fear alone sorts a mixed pond, with no fish eaten" {
  var pond = Pond.stocked(landscape, each(1, 2, 3))
  keep_pike_resting(edit pond)
  expect pond.percent_sorted() is some(0..=3)
  for _ in 0..80 {
    frighten_all(edit pond, 0.7)
    run_for(edit pond, 1)
  }

  expect pond.percent_sorted() is some(75..=100) and pond.fishes.roster.eaten == 0
}
