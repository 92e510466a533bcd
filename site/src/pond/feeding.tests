import shading { vec2 }
import ../rules/looks { Coat, Look }
import ../rules/samples { small_coral }
import ./geometry { Shore }
import ./pond { Pond }
import ./trials { calm_pond, frighten_all, keep_pike_resting, landscape, run_for }

test "a bite calms an uneasy fish, but a frightened one won't eat" {
  (fear, bites) = each((F32(0.5), 1), (F32(0.6), 0))
  var pond = Pond.empty(landscape, 1)
  pond.pour(small_coral, vec2(0, 0))
  pond.drop_crumb(vec2(0.5, 0))
  frighten_all(edit pond, fear)
  nearby = pond.fishes.neighbors()
  for _ in 0..2 {
    nibble(edit pond.fishes, nearby, edit pond.crumbs, edit pond.splashes)
  }

  expect pond.crumbs[0].bites_left == 5 - bites
  expect pond.fishes.swimmers[0].fear == fear - 0.2 * F32(bites)
}

test "a calm shoal crosses the pond for food, and eats it before it sinks" {
  var pond = calm_pond()
  pond.add_shoal(List.filled(40, small_coral), vec2(-30, 0), vec2(0, 1))
  for k in 0..5 { pond.drop_crumb(vec2(50, F32(k))) }
  run_for(edit pond, 30)
  expect pond.crumbs.is_empty()
}

// A calm shoal in the middle of a pond, with nothing to eat but one crumb.
fn offered_a_crumb(shore: Shore, at: Vec2) -> Pond {
  var pond = calm_pond(shore: shore)
  pond.add_shoal(List.filled(20, small_coral), vec2(0, 0), vec2(0, 1))
  pond.drop_crumb(at)
  pond
}

test "food that's dropped in a corner is eaten before it sinks" {
  var pond = offered_a_crumb(landscape, vec2(78, -48))
  run_for(edit pond, 40)
  expect pond.crumbs.is_empty()
}

test "food that's dropped by the shore doesn't drift out of the pond" {
  var pond = Pond.empty(landscape, 1)
  for k in -4..=4 { pond.drop_crumb(vec2(F32(k) * 10, 50)) }
  run_for(edit pond, 40)
  expect pond.crumbs.count(crumb => crumb.at.y > 50) == 0
}

test "wherever food is dropped, it stays in the water, and a calm shoal gets to it" (x: i8, y: i8) {
  set_time_limit(3m)
  var pond = offered_a_crumb(Shore(each(0.45, 1.0, 1.6, 2.2)), vec2(F32(x), F32(y)))
  while pond.crumbs is [crumb] and crumb.bites_left == 5 {
    expect pond.shore.keep_inside(crumb.at, 0) == crumb.at and crumb.age < 40
    run_for(edit pond, 1)
  }
}

test "peaceful feeding blends sorted shoals, but only gradually" {
  var pond = Pond.empty(landscape, each(1, 2, 3))
  keep_pike_resting(edit pond)
  for k, coat in Coat.all {
    pond.add_shoal(
      List.filled(90, Look { coat, build: :medium }),
      vec2(F32(k - 2) * 28, 0),
      vec2(0, 1),
    )
  }

  frighten_all(edit pond, 0.7)
  run_for(edit pond, 15)
  expect pond.percent_sorted() is some(85..=100)
  run_for(edit pond, 75)
  expect pond.percent_sorted() is some(0..=15)
}
