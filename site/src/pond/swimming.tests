import shading { vec2 }
import ../rules/samples { small_coral }
import ./pond { Pond }
import ./trials { calm_pond, frighten_all, keep_pike_resting, landscape, run_for }

test "with nothing to eat or fear, a shoal travels, keeps together and stays off the shore" {
  var pond = calm_pond(shore: Shore(each(0.45, 1.6, 3.0)))
  pond.add_shoal(List.filled(40, small_coral), vec2(0, 0), vec2(1, 0))
  for _ in 0..20 {
    before = pond.fishes.summaries()[pond.fishes.shoal_of(0)].center
    run_for(edit pond, 3)
    center = pond.fishes.summaries()[pond.fishes.shoal_of(0)].center
    expect (center - before).length() > 5
    expect pond.fishes.swimmers.all(body => (body.at - center).length() < 20)
    expect pond.shore.keep_inside(center, 4) == center
  }
}

test "no fish is left on land when the window changes shape" {
  var pond = Pond.stocked(landscape, 1)
  pond.reshape(Shore(0.45))
  run_for(edit pond, 1)
  expect pond.fishes.swimmers.all(body => body.at.x.abs() <= pond.shore.size.x / 2)
}

test "fear draws a shoal out into a ribbon" {
  (fear, shortest, longest) = each((F32(0), 20, 40), (F32(0.7), 55, 80))
  var pond = Pond.empty(landscape, 1), length: F32 = 0
  keep_pike_resting(edit pond)
  pond.add_shoal(List.filled(75, small_coral), vec2(0, 0), vec2(1, 0))
  for _ in 0..30 {
    frighten_all(edit pond, fear)
    run_for(edit pond, 1)
    for one in pond.fishes.swimmers {
      for other in pond.fishes.swimmers { length = max(length, (one.at - other.at).length()) }
    }
  }

  expect F32(shortest) < length < F32(longest)
}

test "the pike doesn't pin the fish against the shore" {
  var pond = Pond.stocked(Shore(each(0.45, 1.6)), each(1, 2)), pinned = 0
  for _ in 0..70 {
    run_for(edit pond, 1)
    pinned += pond.fishes.swimmers.count(body => pond.shore.keep_inside(body.at, 3) != body.at)
  }

  // On average, under one fish in a hundred is there.
  expect pinned * 100 < 70 * pond.fishes.size()
}
