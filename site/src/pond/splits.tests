import shading { vec2 }
import ../rules/samples { small_coral }
import ./pond { Pond }
import ./trials { frighten_all, keep_pike_resting, landscape, run_for, shoal_sizes }

fn one_shoal(size: Size) -> Pond {
  var pond = Pond.empty(landscape, 1)
  pond.add_shoal(List.filled(size, small_coral), vec2(0, 0), vec2(1, 0))
  pond
}

test "a cut parts the fish on one side of the line from those on the other" {
  var pond = one_shoal(50)
  line: F32 = each(-30.0, -4.0, 0.0, 30.0)
  cut(edit pond.fishes, pond.fishes.shoal_of(0), vec2(0, line), vec2(1, 0), edit pond.rng)
  for fish, body in pond.fishes.swimmers {
    is_with_first = (body.at.y > line) == (pond.fishes.swimmers[0].at.y > line)
    expect (pond.fishes.shoal_of(fish) == pond.fishes.shoal_of(0)) == is_with_first
  }
}

test "a cut leaves alone another shoal that swims in the same place" {
  var pond = one_shoal(50)
  pond.add_shoal(List.filled(50, small_coral), vec2(0, 0), vec2(1, 0))
  bystanders = pond.fishes.roster.members.filter(member => member.number > 50)
  cut(edit pond.fishes, pond.fishes.shoal_of(0), vec2(0, 0), vec2(1, 0), edit pond.rng)
  expect pond.fishes.roster.members[50..] == bystanders
  expect shoal_sizes(pond) is [_, _, 50]
}

test "the two parts veer away from the cut, off their own shoal's course" {
  var pond = one_shoal(10)
  pond.add_shoal(List.filled(40, small_coral), vec2(50, 0), vec2(0, 1))
  cut(edit pond.fishes, pond.fishes.shoal_of(10), vec2(50, 0), vec2(0, 1), edit pond.rng)
  for fish in 10..50 {
    laid = pond.fishes.courses[pond.fishes.shoal_of(fish)]
    expect (laid.head.x - 50).abs() < 0.01 and laid.heading.y > 0
    expect laid.heading.x * (pond.fishes.swimmers[fish].at.x - 50) > 0
  }
}

test "a calm shoal forks only if it's too large" {
  (size, parts) = each((75, 1), (100, 2))
  var pond = one_shoal(size)
  for _ in 0..60 { fork_large_shoals(edit pond.fishes, edit pond.rng, 1) }
  expect shoal_sizes(pond).size == parts and shoal_sizes(pond).sum() == size
}

test "fear holds twice as many together, and a fork goes down the middle" {
  (size, parts) = each((150, 1), (160, 2))
  var pond = one_shoal(size)
  pond.fishes.body(each(0, size - 1)).at = vec2(0, 9)
  frighten_all(edit pond, 0.7)
  for _ in 0..60 { fork_large_shoals(edit pond.fishes, edit pond.rng, 1) }
  expect shoal_sizes(pond).size == parts and shoal_sizes(pond)[0] >= 70
}

test "a shoal that's too large forks as it swims, with no pike about" {
  var pond = one_shoal(100), most_shoals = 1
  keep_pike_resting(edit pond)
  for _ in 0..20 {
    run_for(edit pond, 1)
    most_shoals = max(most_shoals, shoal_sizes(pond).size)
  }

  expect most_shoals > 1
}
