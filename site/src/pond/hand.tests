import shading { vec2 }
import ../rules/looks { Build, Coat }
import ./trials { keep_pike_resting, landscape, long_step, run_for, shoal_sizes }

fn hold(edit pond: Pond, stream: Stream, at: Vec2, steps: Int) {
  for k in 0..steps {
    apply(edit pond, if k == 0 { :tap(stream) } else { :hold(stream) }, at, long_step)
    pond.step(long_step)
  }

  apply(edit pond, :idle, at, long_step)
}

const assorted = Stream.pour(Bucket {})
const spot = vec2(20, 10)

test "poured fish come from the bucket, land alone, and then find each other" {
  var pond = Pond.empty(landscape, 1)
  keep_pike_resting(edit pond)
  gold = Stream.pour(Bucket { coat: :gold })
  apply(edit pond, :tap(gold), spot, long_step)
  expect shoal_sizes(pond) == [1, 1, 1, 1] and pond.fishes.within(3, spot).size == 4

  hold(edit pond, gold, spot, 45)
  run_for(edit pond, 10)
  members = pond.fishes.roster.members
  expect members.size > 30 and members.all(member => member.look.coat == :gold)
  expect Build.all.all(build => members.any(member => member.look.build == build))
  expect shoal_sizes(pond).size <= 3
}

test "pouring stops when the pond is full" {
  var pond = Pond.stocked(landscape, 1)
  hold(edit pond, assorted, spot, 30)
  for _ in 0..200 { apply(edit pond, :tap(assorted), spot, long_step) }
  expect pond.fishes.size() == 900 and pond.fishes.roster.poured == 900
}

test "fish that are poured beyond the window land in the water" {
  var pond = Pond.empty(landscape, 1)
  apply(edit pond, :tap(assorted), vec2(500, -500), long_step)
  expect pond.fishes.within(6, vec2(80, -50)).size == 4
}

test "leading wakes the pike, and it hunts on when it's let go" {
  var pond = Pond.empty(landscape, 1)
  hold(edit pond, :lead, vec2(50, -20), 240)
  expect (pond.hunt.pike.snout() - vec2(50, -20)).length() < 16
  expect pond.hunt.pike.is_hunting and pond.hunt.pike.lure is none
}

test "the pike keeps to its prey, whatever the viewer does during the strike" {
  var pond = Pond.stocked(landscape, 1)
  while pond.hunt.jaws is not :striking(_, _, _) { pond.step(long_step) }
  number = prey_number(pond)
  (stream, at) = (each(assorted, :lead, :feed), pond.hunt.pike.reach_center())
  var steps = 0
  while pond.hunt.jaws is :striking(_, _, _) {
    expect prey_number(pond) == number
    apply(edit pond, :tap(stream), at, long_step)
    pond.step(long_step)
    steps += 1
  }

  expect number is not none and steps > 2
}

fn prey_number(pond: Pond) -> Int? {
  pond.hunt.target().map(prey => pond.fishes.roster.members[prey].number)
}

test "feeding calls off the pike, and only so much food stays afloat" {
  var pond = Pond.empty(landscape, 1)
  hold(edit pond, :lead, spot, 1)
  hold(edit pond, :feed, spot, 300)
  expect not pond.hunt.pike.is_hunting and pond.crumbs.size == 240
}
