import shading { vec2 }
import ../rules/looks { Look }
import ../rules/record { Record }
import ../rules/risk { Fear, Risk, Verdict }
import ../rules/samples { large_azure, medium_pearl, small_coral, small_gold }
import ./bucket { Bucket }
import ./geometry { Shore }
import ./hand { Stream }
import ./meetings
import ./swimmer { Choice }
import ./trials {
  calm_pond, frighten_all, hunt_for, landscape, long_step, pike_among, run_for, shoal_sizes,
}

// A shoal in a row that runs right from `start`, so that its first fish is the nearest from the
// left.
fn add_row(edit pond: Pond, look: Look, count: Size, start: Vec2) {
  first = pond.fishes.size()
  pond.add_shoal(List.filled(count, look), start + vec2(8, 0), vec2(1, 0))
  for k in 0..count { pond.fishes.body(first + k).at = start + vec2(F32(k) / 2, 0) }
}

fn put_down(edit pond: Pond, at: Vec2) { hand.apply(edit pond, :pick, at, long_step) }

fn move_to(edit pond: Pond, at: Vec2) { hand.apply(edit pond, :drag, at, long_step) }

fn lift(edit pond: Pond) { hand.apply(edit pond, :lift, vec2(0, 0), long_step) }

// Presses on a fish and drags it to a place, without lifting.
fn carry(edit pond: Pond, fish: Int, to: Vec2) {
  put_down(edit pond, copy pond.fishes.swimmers[fish].at)
  move_to(edit pond, to)
}

fn place_of(pond: Pond, fish: Int) -> Vec2 { pond.fishes.swimmers[fish].at }

test "a fish is carried once the touch is 3 units from where it began, even if it goes back" {
  var pond = calm_pond()
  pond.pour(small_gold, vec2(0, 0))
  (began, way) = (vec2(5, 0), each(vec2(1, 0), vec2(-1, 0), vec2(0, 1)))
  put_down(edit pond, began)

  // It's the distance from the start that counts, and not the length of the path.
  for distance in [F32(2.9), -2.9, 2.9] { move_to(edit pond, began + way * distance) }
  expect pond.followed_number == 1
    and carried_position(pond) is none
    and place_of(pond, 0) == vec2(0, 0)

  for distance in [F32(3), 0] {
    move_to(edit pond, began + way * distance)
    expect carried_position(pond) == 0 and place_of(pond, 0) == began + way * distance
  }
}

test "a touch that moves 2 units follows a fish, and leaves the pond as it would have been" {
  var pond = Pond.stocked(landscape, 1), untouched = Pond.stocked(landscape, 1)
  began = place_of(pond, 7)
  put_down(edit pond, began)
  for _ in 0..30 {
    move_to(edit pond, began + vec2(2, 0))
    pond.step(long_step)
  }

  lift(edit pond)
  run_for(edit pond, 1)
  run_for(edit untouched, 2)
  expect pond.followed_number == 8 and pond.fishes == untouched.fishes
}

test "a touch that found no fish carries nothing, though it goes through a shoal" {
  var pond = calm_pond()
  add_row(edit pond, small_gold, 20, vec2(0, 0))
  before = copy pond.fishes
  pond.followed_number = 5
  put_down(edit pond, vec2(-8, 0))
  for x in -7..20 {
    move_to(edit pond, vec2(F32(x), 0))
    expect pond.followed_number is none and carried_position(pond) is none
  }

  lift(edit pond)
  expect pond.fishes == before
}

test "a fish that's carried along in a shoal is alone under the touch, until Feed is chosen" {
  var pond = calm_pond(seed: each(1, 2, 3))
  pond.pour(small_gold, vec2(-60, 0))
  pond.add_shoal(List.filled(30, small_gold), vec2(0, 0), vec2(1, 0))
  carry(edit pond, 0, vec2(0, 0))
  for _ in 0..5 * 30 {
    middle = pond.fishes.summaries()[pond.fishes.shoal_of(1)].center
    move_to(edit pond, middle)
    pond.step(long_step)
    expect place_of(pond, 0) == middle and shoal_sizes(pond) == [1, 30]
    expect pond.fishes.swimmers[0].choice is none
  }

  hand.apply(edit pond, :hold(:feed), place_of(pond, 0), long_step)
  expect shoal_sizes(pond) == [31]
}

// The first 30 fish are golds, and the other six are corals at (55, 0). The first gold is carried.
fn gold_among_corals(golds_at: Vec2, seed: Int) -> Pond {
  var pond = calm_pond(seed: seed)
  pond.add_shoal(List.filled(30, small_gold), golds_at, vec2(0, 1))
  pond.add_shoal(List.filled(6, small_coral), vec2(55, 0), vec2(0, 1))
  put_down(edit pond, place_of(pond, 0))
  move_to(edit pond, vec2(0, 40))
  pond
}

fn hold_beside_corals(edit pond: Pond) {
  move_to(edit pond, place_of(pond, 30) + vec2(2, 0))
  expect carried_position(pond) == 0
  pond.step(long_step)
}

fn risks_of(body: Swimmer) -> (Int, Int)? {
  body.choice.map(made => (made.verdict.stay.total(), made.verdict.go.total()))
}

test "a shoal doesn't join the far-off shoal of a fish that's held beside it" {
  var pond = gold_among_corals(vec2(-55, 0), each(1, 2, 3))
  for _ in 0..3 * 30 {
    hold_beside_corals(edit pond)
    for coral in 30..36 {
      expect pond.fishes.within(13, place_of(pond, coral)).all(fish => fish == 0 or fish >= 30)
    }
  }

  expect shoal_sizes(pond) == [6, 30] and pond.fishes.swimmers.all(body => body.choice is none)
  lift(edit pond)
  expect shoal_sizes(pond) == [6, 30] and risks_of(pond.fishes.swimmers[0]) == (133, 571)

  // Once it has been let go, the corals see it again.
  nearby = pond.fishes.neighbors()
  meetings.compare_shoals(edit pond.fishes, nearby, edit pond.rng, 10)
  expect pond.fishes.swimmers[30..].any(body => risks_of(body) == (666, 129))
}

test "a shoal that's in sight is still weighed up, and its carried fish counts in it" {
  var pond = gold_among_corals(vec2(50, 0), each(1, 2, 3))
  while pond.fishes.swimmers[30..].all(body => body.choice is none) {
    expect pond.time < 3.0
    hold_beside_corals(edit pond)
  }

  expect pond.fishes.swimmers[30..].filter_map(risks_of)[0] == (666, 129)
}

test "a fish that's let go in open water keeps its shoal, and swims back to it" {
  var pond = calm_pond(seed: each(1, 2, 3))
  pond.add_shoal(List.filled(20, small_gold), vec2(0, 0), vec2(1, 0))
  away = place_of(pond, 0) + each(vec2(40, 0), vec2(-40, 0), vec2(24, 32))
  carry(edit pond, 0, away)
  lift(edit pond)
  expect shoal_sizes(pond) == [20]
    and pond.followed_number == 1
    and pond.fishes.within(13, away) == [0]
  while pond.fishes.within(13, place_of(pond, 0)) == [0] {
    expect pond.time < 20.0
    pond.step(long_step)
  }
}

test "a lone fish swims on from where it's let go, and not back to where it was" {
  var pond = calm_pond(seed: each(1, 2, 3))
  pond.pour(small_gold, vec2(-40, 0))
  run_for(edit pond, 1)
  pond.fishes.body(0).heading = vec2(1, 0)
  carry(edit pond, 0, vec2(20, 0))
  lift(edit pond)
  run_for(edit pond, 3)
  expect place_of(pond, 0).x > 25
}

test "a fish that's dragged to a corner, or past it, stays in the water" {
  var pond = calm_pond()
  pond.add_shoal(List.filled(20, small_gold), vec2(0, 0), vec2(1, 0))
  corner = landscape.size / 2 * each(vec2(1, 1), vec2(-1, 1), vec2(1, -1), vec2(-1, -1))
  carry(edit pond, 0, corner * each(F32(1), 1.5, 1e9))
  expect place_of(pond, 0) == corner
  run_for(edit pond, 1)
  expect place_of(pond, 0) == corner
}

test "a change in the window's shape isn't a drag" {
  var pond = calm_pond()
  pond.pour(small_gold, landscape.place_at(vec2(0.75, 0.75)))
  put_down(edit pond, place_of(pond, 0))
  pond.reshape(Shore(0.45))
  move_to(edit pond, pond.shore.place_at(vec2(0.75, 0.75)))
  expect pond.followed_number == 1 and carried_position(pond) is none
}

test "carrying its mark out of reach makes the pike drop its stalk, with nothing counted" {
  var pond = pike_among([[medium_pearl]])
  for _ in 0..31 { pond.step(long_step) }
  expect pond.hunt.jaws is :stalking(0, left) and (left - 0.5).abs() < 0.01

  carry(edit pond, 0, place_of(pond, 0) + vec2(40, 0))
  pond.step(long_step)
  expect pond.hunt.jaws is :ready and pond.hunt.record == Record {}
}

test "the pike can eat a carried fish, and the touch then carries no other" {
  var pond = pike_among([[medium_pearl], List.filled(9, small_coral)])
  carry(edit pond, 0, pond.hunt.pike.reach_center() + vec2(4, 0))
  expect carried_position(pond) == 0
  hunt_for(edit pond, 150)
  expect pond.fishes.find(1) is none and pond.hunt.record.stood_out.eaten == 1

  before = copy pond.fishes
  move_to(edit pond, vec2(0, 0))
  expect carried_position(pond) is none
  lift(edit pond)
  expect pond.fishes == before
}

test "the touch keeps to its fish when another is eaten" {
  var pond = calm_pond()
  add_row(edit pond, small_coral, 3, vec2(0, 0))
  pond.pour(small_gold, vec2(-40, 0))
  carry(edit pond, 3, vec2(-30, 0))
  pond.fishes.remove_eaten(1)
  move_to(edit pond, vec2(-20, 0))
  pond.step(long_step)
  expect pond.fishes.roster.members[1].look == small_gold and place_of(pond, 1) == vec2(-20, 0)
}

test "a lone fish that's let go beside a shoal joins it at once, as a change of sides" {
  var pond = calm_pond()
  pond.pour(small_gold, vec2(-60, 0))
  add_row(edit pond, small_gold, 20, vec2(0, 0))
  carry(edit pond, 0, vec2(-2, 0))
  expect shoal_sizes(pond) == [1, 20]

  // Another tool lets go too, and so does a new press.
  match each("lift", "another tool", "press") {
    "lift" => lift(edit pond)
    "press" => put_down(edit pond, vec2(-2, 0))
    else => {
      stream = each(Stream.pour(Bucket {}), :lead, :feed)
      hand.apply(edit pond, :hold(stream), vec2(50, 30), 0)
    }
  }

  expect shoal_sizes(pond) == [21] and pond.followed_number == 1 and carried_position(pond) is none
  body = pond.fishes.swimmers[0]
  expect body.at == vec2(-2, 0) and body.change == body.choice
  expect body.choice == Choice {
    verdict: Verdict {
      stay: Risk { too_few: 4000, standing_out: 0 },
      go: Risk { too_few: 190, standing_out: 0 },
    },
  }
}

test "a frightened azure that's carried from the corals to its own kind stops standing out" {
  var pond = calm_pond()
  pond.add_shoal([large_azure] + List.filled(9, small_coral), vec2(-50, 0), vec2(1, 0))
  add_row(edit pond, large_azure, 12, vec2(30, 0))
  frighten_all(edit pond, 1)
  expect pond.fishes.roster.oddness_of(0) == 1000
  carry(edit pond, 0, vec2(28, 0))
  lift(edit pond)
  expect shoal_sizes(pond) == [9, 13] and pond.fishes.roster.oddness_of(0) == 0
}

test "it goes to the shoal of the nearest fish within 7 units, and not to the largest" {
  (to_ten, to_thirty, sizes) =
    each((F32(3), F32(5), [11, 30]), (F32(5), F32(3), [10, 31]), (F32(7), F32(8), [11, 30]))
  var pond = calm_pond()
  pond.pour(small_gold, vec2(-60, 0))
  add_row(edit pond, small_gold, 10, vec2(to_ten, 0))
  add_row(edit pond, small_gold, 30, vec2(0, to_thirty))
  carry(edit pond, 0, vec2(0, 0))
  lift(edit pond)
  expect shoal_sizes(pond) == sizes
}

test "with no fish within 7 units, or one of its own the nearest, it keeps its shoal and its card" {
  var pond = calm_pond()
  add_row(edit pond, small_gold, each(1, 2), vec2(-60, 0))
  to_strangers = if pond.fishes.size() == 1 { each(F32(7.1), 8) } else { 3 }
  if pond.fishes.size() == 2 { pond.fishes.body(1).at = vec2(-2, 0) }
  add_row(edit pond, small_gold, 10, vec2(to_strangers, 0))
  earlier = Choice {
    verdict: Verdict {
      stay: Risk { too_few: 900, standing_out: 0 },
      go: Risk { too_few: 500, standing_out: 0 },
    },
    age: 4,
  }

  edit body = pond.fishes.body(0)
  (body.choice, body.change) = (earlier, earlier)
  before = copy pond.fishes.roster
  carry(edit pond, 0, vec2(0, 0))
  lift(edit pond)
  expect pond.fishes.roster == before and pond.followed_number == 1
  expect pond.fishes.swimmers[0].choice == earlier and pond.fishes.swimmers[0].change == earlier
}

test "a fish that's let go beside a shoal that's no safer stays in its own, and remembers why" {
  // These are a smaller shoal, one that's just as safe, and a larger one where it would stand out.
  (look, count, fear, risk) = each(
    (small_gold, Size(9), F32(0), 400),
    (small_gold, Size(19), F32(0), 200),
    (large_azure, Size(39), F32(1), 4100),
  )
  var pond = calm_pond()
  add_row(edit pond, small_gold, 20, vec2(-60, 0))
  add_row(edit pond, look, count, vec2(2, 0))
  frighten_all(edit pond, fear)
  before = copy pond.fishes.roster
  carry(edit pond, 0, vec2(0, 0))
  lift(edit pond)
  expect pond.fishes.roster == before and pond.fishes.swimmers[0].change is none
  expect pond.fishes.swimmers[0].choice is some(made)
    and (made.verdict.stay.total(), made.verdict.go.total()) == (200, risk)
}

test "a lone fish goes over to any company, however odd or afraid it is" (
  look: Look,
  company: Look,
  others: u8,
  fear: Fear,
) {
  var pond = calm_pond()
  pond.pour(look, vec2(-60, 0))
  add_row(edit pond, company, 1 + others % 4, vec2(2, 0))
  frighten_all(edit pond, F32(fear) / 100)
  carry(edit pond, 0, vec2(0, 0))
  lift(edit pond)
  expect shoal_sizes(pond).size == 1
}

// The viewer drags a fish to somewhere in or around the window, and holds it there for a while.
data Errand { fish: u8, x: i8, y: i8, steps: u8 }

test "in a hunt, a carried fish stays under the touch, and letting go only ever makes it safer" (
  errands: [Errand; 4],
) {
  set_time_limit(3m)
  var pond = Pond.empty(landscape, 1)
  for k, look in [small_gold, large_azure, small_coral] {
    pond.add_shoal(
      List.filled(8 + k * 6, look) + [medium_pearl],
      vec2(F32(k - 1) * 30, 0),
      vec2(0, 1),
    )
  }

  pond.hunt.pike.mood_seconds_left = 0
  for errand in errands {
    to = vec2(F32(errand.x), F32(errand.y))
    carry(edit pond, errand.fish % pond.fishes.size(), to)
    for _ in 0..errand.steps {
      pond.step(long_step)
      if carried_position(pond) is some(fish) {
        expect place_of(pond, fish) == landscape.keep_inside(to, 0)
      }
    }

    before = copy pond.fishes.roster
    lift(edit pond)
    after = pond.fishes.roster
    expect after.members.size == before.members.size and after.poured == 45
    for fish, member in after.members {
      if member == before.members[fish] { continue }
      fear = pond.fishes.swimmers[fish].whole_fear()
      expect pond.followed_number == member.number
        and after.risk_of(fish, fear).total() < before.risk_of(fish, fear).total()
    }
  }
}
