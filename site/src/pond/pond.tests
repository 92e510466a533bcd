import shading { vec2 }
import ../rules/samples { large_coral, small_coral, tally_of }
import ./hand { Gesture }
import ./swimmer { Choice, length_of }
import ./trials { calm_pond, landscape, long_step, page_pond, run_as_page, run_for }

test "left alone, the pond sorts and blends by turns, and makes up its losses" {
  set_time_limit(2m)
  var pond = Pond.stocked(landscape, 4)
  stock = tally_of(pond.fishes.roster.members.map(member => member.look))
  for _ in 0..3 {
    run_for(edit pond, 80)
    expect pond.percent_sorted() is some(85..=100) and pond.fishes.size() < stock.size
    run_for(edit pond, 70)
    expect pond.percent_sorted() is some(0..=15)
    expect tally_of(pond.fishes.roster.members.map(member => member.look)) == stock
  }
}

test "a fish that's due out of the weeds while the pond is full never comes" {
  (count, hatched) = each((899, 1), (900, 0))
  var pond = calm_pond()
  pond.add_shoal(List.filled(count, small_coral), vec2(0, 0), vec2(1, 0))
  pond.fry.note_loss(large_coral)
  run_for(edit pond, 3)
  pond.fishes.remove_eaten(0)
  run_for(edit pond, 3)
  expect pond.fishes.roster.members.count(member => member.look == large_coral) == hatched
}

test "a hunt sorts the stocked pond at the page's own step, in a wide window or a tall one" {
  set_time_limit(2m)
  var pond = Pond.stocked(Shore(each(0.45, 1.6)), 6)
  run_as_page(edit pond, 80s)
  expect pond.percent_sorted() is some(85..=100)
}

test "in ten ponds, a mark that stands out is eaten at least twice as often as one that blends in" {
  set_time_limit(6m)
  records = List.filled_by(10, k => page_pond(80s, seed: k + 1).hunt.record)
  (odd, plain) = (records.map(kept => kept.stood_out), records.map(kept => kept.blended_in))
  (odd_stalks, plain_stalks) = (odd.sum(row => row.total()), plain.sum(row => row.total()))
  expect odd_stalks >= 25 and plain_stalks >= 25
  expect odd.sum(row => row.eaten) * plain_stalks
    >= 2 * plain.sum(row => row.eaten) * odd_stalks
    > 0
}

// The viewer empties the pond and pours this many assorted fish in one place. Then the pike hunts
// until it's ready to go home.
fn after_pouring_and_a_hunt(count: Int, seed: Int) -> Pond {
  var pond = Pond.empty(landscape, seed)
  pond.hunt.pike.send_to_rest()
  while pond.fishes.size() < count {
    hand.apply(edit pond, :hold(:pour(Bucket {})), vec2(10, 0), long_step)
    pond.step(long_step)
  }

  run_for(edit pond, 5)
  pond.hunt.pike.mood_seconds_left = 0
  run_for(edit pond, 70)
  pond
}

test "a hunt sorts a hundred fish that the viewer has poured together" {
  expect after_pouring_and_a_hunt(100, 3).percent_sorted() is some(85..=100)
}

// One hunt may go well or badly, so this takes the mean of several.
test "a hunt sorts a poured pond, from a few dozen fish to a full one, and a rest blends it" {
  set_time_limit(3m)
  (count, least) = each((30, 70), (60, 80), (100, 90), (200, 90), (400, 90), (900, 90))
  seeds = if count <= 100 { 8 } else { 2 }
  var after_hunts = 0, after_rests = 0
  for seed in 1..=seeds {
    var pond = after_pouring_and_a_hunt(count, seed)
    after_hunts += pond.percent_sorted() else panic("several coats are left")
    run_for(edit pond, 78)
    after_rests += pond.percent_sorted() else panic("several coats are left")
  }

  expect after_hunts / seeds >= least and after_rests / seeds <= 15
}

test "fish of one coat sort by size when the pike comes" {
  var pond = Pond.empty(landscape, each(1, 2, 3))
  mixed = List.filled_by(60, k => if k % 2 == 0 { small_coral } else { large_coral })
  for k in 0..3 { pond.add_shoal(mixed, vec2(F32(k - 1) * 30, 0), vec2(0, 1)) }
  for _ in 0..60 {
    pond.hunt.pike.lead_to(pond.fishes.swimmers[0].at)
    run_for(edit pond, 1)
  }

  // In an even mix, every fish has an oddness of about 125.
  hidden = List
    .filled_by(pond.fishes.size(), fish => pond.fishes.roster.oddness_of(fish))
    .count(oddness => oddness < 30)
  expect hidden * 10 >= pond.fishes.size() * 8
}

// A paused pond is drawn with no step in between.
test "when a phone is turned, the fish, the pike and the food are all still in view" {
  var pond = Pond.stocked(Shore(2.2), 1)
  pond.drop_crumb(vec2(80, 0))
  pond.reshape(Shore(0.45))

  // The pond is now 85 units wide, and no shoal has been flattened against its side.
  expect pond.fishes.swimmers.count(body => body.at.x.abs() > 40) == 0
  expect pond.hunt.pike.snout().x.abs() < 42 and pond.crumbs[0].at.x < 42
}

test "turning the phone back puts each fish where it was" {
  first = Pond.stocked(Shore(2.2), 1)
  var pond = copy first
  for aspect in [F32(0.45), 2.2] { pond.reshape(Shore(aspect)) }
  for fish, body in pond.fishes.swimmers {
    expect (body.at - first.fishes.swimmers[fish].at).length() < 0.001
  }
}

type Tool = pour | lead | feed | follow

// A press somewhere in or around the window, or a change in the window's shape.
type Meddling = press(tool: Tool, x: i8, y: i8, steps: u8) | reshape(width: u8, height: u8)

// What a touch with this tool does at its first step, and at each one after.
table gestures_of(tool: Tool) -> (Gesture, Gesture) {
  :pour   => (:tap(:pour(Bucket {})), :hold(:pour(Bucket {})))
  :lead   => (:tap(:lead), :hold(:lead))
  :feed   => (:tap(:feed), :hold(:feed))
  :follow => (:pick, :drag)
}

fn meddle(edit pond: Pond, meddling: Meddling) {
  match meddling {
    :reshape(width, height) => pond.reshape(Shore((F32(width) + 1) / (F32(height) + 1)))
    :press(tool, x, y, steps) => for k in 0..steps {
      (first, later) = gestures_of(tool)
      hand.apply(edit pond, if k == 0 { first } else { later }, vec2(F32(x), F32(y)), long_step)
      pond.step(long_step)
    }
  }
}

test "whatever the viewer does, each fish has its own body, and is in the water" (
  session: [Meddling; 8],
) {
  set_time_limit(3m)
  var pond = Pond.empty(landscape, 1)
  for meddling in session {
    meddle(edit pond, meddling)
    pond.step(long_step)
    fishes = pond.fishes
    expect fishes.swimmers.map(body => body.length)
      == fishes.roster.members.map(member => length_of(member.look.build))
    expect fishes.swimmers.all(
      body => pond.shore.keep_inside(body.at, 0) == body.at
        and (body.heading.length() - 1).abs() < 0.01
    )
    expect pond.hunt.pike.snout().is_finite()
    expect pond.hunt.record.stood_out.eaten + pond.hunt.record.blended_in.eaten
      == fishes.roster.eaten
  }
}

test "each fish that changes sides at a meeting has just judged that safer" {
  var pond = Pond.stocked(landscape, 5), switches = 0
  while pond.time < 40.0 {
    before = copy pond.fishes.roster
    nearby = pond.fishes.neighbors()
    meetings.compare_shoals(edit pond.fishes, nearby, edit pond.rng, long_step)
    for fish, member in pond.fishes.roster.members {
      if member == before.members[fish] { continue }
      switches += 1
      expect pond.fishes.swimmers[fish].choice is some(choice)
        and choice.age == 0
        and choice.verdict.go.total() < choice.verdict.stay.total()
    }

    pond.step(long_step)
  }

  expect switches > 200
}

fn one_step_older(choice: Choice?) -> Choice? {
  choice.map(made => Choice { ..made, age: made.age + long_step })
}

test "through splits and catches, a fish keeps its choices until its next meeting" {
  set_time_limit(2m)
  var pond = Pond.stocked(landscape, 1)
  while pond.fishes.roster.eaten < 3 {
    before = copy pond.fishes
    pond.step(long_step)
    for fish, body in pond.fishes.swimmers {
      if body.choice?.age == 0.0 { continue }
      was_at =
        before.find(pond.fishes.roster.members[fish].number) else panic("no fish has hatched")
      expect body.choice == one_step_older(before.swimmers[was_at].choice)
      expect body.change == one_step_older(before.swimmers[was_at].change)
    }
  }
}

test "what the fish remember is only for the viewer, and changes nothing in the pond" {
  var pond = Pond.stocked(landscape, 1), forgetful = Pond.stocked(landscape, 1)
  for _ in 0..30 {
    run_for(edit pond, 1)
    run_for(edit forgetful, 1)
    for fish in 0..forgetful.fishes.size() {
      edit body = forgetful.fishes.body(fish)
      (body.choice, body.change) = (none, none)
    }
  }

  expect pond.fishes.roster == forgetful.fishes.roster and pond.hunt == forgetful.hunt
  expect pond.fishes.swimmers.map(body => body.at) == forgetful.fishes.swimmers.map(body => body.at)
}
