// Helpers for tests that make a pond of their own, with no page.
import shading { vec2 }
import ../rules/looks { Coat, Look }
import ../rules/samples { medium_azure, medium_gold }
import ./geometry { Shore }
import ./hunt { Jaws }
import ./pond { Pond }

// This is 160 units by 100.
pub const landscape = Shore(1.6)

// This is the page's step, written out again so that a slip in app.stet can't change the tests too.
pub const page_step: F32 = 1.0 / 60.0

// Most tests take steps that are twice as long, which makes them twice as quick.
pub const long_step: F32 = 1.0 / 30.0

pub fn run_for(edit pond: Pond, seconds: Int) {
  for _ in 0..seconds * 30 { pond.step(long_step) }
}

// Takes the steps that the page would take in this time.
pub fn run_as_page(edit pond: Pond, time: Duration) {
  for _ in 0..time.ms() * 60 / 1000 { pond.step(page_step) }
}

// The pond that the page has after this time, in a window of 960 by 600 that nobody has touched.
pub fn page_pond(time: Duration, seed: Int = 1) -> Pond {
  var pond = Pond.stocked(landscape, seed)
  run_as_page(edit pond, time)
  pond
}

pub fn shoal_sizes(pond: Pond) -> List<Int> {
  pond.fishes.roster.shoals.map(counted => counted.size).filter(size => size > 0).sorted()
}

pub fn frighten_all(edit pond: Pond, fear: F32) {
  for fish in 0..pond.fishes.size() { pond.fishes.body(fish).fear = fear }
}

pub fn keep_pike_resting(edit pond: Pond) { pond.hunt.pike.mood_seconds_left = 1e6 }

fn stop_windfalls(edit pond: Pond) { pond.seconds_to_windfall = 1e6 }

// An empty pond, where the pike won't come out and no food will blow in.
pub fn calm_pond(seed: Int = 1, shore: Shore = landscape) -> Pond {
  var pond = Pond.empty(shore, seed)
  keep_pike_resting(edit pond)
  stop_windfalls(edit pond)
  pond
}

// The first fish is gold, and is followed. It belongs with 19 azures, but has strayed to a shoal
// of nine golds, which is too far off for the two shoals to meet by themselves.
pub fn gold_among_azures() -> Pond {
  var pond = Pond.empty(landscape, 1)
  pond.add_shoal([medium_gold] + List.filled(19, medium_azure), vec2(-60, -30), vec2(-1, 0))
  pond.add_shoal(List.filled(9, medium_gold), vec2(60, 30), vec2(1, 0))
  pond.fishes.body(0).at = vec2(60, 30)
  stop_windfalls(edit pond)
  pond.followed_number = 1
  pond
}

// At full fear, the first fish weighs up the shoal where the others of this coat are.
pub fn meet(edit pond: Pond, coat: Coat) {
  stranger = pond.fishes.roster.members.last_where(member => member.look.coat == coat)
    else panic("no fish has that coat")
  frighten_all(edit pond, 1)
  pond.fishes.consider(0, stranger.shoal)
}

// Puts a fish this far ahead of the middle of the pike's reach, and this far right of its path.
pub fn place(edit pond: Pond, fish: Int, ahead: F32, right: F32) {
  hunter = pond.hunt.pike
  pond.fishes.body(fish).at = hunter.reach_center() + vec2(ahead, right).rotate(hunter.heading)
}

// A pike that has just woken, with every fish of these shoals in its reach.
pub fn pike_among(shoals: [List<Look>], seed: Int = 1) -> Pond {
  var pond = Pond.empty(landscape, seed)
  for looks in shoals { pond.add_shoal(looks, vec2(0, 0), vec2(1, 0)) }
  for fish in 0..pond.fishes.size() { place(edit pond, fish, F32(fish % 3), F32(fish % 4) - 1.5) }

  pond.hunt.pike.lead_to(vec2(0, 0))
  pond.hunt.pike.lead_to(none)
  pond
}

// Lets the pike take this many steps, while the fish hold still.
pub fn hunt_for(edit pond: Pond, steps: Int, step: F32 = page_step) {
  for _ in 0..steps {
    _ = pond.hunt.step(edit pond.fishes, landscape, edit pond.rng, step)
  }
}

// The same, until its jaws are as wanted. This returns the number of steps.
pub fn hunt_until(edit pond: Pond, is_wanted: fn(Jaws) -> Bool, step: F32 = page_step) -> Int {
  for steps in 0..3600 {
    if is_wanted(pond.hunt.jaws) { return steps }
    hunt_for(edit pond, 1, step: step)
  }

  panic("the pike never did that")
}

// Plays out the next stalk, or the rest of this one.
pub fn finish_stalk(edit pond: Pond) -> Int {
  if pond.hunt.jaws is not :stalking(_, _) {
    _ = hunt_until(edit pond, jaws => jaws is :stalking(_, _))
  }

  hunt_until(edit pond, jaws => jaws is not :stalking(_, _))
}
