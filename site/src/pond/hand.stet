// What the viewer's touch does to the pond.
import random { Rng }
import shading { Vec2 }
import ./bucket { Bucket }
import ./following { is_carried }
import ./geometry { random_place_near }
import ./pond { Pond }
import ./population { keeps_every_fish }

// What goes on for as long as a touch is held.
pub type Stream = pour(Bucket) | lead | feed

// A stream has one gesture for each step, and a touch with Follow has one for each thing it does.
pub type Gesture =
  | tap(Stream)   // A stream has just been pressed.
  | hold(Stream)  // It's still held.
  | pick          // Follow has just been pressed.
  | drag          // It has moved.
  | lift          // It has just been lifted, or any touch has changed its tool.
  | idle          // Nothing is touching the water, or a pause has stopped the stream.

// `at` is the place that the viewer is aiming at, and `seconds` is the length of a step.
pub fn apply(edit pond: Pond, gesture: Gesture, at: Vec2, seconds: F32) {
  // No touch removes a fish, changes the pike's mark or its record, or overfills the pond.
  claim keeps_every_fish(old pond.fishes.roster, pond.fishes.roster)
  claim identical(pond.hunt.jaws, old pond.hunt.jaws) and pond.hunt.record == old pond.hunt.record
  claim if old pond.fishes.size() <= 900 { pond.fishes.size() <= 900 }

  // Only pouring adds one.
  claim if gesture is not :tap(:pour(_)) | :hold(:pour(_)) {
    pond.fishes.size() == old pond.fishes.size()
  }

  // No touch changes the shoal of any fish but one that was being carried.
  claim every fish in 0..old pond.fishes.size() {
    is_carried(old pond, fish) or pond.fishes.shoal_of(fish) == (old pond.fishes).shoal_of(fish)
  }

  // A grip that isn't carrying yet has the place where its own touch began.
  claim if pond.grip is :pressing(began) {
    (gesture == :pick and identical(began, at))
      or (gesture == :drag and identical(pond.grip, old pond.grip))
  }

  // Carrying only starts as a touch with Follow gets 3 units from where it began, and ends with it.
  claim (pond.grip is :carrying)
    == (gesture == :drag
      and (old pond.grip is :carrying
        or (old pond.grip is :pressing(began) and (at - began).length() >= 3)))

  claim if old pond.grip is :carrying and pond.grip is not :carrying { following.let_go called }

  // No touch moves any fish but one that it carries, which is under it or at the shore.
  claim every fish, body in old pond.fishes.swimmers {
    now_at = pond.fishes.swimmers[fish].at
    if is_carried(pond, fish) {
      identical(now_at, pond.shore.keep_inside(at, 0)) and not pond.shore.is_land(now_at)
    } else {
      identical(now_at, body.at)
    }
  }

  pond.hunt.pike.lead_to(none)
  if gesture != :drag { following.let_go(edit pond) }
  match gesture {
    :tap(stream) => run(edit pond, stream, at, seconds, is_tap: true)
    :hold(stream) => run(edit pond, stream, at, seconds)
    :pick => following.press(edit pond, at)
    :drag => following.drag_to(edit pond, at)
    :lift | :idle => {}
  }
}

fn run(edit pond: Pond, stream: Stream, at: Vec2, seconds: F32, is_tap: Bool = false) {
  match stream {
    :lead => pond.hunt.pike.lead_to(at)
    :pour(bucket) => for _ in 0..handful(is_tap, edit pond.rng, seconds) {
      near = random_place_near(at, 3, edit pond.rng)
      look = bucket.scoop(edit pond.rng)
      pond.pour(look, near)
    }
    :feed => {
      // No fish would eat with the pike about.
      pond.hunt.pike.send_to_rest()
      for _ in 0..handful(is_tap, edit pond.rng, seconds) {
        near = random_place_near(at, 7, edit pond.rng)
        pond.drop_crumb(near)
      }
    }
  }
}

// A tap drops a few things at once, and holding on drops them one by one.
fn handful(is_tap: Bool, edit rng: Rng, seconds: F32) -> Int {
  if is_tap { 4 } else if rng.chance(30 * seconds) { 1 } else { 0 }
}
