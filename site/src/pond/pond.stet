// The whole simulation. It knows nothing of the GPU or the page.
import math { tau }
import random { Rng }
import shading { Vec2, direction }
import ../rules/looks { Look }
import ../rules/sorting
import ./bucket { Bucket }
import ./fright
import ./geometry { Shore, random_heading, random_place_near }
import ./hunt { Hunt }
import ./meetings
import ./pike { Pike }
import ./population { Population }
import ./splash { Splash }
import ./splits
import ./swimming

const capacity = 900
const first_shoals = 9
const first_shoal_size = 55

pub data Pond {
  shore: Shore,
  fishes: Population,
  hunt: Hunt,
  rng: Rng,
  splashes: List<Splash> = [],
  time: F64 = 0,
}

pub fn Pond.empty(shore: Shore, seed: Int) -> Pond {
  Pond { shore, fishes: Population(), hunt: Hunt { pike: Pike(shore) }, rng: random.new(seed) }
}

// A pond with a ring of shoals, each of them well mixed.
pub fn Pond.stocked(shore: Shore, seed: Int) -> Pond {
  var pond = Pond.empty(shore, seed)
  for k in 0..first_shoals {
    outward = direction(F32(k) / F32(first_shoals) * tau)
    distance: F32 = if k % 3 == 0 { 0.14 } else { 0.3 }
    assorted = List.filled_by(first_shoal_size, _ => Bucket {}.scoop(edit pond.rng))
    pond.add_shoal(assorted, outward * shore.size * distance, outward.perpendicular())
  }

  pond
}

pub fn Pond.is_full(self) -> Bool { @fishes.size() >= capacity }

// Drops in one fish, if there's room.
pub fn Pond.pour(edit self, look: Look, near: Vec2) {
  if @is_full() { return }
  (at, heading) = (@shore.keep_inside(near, 3), random_heading(edit @rng))
  @fishes.pour(look, at, heading, edit @rng)
  @splashes.push(Splash { at, radius: 8 })
}

pub fn Pond.add_shoal(edit self, newcomers: [Look], center: Vec2, heading: Vec2) {
  first = @fishes.size()
  for look in newcomers {
    at = random_place_near(center, 10, edit @rng)
    @fishes.pour(look, at, heading, edit @rng)
  }

  @fishes.split_off(List.filled_by(newcomers.size, k => first + k), heading, edit @rng)
}

pub fn Pond.percent_sorted(self) -> Int? { sorting.percent_sorted(@fishes.roster.shoals) }

// Moves everything on by one short step. The page uses 1/60 of a second.
pub fn Pond.step(edit self, seconds: F32) {
  @time += seconds
  splash.spread(edit @splashes, seconds)
  for edit body in @fishes.swimmers { fright.update_fear(edit body, @hunt.pike, seconds) }

  nearby = @fishes.neighbors()
  meetings.compare_shoals(edit @fishes, nearby, edit @rng, seconds)
  splits.fork_large_shoals(edit @fishes, edit @rng, seconds)
  swimming.steer_shoals(edit @fishes, nearby, @shore, @hunt.pike, seconds)
  swimming.move_fish(edit @fishes, nearby, @shore, @hunt.pike, seconds)

  // This comes last, since eating a fish leaves `nearby` out of date.
  if @hunt.step(edit @fishes, @shore, edit @rng, seconds) is some(ring) { @splashes.push(ring) }
}
