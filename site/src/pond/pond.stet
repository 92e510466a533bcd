// The whole simulation. It knows nothing of the GPU or the page.
import math { tau }
import random { Rng }
import shading { Vec2, direction }
import ../rules/looks { Look }
import ../rules/record { Record }
import ../rules/sorting
import ./bucket { Bucket }
import ./feeding { Crumb }
import ./following { Grip, carried_position, is_carried, leaves_carried_fish }
import ./fright
import ./geometry { Shore, random_heading, random_place_near }
import ./hunt { Hunt }
import ./hunt_rules
import ./meetings
import ./nursery { Nursery }
import ./population { Population, keeps_every_fish, moves_no_fish }
import ./splash { Splash }
import ./splits
import ./swimming { Surroundings }

const capacity = 900
const landing_speed: F32 = 20
const first_shoals = 9
const first_shoal_size = 55

// following.stet has the rules for `followed_number` and `grip`.
pub type Pond {
  pub readonly shore: Shore,
  pub fishes: Population,
  pub hunt: Hunt,
  pub rng: Rng,
  fry: Nursery = Nursery(),
  pub splashes: List<Splash> = [],
  pub crumbs: List<Crumb> = [],
  pub seconds_to_windfall: F32 = 3,
  pub followed_number: Int? = none,
  pub grip: Grip = :open,
  pub time: F64 = 0,
}

pub fn Pond.empty(shore: Shore, seed: Int) -> Pond {
  claim result.hunt.record == Record {} and result.records_all_eaten()

  Pond { shore, fishes: Population(), hunt: Hunt(shore), rng: random.new(seed) }
}

// A pond with a ring of shoals, each of them well mixed.
pub fn Pond.stocked(shore: Shore, seed: Int) -> Pond {
  claim result.hunt.record == Record {} and result.records_all_eaten()

  var pond = Pond.empty(shore, seed)
  for k in 0..first_shoals {
    outward = direction(F32(k) / F32(first_shoals) * tau)
    distance: F32 = if k % 3 == 0 { 0.14 } else { 0.3 }
    assorted = List.filled_by(first_shoal_size, _ => Bucket {}.scoop(edit pond.rng))
    pond.add_shoal(assorted, outward * shore.size * distance, outward.perpendicular())
  }

  pond
}

// Gives the pond a new shape. Everything in it keeps its place in the window.
pub fn Pond.reshape(edit self, shore: Shore) {
  // Nothing is left on land, even before the next step.
  claim identical(@shore, shore) and not shore.is_land(@hunt.pike.spine[0])
  claim every body in @fishes.swimmers { not shore.is_land(body.at) }
  claim every crumb in @crumbs { not shore.is_land(crumb.at) }

  // Every fish stays in its shoal, and a stalk or a strike keeps to its fish.
  claim identical(@fishes.roster, old @fishes.roster) and identical(@hunt.jaws, old @hunt.jaws)
  claim @hunt.record == old @hunt.record

  stretch = shore.size / @shore.size
  @shore = shore
  @grip.stretch(stretch)
  for edit ring in @splashes { ring.at *= stretch }
  for edit crumb in @crumbs { crumb.at = shore.keep_inside(crumb.at * stretch, 0) }
  for fish in 0..@fishes.size() {
    edit body = @fishes.body(fish)
    body.at = shore.keep_inside(body.at * stretch, 0)
  }

  @hunt.pike.slide_to(shore.keep_inside(@hunt.pike.snout() * stretch, 0))
}

// The rows of the record add up to all the fish that have been eaten.
pub spec fn Pond.records_all_eaten(self) -> Bool {
  @hunt.record.stood_out.eaten + @hunt.record.blended_in.eaten == @fishes.roster.eaten
}

pub fn Pond.is_full(self) -> Bool { @fishes.size() >= capacity }

pub fn Pond.is_calm(self) -> Bool {
  not @hunt.pike.is_hunting and @fishes.swimmers.all(body => body.whole_fear() == 0)
}

// Drops in one fish, if there's room.
pub fn Pond.pour(edit self, look: Look, near: Vec2) {
  claim @fishes.size() == old @fishes.size() + (if old @fishes.size() < 900 { 1 } else { 0 })

  if @is_full() { return }
  (at, heading) = (@shore.keep_inside(near, 3), random_heading(edit @rng))
  @fishes.pour(look, at, heading, edit @rng)
  @fishes.body(@fishes.size() - 1).speed = landing_speed
  @splashes.push(Splash { at, radius: 9 })
}

pub fn Pond.drop_crumb(edit self, near: Vec2) {
  if @crumbs.size == feeding.max_crumbs { _ = @crumbs.remove(0) }
  at = @shore.keep_inside(near, 6)
  @crumbs.push(Crumb { at })
  @splashes.push(Splash { at, radius: 3.5 })
}

pub fn Pond.add_shoal(edit self, newcomers: [Look], center: Vec2, heading: Vec2) {
  @fishes.pour_shoal(newcomers, center, heading, edit @rng)
}

pub fn Pond.percent_sorted(self) -> Int? { sorting.percent_sorted(@fishes.roster.shoals) }

// Moves everything on by one short step. The page uses 1/60 of a second.
pub fn Pond.step(edit self, seconds: F32) {
  // The pike's rules hold of the pond as a whole step leaves it, which is how it's drawn.
  claim hunt_rules.marks_at_once(old @hunt, @hunt, @fishes)
  claim hunt_rules.keeps_time(old @hunt, @hunt, seconds)
  claim hunt_rules.keeps_to_oddest_prey(old @hunt, @hunt, old @fishes, @fishes, seconds)
  claim hunt_rules.takes_no_other_fish(old @hunt, old @fishes, @fishes)
  claim not @shore.is_land(@hunt.pike.spine[0])

  // The pond isn't overfilled, and the record misses no fish that's eaten.
  claim if old @fishes.size() <= 900 { @fishes.size() <= 900 }
  claim if old @records_all_eaten() { @records_all_eaten() }

  // A carried fish stays where it's held, and weighs up no shoal.
  claim identical(@grip, old @grip) and @followed_number == old @followed_number
  claim before Population.consider(_, fish, _) { not is_carried(old self, fish) }
  claim leaves_carried_fish(old self, self)

  // Nor does any fish weigh up a shoal by way of it.
  claim before Population.consider(now, fish, shoal) {
    any stranger in 0..now.size() {
      now.shoal_of(stranger) == shoal
        and not is_carried(old self, stranger)
        and (now.swimmers[stranger].at - now.swimmers[fish].at).length_squared() <= 13 * 13
    }
  }

  @pass_time(seconds)
  if not @hunt.pike.is_hunting {
    @drop_windfall(seconds)
    @hatch(seconds)
  }

  @let_fish_act(seconds)

  // This comes last, so that the pike goes by where the fish have got to.
  @let_pike_act(seconds)
}

fn Pond.let_fish_act(edit self, seconds: F32) {
  claim keeps_every_fish(old @fishes.roster, @fishes.roster)
  claim leaves_carried_fish(old self, self)

  (nearby, carried) = (@fishes.neighbors(), carried_position(self))
  feeding.nibble(edit @fishes, nearby, edit @crumbs, edit @splashes)
  meetings.compare_shoals(edit @fishes, nearby, edit @rng, seconds, carried: carried)
  splits.fork_large_shoals(edit @fishes, edit @rng, seconds)

  around = Surroundings { nearby, shore: @shore, hunter: @hunt.pike, crumbs: @crumbs }
  swimming.steer_shoals(edit @fishes, around, seconds)
  swimming.move_fish(edit @fishes, around, seconds, carried: carried)
}

fn Pond.let_pike_act(edit self, seconds: F32) {
  // Each fish but the prey keeps its position, unless it was last and has taken the prey's.
  claim every fish, member in old @fishes.roster.members {
    if old @hunt.jaws is :striking(prey, _, _) {
      now_at = if fish == @fishes.size() { prey } else { fish }
      fish == prey or @fishes.roster.members[now_at].number == member.number
    } else {
      @fishes.roster.members[fish].number == member.number
    }
  }

  claim if old @records_all_eaten() { @records_all_eaten() }
  claim hunt_rules.takes_no_other_fish(old @hunt, old @fishes, @fishes)
  claim leaves_carried_fish(old self, self)

  ring = @hunt.step(edit @fishes, @shore, edit @rng, seconds) else return
  @splashes.push(ring)
  if ring.caught is some(look) { @fry.note_loss(look) }
}

fn Pond.pass_time(edit self, seconds: F32) {
  claim moves_no_fish(old @fishes, @fishes)

  @time += seconds
  splash.spread(edit @splashes, seconds)
  feeding.drift(edit @crumbs, @shore, seconds)
  for fish in 0..@fishes.size() {
    edit body = @fishes.body(fish)
    body.pass_time(seconds)
    fright.update_fear(edit body, @hunt.pike, seconds)
  }
}

// Now and then the wind blows in some food, so the fish feed even if nobody feeds them.
fn Pond.drop_windfall(edit self, seconds: F32) {
  @seconds_to_windfall -= seconds
  if @seconds_to_windfall > 0 { return }
  @seconds_to_windfall = 11
  center = random_place_near(Vec2.zero(), 0.36, edit @rng) * @shore.size
  for _ in 0..14 {
    at = random_place_near(center, 9, edit @rng)
    @drop_crumb(at)
  }
}

// A young fish comes out of the weeds, which grow along the shore.
fn Pond.hatch(edit self, seconds: F32) {
  claim keeps_every_fish(old @fishes.roster, @fishes.roster) and moves_no_fish(old @fishes, @fishes)

  look = @fry.hatch(seconds) else return
  beyond_shore = random_heading(edit @rng) * @shore.size
  @pour(look, beyond_shore)
}
