// All the fish: the roster, with a body for each of its members and a course for each of its
// shoals.
import random { Rng }
import shading { Vec2 }
import ../rules/looks { Look }
import ../rules/risk
import ../rules/roster { Member, Roster, has_moved }
import ./course { Course, new_seed }
import ./geometry { random_place_near }
import ./neighbors { Neighbors }
import ./swimmer { Swimmer }

pub type Population {
  pub readonly roster: Roster,
  pub readonly swimmers: List<Swimmer> = [],
  pub readonly courses: List<Course> = [],
}
  // Each member has one body, and each shoal has one course.
  claim @swimmers.size == @roster.members.size
  claim @courses.size == @roster.shoals.size
  // Until one is eaten, every fish keeps its position, its number and its look.
  claim every pub method except [remove_eaten, body, course] {
    keeps_every_fish(old @roster, @roster)
  }
  // Only a fish's own choice brings strangers together.
  claim every pub method except [consider, remove_eaten, body, course] {
    gives_no_new_companions(old @roster, @roster)
  }

spec fn is_same_fish(one: Member, other: Member) -> Bool {
  one.number == other.number and one.look == other.look
}

pub spec fn keeps_every_fish(before: Roster, after: Roster) -> Bool {
  after.members.size >= before.members.size
    and after.eaten == before.eaten
    and every fish, member in before.members { is_same_fish(member, after.members[fish]) }
}

// Each fish that was there before is now only with fish that it was with then.
pub spec fn gives_no_new_companions(before: Roster, after: Roster) -> Bool {
  every fish, one in after.members {
    every companion, other in after.members {
      if fish < before.members.size and one.shoal == other.shoal {
        companion < before.members.size
          and before.members[fish].shoal == before.members[companion].shoal
      }
    }
  }
}

// Each fish that was there before is in the same place.
pub spec fn moves_no_fish(before: Population, after: Population) -> Bool {
  after.size() >= before.size()
    and every fish, body in before.swimmers { identical(after.swimmers[fish].at, body.at) }
}

pub fn Population.new() -> Population { Population { roster: Roster() } }

pub fn Population.size(self) -> Int { @swimmers.size }

pub fn Population.shoal_of(self, fish: Int) -> Int { @roster.members[fish].shoal }

// Other modules can change a body or a course through these, but can't add or remove one.
pub fn Population.body(self, fish: Int) -> edit Swimmer { @swimmers[fish] }

pub fn Population.course(self, shoal: Int) -> edit Course { @courses[shoal] }

pub fn Population.find(self, number: Int) -> Int? {
  @roster.members.find_where(member => member.number == number)
}

pub fn Population.mean_fear(self) -> F32 { @swimmers.sum(body => body.fear) / F32(max(@size(), 1)) }

pub fn Population.neighbors(self) -> Neighbors {
  claim result.places.size == @size()
  claim every fish, body in @swimmers { identical(result.places[fish], body.at) }

  Neighbors(@swimmers.map(body => body.at))
}

// This measures to every fish. For many places, `neighbors` is quicker.
pub fn Population.within(self, radius: F32, center: Vec2) -> List<Int> {
  claim every fish: Int {
    result.has(fish) == (0 <= fish < @size() and (@swimmers[fish].at - center).length() <= radius)
  }

  claim every later in 0..result.size {
    every earlier in 0..later { result[earlier] < result[later] }
  }

  var found = List<Int>()
  for fish, body in @swimmers {
    if (body.at - center).length() <= radius { found.push(fish) }
  }

  found
}

pub fn Population.nearest(self, radius: F32, center: Vec2, other_than: Int? = none) -> Int? {
  claim every fish in 0..@size() {
    if other_than != fish and @distance(fish, center) <= radius {
      result is some(found) and @distance(found, center) <= @distance(fish, center)
    }
  }

  claim if result is some(found) {
    0 <= found < @size() and other_than != found and @distance(found, center) <= radius
  }

  others = @within(radius, center).filter(fish => other_than != fish)
  others.min_by(fish => (@swimmers[fish].at - center).length())
}

pub spec fn Population.distance(self, fish: Int, from: Vec2) -> F32 {
  (@swimmers[fish].at - from).length()
}

pub fn Population.pour(edit self, look: Look, at: Vec2, heading: Vec2, edit rng: Rng) {
  // The new fish is alone, and the others keep their bodies and their courses.
  spec newcomer = old @size()
  claim @size() == newcomer + 1 and @roster.members[newcomer].look == look
  claim @roster.shoals[@shoal_of(newcomer)].size == 1
  claim identical(@swimmers[..@swimmers.size - 1], old @swimmers[..])
  claim every fish in 0..newcomer { identical(@course_of(fish), (old self).course_of(fish)) }

  shoal = @roster.pour(look)
  @swimmers.push(Swimmer {
    at,
    heading,
    length: swimmer.length_of(look.build),
    stroke: F32(rng.below(6)),
  })

  set_course(edit @courses, shoal, Course(at, heading, 1, new_seed(edit rng)))
}

// Pours in fish that arrive as one shoal.
pub fn Population.pour_shoal(
  edit self,
  newcomers: [Look],
  center: Vec2,
  heading: Vec2,
  edit rng: Rng,
) {
  first = @size()
  for look in newcomers {
    at = random_place_near(center, 10, edit rng)
    @pour(look, at, heading, edit rng)
  }

  laid = Course(center, heading, newcomers.size, new_seed(edit rng))
  @form_shoal(List.filled_by(newcomers.size, k => first + k), laid)
}

pub fn Population.consider(edit self, fish: Int, other: Int) {
  // It judges by its own look and its own fear, and no other fish moves.
  spec fear = old @swimmers[fish].whole_fear()
  spec stay = old @roster.risk_of(fish, fear)
  spec go = old risk.judge(@roster.members[fish].look, @roster.shoals[other], fear)
  claim if go.total() < stay.total() {
    has_moved(old @roster, @roster, [fish], other)
  } else {
    identical(@roster, old @roster)
  }

  // Whatever it chose before, this is now its latest choice, and no other fish's.
  claim @swimmers[fish].choice is some(latest)
    and latest.verdict.stay == stay
    and latest.verdict.go == go
    and latest.age == 0
  claim every bystander, body in old @swimmers {
    bystander == fish or identical(@swimmers[bystander], body)
  }

  // It remembers a change of sides when it really makes one, and staying doesn't make it forget.
  claim if @shoal_of(fish) == old @shoal_of(fish) {
    identical(@swimmers[fish].change, old @swimmers[fish].change)
  } else {
    identical(@swimmers[fish].change, @swimmers[fish].choice)
  }

  edit body = @swimmers[fish]
  verdict = @roster.consider(fish, other, body.whole_fear())
  body.remember(verdict)
  if verdict.is_to_go() { body.behind = @courses[other].entry_for(body.at) }
}

// Makes some of a shoal's fish a shoal of their own, on this course.
pub fn Population.split_off(edit self, parted: [Int], take laid: Course) {
  proved require @are_together(parted)
  claim has_split_off(old self, self, parted) and moves_no_fish(old self, self)
  claim every fish in 0..@size() {
    identical(@course_of(fish), if parted.has(fish) { laid } else { (old self).course_of(fish) })
  }

  @form_shoal(parted, laid)
}

spec fn Population.course_of(self, fish: Int) -> Course {
  require 0 <= fish < @size()

  @courses[@shoal_of(fish)]
}

pub spec fn Population.are_together(self, group: [Int]) -> Bool {
  (every fish in group { 0 <= fish < @size() })
    and every fish in group { @shoal_of(fish) == @shoal_of(group[0]) }
}

// Those fish are now a shoal by themselves, and the rest are where they were.
pub spec fn has_split_off(before: Population, after: Population, parted: [Int]) -> Bool {
  after.size() == before.size()
    and keeps_every_fish(before.roster, after.roster)
    and every fish in 0..before.size() {
      if parted.has(fish) {
        every other in 0..before.size() {
          (after.shoal_of(other) == after.shoal_of(fish)) == parted.has(other)
        }
      } else {
        after.shoal_of(fish) == before.shoal_of(fish)
      }
    }
}

// This could put strangers together, so it's private.
fn Population.form_shoal(edit self, parted: [Int], take laid: Course) {
  for fish in parted { @swimmers[fish].behind = laid.entry_for(@swimmers[fish].at) }
  shoal = @roster.split_off(parted)
  set_course(edit @courses, shoal, laid)
}

pub fn Population.remove_eaten(edit self, fish: Int) {
  // Every other fish is still there, with the body that it had.
  claim @size() == old @size() - 1
  claim every other in 0..@size() {
    was_at = if other == fish { @size() } else { other }
    @roster.members[other] == (old @roster.members)[was_at]
      and identical(@swimmers[other], (old @swimmers)[was_at])
  }

  @roster.remove_eaten(fish)
  _ = @swimmers.swap_remove(fish)
}

// That fish has been eaten, and the last has its position. The rest keep theirs.
pub spec fn loses_only(before: Roster, after: Roster, lost: Int) -> Bool {
  0 <= lost < before.members.size
    and after.members.size == before.members.size - 1
    and after.eaten == before.eaten + 1
    and every fish, member in after.members {
      is_same_fish(member, before.members[if fish == lost { after.members.size } else { fish }])
    }
}

fn set_course(edit courses: List<Course>, shoal: Int, take laid: Course) {
  if shoal == courses.size { courses.push(laid) } else { courses[shoal] = laid }
}

// How many fish a shoal has, with their mean place and their mean fear.
pub data Summary { size: Int, center: Vec2 = Vec2.zero(), fear: F32 = 0 }

// There's one for each of the roster's shoals, including the empty ones.
pub fn Population.summaries(self) -> List<Summary> {
  var summaries = @roster.shoals.map(counted => Summary { size: counted.size })
  for fish, body in @swimmers {
    edit summary = summaries[@shoal_of(fish)]
    summary.center += body.at / F32(summary.size)
    summary.fear += body.fear / F32(summary.size)
  }

  summaries
}
