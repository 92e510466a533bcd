// All the fish: the roster, with a body for each of its members and a course for each of its
// shoals.
import random { Rng }
import shading { Vec2 }
import ../rules/looks { Look }
import ../rules/roster { Roster }
import ./course { Course, new_seed }
import ./neighbors { Neighbors }
import ./swimmer { Swimmer }

pub type Population {
  pub readonly roster: Roster,
  pub swimmers: List<Swimmer> = [],
  pub courses: List<Course> = [],
}

pub fn Population.new() -> Population { Population { roster: Roster() } }

pub fn Population.size(self) -> Int { @swimmers.size }

pub fn Population.shoal_of(self, fish: Int) -> Int { @roster.members[fish].shoal }

pub fn Population.find(self, number: Int) -> Int? {
  @roster.members.find_where(member => member.number == number)
}

pub fn Population.mean_fear(self) -> F32 { @swimmers.sum(body => body.fear) / F32(max(@size(), 1)) }

pub fn Population.neighbors(self) -> Neighbors { Neighbors(@swimmers.map(body => body.at)) }

// This measures to every fish. For many places, `neighbors` is quicker.
pub fn Population.within(self, radius: F32, center: Vec2) -> List<Int> {
  var found = List<Int>()
  for fish, body in @swimmers {
    if (body.at - center).length() <= radius { found.push(fish) }
  }

  found
}

pub fn Population.pour(edit self, look: Look, at: Vec2, heading: Vec2, edit rng: Rng) {
  shoal = @roster.pour(look)
  @swimmers.push(Swimmer {
    at,
    heading,
    length: swimmer.length_of(look.build),
    stroke: F32(rng.below(6)),
  })

  @set_course(shoal, Course(at, heading, 1, new_seed(edit rng)))
}

pub fn Population.consider(edit self, fish: Int, other: Int) {
  edit body = @swimmers[fish]
  verdict = @roster.consider(fish, other, body.whole_fear())
  body.remember(verdict)
  if verdict.is_to_go() { body.behind = @courses[other].entry_for(body.at) }
}

// Makes these fish a shoal of their own, on this course.
pub fn Population.split_off(edit self, parted: [Int], take laid: Course) {
  for fish in parted { @swimmers[fish].behind = laid.entry_for(@swimmers[fish].at) }
  shoal = @roster.split_off(parted)
  @set_course(shoal, laid)
}

pub fn Population.remove_eaten(edit self, fish: Int) {
  @roster.remove_eaten(fish)
  _ = @swimmers.swap_remove(fish)
}

fn Population.set_course(edit self, shoal: Int, take laid: Course) {
  if shoal == @courses.size { @courses.push(laid) } else { @courses[shoal] = laid }
}

// How many fish a shoal has, with their mean place and their mean fear.
pub data Summary { size: Int, center: Vec2 = Vec2.zero(), fear: F32 = 0 }

// There's one for each of the roster's shoals, including the empty ones.
pub fn Population.summaries(self) -> List<Summary> {
  var summaries = @roster.shoals.map(counted => Summary { size: counted.size })
  for fish, body in @swimmers {
    edit summary = summaries[@shoal_of(fish)]
    summary.center += body.at / F32(summary.size)
    summary.fear += body.fear / F32(summary.size)
  }

  summaries
}
