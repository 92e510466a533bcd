// Which fish is in which shoal. Other modules can only change a Roster through these methods, so
// its rules hold however the fish swim.
import ./looks { Build, Coat, Look }
import ./risk { Fear, Risk, Verdict }
import ./tally { Tally }

// `number` counts the fish in the order that they were poured, and is never used again. `shoal` is
// a position in the roster's shoals.
pub data Member { number: Int, look: Look, shoal: Int }

// The methods name a fish by its position in `members`. A shoal that has lost its last fish stays
// in `shoals` until a new one takes its place.
pub type Roster {
  pub readonly members: List<Member> = [],
  pub readonly shoals: List<Tally> = [],
  pub readonly poured: Int = 0,
  pub readonly eaten: Int = 0,
}
  // Every fish that was poured is either swimming or eaten.
  claim @poured == @members.size + @eaten
  // No two fish have the same number, so none is listed twice.
  claim every member in @members { member.number <= @poured }
  claim every fish, one in @members {
    every twin, other in @members { fish == twin or one.number != other.number }
  }
  // Every fish is in one shoal, and the shoals add up to all the fish.
  claim every member in @members { 0 <= member.shoal < @shoals.size }
  claim @shoals.sum(counted => counted.size) == @members.size
  // Each shoal's tally is what you'd get by counting its fish afresh.
  claim every shoal in 0..@shoals.size { is_true_count(@shoals[shoal], @members, shoal) }

spec fn is_true_count(counted: Tally, members: [Member], shoal: Int) -> Bool {
  counted.size == members.count(member => member.shoal == shoal)
    and every coat: Coat {
      counted.of_coat(coat)
        == members.count(member => member.shoal == shoal and member.look.coat == coat)
    }
    and every build: Build {
      counted.of_build(build)
        == members.count(member => member.shoal == shoal and member.look.build == build)
    }
}

pub fn Roster.new() -> Roster { Roster {} }

// The rest of a fish's shoal.
pub fn Roster.companions_of(self, fish: Int) -> Tally {
  member = @members[fish]
  @shoals[member.shoal].minus(member.look)
}

// How much a fish stands out in its own shoal.
pub fn Roster.oddness_of(self, fish: Int) -> Int {
  @companions_of(fish).oddness_of(@members[fish].look)
}

pub fn Roster.risk_of(self, fish: Int, fear: Fear) -> Risk {
  claim result.total()
    == 4000 / @shoals[@members[fish].shoal].size + 4 * @oddness_of(fish) * fear / 100

  risk.judge(@members[fish].look, @companions_of(fish), fear)
}

// A new fish starts as a shoal of one, which this returns.
pub fn Roster.pour(edit self, look: Look) -> Int {
  claim @members == old @members + [Member { number: @poured, look, shoal: result }]
  claim @shoals[result].size == 1 and @eaten == old @eaten

  shoal = @find_empty_shoal()
  @poured += 1
  @members.push(Member { number: @poured, look, shoal })
  @shoals[shoal] = @shoals[shoal].plus(look)
  shoal
}

// A fish compares another shoal with its own, and goes over if that one is safer. Two shoals have
// merged when the last fish of one has gone over, so no fish is ever merged against its will.
pub fn Roster.consider(edit self, fish: Int, other: Int, fear: Fear) -> Verdict {
  require 0 <= fish < @members.size and other != @members[fish].shoal

  claim result.stay == old @risk_of(fish, fear)
  claim result.go == old risk.judge(@members[fish].look, @shoals[other], fear)
  claim if result.go.total() < result.stay.total() {
    has_moved(old self, self, [fish], other)
  } else {
    identical(self, old self)
  }

  // A fish that has gone over really is safer, and has either more company or a better disguise.
  claim if @members[fish].shoal == other {
    @risk_of(fish, fear).total() < old @risk_of(fish, fear).total()
      and (@companions_of(fish).size > old @companions_of(fish).size
        or @oddness_of(fish) < old @oddness_of(fish))
  }

  go = risk.judge(@members[fish].look, @shoals[other], fear)
  verdict = Verdict { stay: @risk_of(fish, fear), go }
  if verdict.is_to_go() { @move(fish, other) }
  verdict
}

// These fish have been cut off from the rest, and become a new shoal, which this returns.
pub fn Roster.split_off(edit self, parted: [Int]) -> Int {
  claim has_moved(old self, self, parted, result)

  // So a split can't slip a fish into a shoal that it hasn't judged.
  claim every member in old @members { member.shoal != result }

  shoal = @find_empty_shoal()
  for fish in parted { @move(fish, shoal) }
  shoal
}

// Those fish are now in that shoal, and nothing else about any fish has changed.
pub spec fn has_moved(before: Roster, after: Roster, moved: [Int], shoal: Int) -> Bool {
  after.members.size == before.members.size
    and after.eaten == before.eaten
    and every fish in 0..before.members.size {
      after.members[fish]
        == if moved.has(fish) {
          Member { ..before.members[fish], shoal }
        } else {
          before.members[fish]
        }
    }
}

// The last fish takes the position of the one that's eaten.
pub fn Roster.remove_eaten(edit self, fish: Int) {
  claim @eaten == old @eaten + 1 and @poured == old @poured
  claim every other in 0..@members.size {
    @members[other] == (old @members)[if other == fish { @members.size } else { other }]
  }

  member = @members.swap_remove(fish)
  @shoals[member.shoal] = @shoals[member.shoal].minus(member.look)
  @eaten += 1
}

// The fish that the pike would strike at. Of two that stand out equally, it takes the earlier.
pub fn Roster.most_conspicuous(self, in_reach: [Int]) -> Int? {
  require in_reach.all(fish => 0 <= fish < @members.size)

  claim (result is none) == in_reach.is_empty()
  claim if result is some(prey) {
    in_reach.has(prey) and every fish in in_reach { @oddness_of(fish) <= @oddness_of(prey) }
  }

  in_reach.max_by(fish => @oddness_of(fish))
}

fn Roster.move(edit self, fish: Int, to: Int) {
  claim has_moved(old self, self, [fish], to) and @shoals.size == old @shoals.size

  (from, look) = (@members[fish].shoal, @members[fish].look)
  @shoals[from] = @shoals[from].minus(look)
  @shoals[to] = @shoals[to].plus(look)
  @members[fish].shoal = to
}

fn Roster.find_empty_shoal(edit self) -> Int {
  claim 0 <= result < @shoals.size and @shoals[result].size == 0
  claim @members == old @members and @eaten == old @eaten

  if @shoals.find_where(counted => counted.size == 0) is some(shoal) { return shoal }
  @shoals.push(Tally {})
  @shoals.size - 1
}
