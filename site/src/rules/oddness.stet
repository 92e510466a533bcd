// A proof that the oddness which the roster works out from its tallies is what you'd get by holding
// a fish up against each of its companions. None of this is built into the page.
import ./looks { Build, Look }
import ./roster { Member, Roster }

spec fn contrast(one: Look, other: Look) -> Int {
  (if one.coat == other.coat { 0 } else { 750 }) + 125 * (Int(one.build) - Int(other.build)).abs()
}

// A fish has no contrast with itself, so it needn't be left out.
spec fn total_contrast(members: [Member], own: Member) -> Int {
  members.sum(other => if other.shoal == own.shoal { contrast(own.look, other.look) } else { 0 })
}

pub proof fn oddness_is_mean_contrast(fishes: Roster, fish: Int) {
  require 0 <= fish < fishes.members.size

  spec own = fishes.members[fish]
  spec companions = fishes.members.count(member => member.shoal == own.shoal) - 1
  claim fishes.oddness_of(fish)
    == if companions == 0 { 1000 } else { total_contrast(fishes.members, own) / companions }

  contrast_adds_up(fishes.members, own)
}

// The same goes for the oddness that a fish expects to have in a shoal that it's thinking of
// joining.
pub proof fn expected_oddness_is_mean_contrast(fishes: Roster, fish: Int, other: Int) {
  require 0 <= fish < fishes.members.size and 0 <= other < fishes.shoals.size

  spec joined = Member { ..fishes.members[fish], shoal: other }
  spec companions = fishes.members.count(member => member.shoal == other)
  claim fishes.shoals[other].oddness_of(joined.look)
    == if companions == 0 { 1000 } else { total_contrast(fishes.members, joined) / companions }

  contrast_adds_up(fishes.members, joined)
}

proof fn contrast_adds_up(members: [Member], own: Member) {
  claim total_contrast(members, own)
    == 750 * (
      members.count(member => member.shoal == own.shoal)
        - members.count(member => member.shoal == own.shoal and member.look.coat == own.look.coat)
    )
      + contrast_from(:small, members, own)
      + contrast_from(:medium, members, own)
      + contrast_from(:large, members, own)

  if members.size > 0 { contrast_adds_up(members[..members.size - 1], own) }
}

spec fn contrast_from(build: Build, members: [Member], own: Member) -> Int {
  count = members.count(member => member.shoal == own.shoal and member.look.build == build)
  match (Int(build) - Int(own.look.build)).abs() {
    0 => 0
    1 => 125 * count
    else => 250 * count
  }
}
