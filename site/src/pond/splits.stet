// Shoals come apart. A split goes only by where the fish are, and never by how they look.
import random { Rng }
import shading { Vec2, mix, smoothstep }
import ./course { new_seed }
import ./population { Population, has_split_off, keeps_every_fish, moves_no_fish }

// A shoal that's too large to hold together soon forks. Fear holds a larger one together.
pub fn fork_large_shoals(edit fishes: Population, edit rng: Rng, seconds: F32) {
  claim keeps_every_fish(old fishes.roster, fishes.roster) and fishes.size() == old fishes.size()
  claim moves_no_fish(old fishes, fishes)

  for shoal, summary in fishes.summaries() {
    largest = mix(75, 150, smoothstep(0.05, 0.4, summary.fear))
    if F32(summary.size) > largest and rng.chance(0.3 * seconds) {
      cut(edit fishes, shoal, summary.center, fishes.courses[shoal].heading, edit rng)
    }
  }
}

// Cuts a shoal along a line, and the two parts veer away from it. A line that misses does nothing.
pub fn cut(edit fishes: Population, shoal: Int, through: Vec2, along: Vec2, edit rng: Rng) {
  claim is_cut(old fishes, fishes, shoal, through, along) and moves_no_fish(old fishes, fishes)

  rightward = along.perpendicular()
  var left = List<Int>(), right = List<Int>()
  for fish, body in fishes.swimmers {
    invariant every other: Int {
      is_seen = 0 <= other < fish and fishes.shoal_of(other) == shoal
      right.has(other) == (is_seen and is_right_of(fishes.swimmers[other].at, through, along))
        and left.has(other) == (is_seen and not right.has(other))
    }

    if fishes.shoal_of(fish) != shoal { continue }
    if (body.at - through).dot(rightward) > 0 { right.push(fish) } else { left.push(fish) }
  }

  if left.is_empty() or right.is_empty() { return }
  branch_off(edit fishes, left, rightward * -1, edit rng)
  branch_off(edit fishes, right, rightward, edit rng)
}

// Two fish are together just if they were before, and the line didn't part them within that shoal.
pub spec fn is_cut(
  before: Population,
  after: Population,
  shoal: Int,
  through: Vec2,
  along: Vec2,
) -> Bool {
  after.size() == before.size()
    and keeps_every_fish(before.roster, after.roster)
    and every one in 0..before.size() {
      every other in 0..before.size() {
        is_parted = before.shoal_of(one) == shoal
          and is_right_of(before.swimmers[one].at, through, along)
            != is_right_of(before.swimmers[other].at, through, along)
        (after.shoal_of(one) == after.shoal_of(other))
          == (before.shoal_of(one) == before.shoal_of(other) and not is_parted)
      }
    }
}

spec fn is_right_of(at: Vec2, through: Vec2, along: Vec2) -> Bool {
  (at - through).dot(along.perpendicular()) > 0
}

// The foremost of these fish leads the others away.
fn branch_off(edit fishes: Population, parted: [Int], veer: Vec2, edit rng: Rng) {
  proved require fishes.are_together(parted)
  claim has_split_off(old fishes, fishes, parted) and moves_no_fish(old fishes, fishes)

  leader = parted.min_by(fish => fishes.swimmers[fish].behind) else return
  branch = fishes.courses[fishes.shoal_of(leader)].branch(
    fishes.swimmers[leader].behind,
    veer,
    new_seed(edit rng),
  )
  fishes.split_off(parted, branch)
}
