// Shoals come apart. A split goes only by where the fish are, and never by how they look.
import random { Rng }
import shading { Vec2, mix, smoothstep }
import ./course { new_seed }
import ./population { Population }

// A shoal that's too large to hold together soon forks. Fear holds a larger one together.
pub fn fork_large_shoals(edit fishes: Population, edit rng: Rng, seconds: F32) {
  for shoal, summary in fishes.summaries() {
    largest = mix(75, 150, smoothstep(0.05, 0.4, summary.fear))
    if F32(summary.size) > largest and rng.chance(0.3 * seconds) {
      cut(edit fishes, shoal, summary.center, fishes.courses[shoal].heading, edit rng)
    }
  }
}

// Cuts a shoal along a line, and the two parts veer away from it. A line that misses does nothing.
pub fn cut(edit fishes: Population, shoal: Int, through: Vec2, along: Vec2, edit rng: Rng) {
  rightward = along.perpendicular()
  var left = List<Int>(), right = List<Int>()
  for fish, body in fishes.swimmers {
    if fishes.shoal_of(fish) != shoal { continue }
    if (body.at - through).dot(rightward) > 0 { right.push(fish) } else { left.push(fish) }
  }

  if left.is_empty() or right.is_empty() { return }
  branch_off(edit fishes, left, rightward * -1, edit rng)
  branch_off(edit fishes, right, rightward, edit rng)
}

// The foremost of these fish leads the others away.
fn branch_off(edit fishes: Population, parted: [Int], veer: Vec2, edit rng: Rng) {
  leader = parted.min_by(fish => fishes.swimmers[fish].behind) else return
  branch = fishes.courses[fishes.shoal_of(leader)].branch(
    fishes.swimmers[leader].behind,
    veer,
    new_seed(edit rng),
  )
  fishes.split_off(parted, branch)
}
