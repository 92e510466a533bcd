// Shoals meet, and their fish choose between them.
import random { Rng }
import shading { mix, smoothstep }
import ./neighbors { Neighbors }
import ./population { Population, keeps_every_fish, moves_no_fish }

// A fish can judge another shoal when one of that shoal's fish is this near.
const sight: F32 = 13

pub fn compare_shoals(
  edit fishes: Population,
  nearby: Neighbors,
  edit rng: Rng,
  seconds: F32,
  carried: Int? = none,
) {
  proved require is_up_to_date(nearby, fishes)

  // A fish only weighs up a shoal that it can see, and not by way of a fish that's being carried.
  claim before Population.consider(now, fish, shoal) {
    any stranger in 0..now.size() {
      now.shoal_of(stranger) == shoal
        and carried != stranger
        and (now.swimmers[stranger].at - now.swimmers[fish].at).length_squared() <= 13 * 13
    }
  }

  claim before Population.consider(_, fish, _) { carried != fish }
  claim keeps_every_fish(old fishes.roster, fishes.roster) and moves_no_fish(old fishes, fishes)

  for fish in 0..fishes.size() {
    if carried == fish { continue }
    if not rng.chance(glances_per_second(fishes, fish) * seconds) { continue }
    strangers = nearby.within(sight, fishes.swimmers[fish].at)
      .filter(other => carried != other and fishes.shoal_of(other) != fishes.shoal_of(fish))
    if rng.choice(strangers) is some(stranger) { fishes.consider(fish, fishes.shoal_of(stranger)) }
  }
}

pub spec fn is_up_to_date(nearby: Neighbors, fishes: Population) -> Bool {
  nearby.places.size == fishes.size()
    and every fish, body in fishes.swimmers { identical(nearby.places[fish], body.at) }
}

// A fish that's frightened or short of company keeps looking around. A contented one seldom does,
// which is why the pond sorts quickly and blends slowly.
fn glances_per_second(fishes: Population, fish: Int) -> F32 {
  loneliness = smoothstep(12, 1, F32(fishes.roster.shoals[fishes.shoal_of(fish)].size))
  mix(0.08, 1.2, max(fishes.swimmers[fish].fear, loneliness))
}
