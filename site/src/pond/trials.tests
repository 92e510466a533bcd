import ./geometry { Shore }
import ./pond { Pond }

// This is 160 units by 100.
pub const landscape = Shore(1.6)

const steps_per_second = 30
pub const step_seconds: F32 = 1.0 / F32(steps_per_second)

pub fn run_for(edit pond: Pond, seconds: Int) {
  for _ in 0..seconds * steps_per_second { pond.step(step_seconds) }
}

pub fn shoal_sizes(pond: Pond) -> List<Int> {
  pond.fishes.roster.shoals.map(counted => counted.size).filter(size => size > 0).sorted()
}

pub fn frighten_all(edit pond: Pond, fear: F32) {
  for fish in 0..pond.fishes.size() { pond.fishes.body(fish).fear = fear }
}

pub fn keep_pike_resting(edit pond: Pond) { pond.hunt.pike.mood_seconds_left = 1e6 }

pub fn stop_windfalls(edit pond: Pond) { pond.seconds_to_windfall = 1e6 }
