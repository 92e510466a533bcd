// What the viewer pours fish from.
import random { Rng }
import ../rules/looks { Build, Coat, Look }

// Where a coat or a build is none, the fish are assorted.
pub data Bucket { coat: Coat? = none, build: Build? = none }

pub fn Bucket.scoop(self, edit rng: Rng) -> Look {
  Look {
    coat: @coat else Coat.all[rng.below(Coat.all.size)],
    build: @build else Build.all[rng.below(Build.all.size)],
  }
}
