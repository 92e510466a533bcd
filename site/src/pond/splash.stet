// A ring of ripples, which spreads from anything that breaks the surface.
import shading { Vec2, sqrt }
import ../rules/looks { Look }

// `radius` is how far it will get. `caught` is the fish that the pike took there, if any.
pub data Splash { at: Vec2, radius: F32, caught: Look? = none, age: F32 = 0 }

// This runs from 0 to 1, when the ripples have died away.
pub fn Splash.progress(self) -> F32 { @age / (0.6 * sqrt(@radius)) }

pub fn spread(edit splashes: List<Splash>, seconds: F32) {
  for edit ring in splashes { ring.age += seconds }
  splashes.retain(ring => ring.progress() < 1)
}
