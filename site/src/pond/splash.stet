// A ring of ripples, which spreads from anything that breaks the surface.
import shading { Vec2, sqrt }
import ../rules/looks { Coat }

// `radius` is how far it will get. If the pike caught a fish there, `scales` is what's left of it.
pub data Splash { at: Vec2, radius: F32, scales: Coat? = none, age: F32 = 0 }

// This runs from 0 to 1, when the ripples have died away.
pub fn Splash.progress(self) -> F32 { @age / (0.6 * sqrt(@radius)) }

pub fn spread(edit splashes: List<Splash>, seconds: F32) {
  for edit ring in splashes { ring.age += seconds }
  splashes.retain(ring => ring.progress() < 1)
}
