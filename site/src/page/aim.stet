// Where the viewer is pointing, and what's touching the water there.
import shading { Vec2, vec2 }

// The arrows count as the space bar, since they're what moves it.
pub type Toucher = pointer(id: Int) | space_bar

// `at` runs from (0, 0) to (1, 1) across the window. Several things may touch the water at once,
// and then only the first holds the aim.
pub type Aim { pub readonly at: Vec2, pub readonly held_by: Toucher? = none }

pub fn Aim.new() -> Aim { Aim { at: vec2(0.5, 0.5) } }

// These three return false if they did nothing.
pub fn Aim.press(edit self, toucher: Toucher) -> Bool {
  // Nothing takes over a touch.
  claim result == (old @held_by is none)
  claim identical(self, if result { Aim { ..old self, held_by: toucher } } else { old self })

  if @held_by is not none { return false }
  @held_by = toucher
  true
}

pub fn Aim.move(edit self, toucher: Toucher, to: Vec2) -> Bool {
  // Only what began a touch moves it. Between touches, anything may aim.
  claim result == (old @held_by is none or old @held_by == toucher)
  claim identical(self, if result { Aim { ..old self, at: to } } else { old self })

  if @held_by is some(holder) and holder != toucher { return false }
  @at = to
  true
}

pub fn Aim.lift(edit self, toucher: Toucher) -> Bool {
  // Only what began a touch lifts it.
  claim result == (old @held_by == toucher)
  claim identical(self, if result { Aim { ..old self, held_by: none } } else { old self })

  if @held_by != toucher { return false }
  @held_by = none
  true
}
