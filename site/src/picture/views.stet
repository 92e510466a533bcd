// The two ways to look at the pond.

pub type View = plain | pike_eyes

pub fn View.other(self) -> View {
  if self == :plain { :pike_eyes } else { :plain }
}
