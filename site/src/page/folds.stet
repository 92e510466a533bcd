// The parts of the page that the viewer can fold to one line, to see more of the water.
import icons { Icon }

pub table Part | label: Str {
  panel        | "the panel"
  card         | "the fish's card"
  pickers      | "the coat and size pickers"
}

// This is kept here so that a part stays folded when it goes and comes back.
var folded = Set<Part>()

pub fn is_open(part: Part) -> Bool { not @folded.has(part) }

fn toggle(part: Part) {
  if is_open(part) { _ = @folded.add(part) } else { _ = @folded.swap_remove(part) }
}

pub view FoldButton(part: Part) {
  // The pickers fold down toward the bottom of the window, and the others up toward its top.
  points_up = is_open(part) != (part == :pickers)

  <button
    class="ghost icon small fold"
    aria-label={if is_open(part) { "Fold {part.label}" } else { "Unfold {part.label}" }}
    on.click={toggle(part)}
  >
    <Icon name={if points_up { icons.chevron_up } else { icons.chevron_down }}/>
  </button>
}
