// The keyboard.
import shading { vec2 }
import widgets/shortcuts { Command, Listener }
import ./controls { Tool }
import ./touches

pub type Shortcut = choose(Tool) | change_view | pause | help

pub const commands: List<Command<Shortcut>> = [
  Command { id: :choose(:pour), label: "Pour in fish", keys: "1" },
  Command { id: :choose(:lead), label: "Lead the pike", keys: "2" },
  Command { id: :choose(:feed), label: "Scatter food", keys: "3" },
  Command { id: :choose(:follow), label: "Follow a fish", keys: "4" },
  Command { id: :change_view, label: "See as the pike does", keys: "e" },
  Command { id: :pause, label: "Pause or play", keys: "p" },
  Command { id: :help, label: "Show this help", keys: "?" },
]

var listener = Listener()

pub fn press_anywhere(event: KeyEvent) {
  shortcut = @listener.press(event, commands) else return
  if event.repeat { return }
  match shortcut {
    :choose(tool) => controls.choose_tool(tool)
    :change_view => controls.change_view()
    :pause => controls.toggle_pause()
    :help => controls.show_help(true)
  }
}

// While the water has the focus, the arrows and Space stand in for a pointer.
pub fn press_on_water(event: KeyEvent) {
  match event.key {
    "ArrowLeft" => touches.nudge_aim(vec2(-1, 0))
    "ArrowRight" => touches.nudge_aim(vec2(1, 0))
    "ArrowUp" => touches.nudge_aim(vec2(0, -1))
    "ArrowDown" => touches.nudge_aim(vec2(0, 1))
    " " => touches.press(:space_bar)
    else => return
  }

  event.prevent_default()
}
