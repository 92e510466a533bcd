// What the viewer has chosen. What they do on the water is in touches.stet.
import ../picture/views { View }
import ../pond/bucket { Bucket }
import ./touches

pub type Tool = pour | lead | feed | follow

pub type Restart = empty | stocked

pub var tool = Tool.pour
pub var chosen_bucket = Bucket {}
pub var chosen_view = View.plain
pub var is_paused = false
pub var is_help_open = false

// This waits until the pond takes it.
var restart: Restart? = none

pub fn choose_tool(chosen: Tool) {
  if chosen != @tool { touches.end_gesture() }
  @tool = chosen
}

pub fn choose_bucket(chosen: Bucket) { @chosen_bucket = chosen }
pub fn change_view() { @chosen_view = @chosen_view.other() }
pub fn toggle_pause() { @is_paused = not @is_paused }
pub fn unpause() { @is_paused = false }
pub fn show_help(is_open: Bool) { @is_help_open = is_open }
pub fn take_restart() -> Restart? { @restart.take() }

pub fn ask_to_restart(kind: Restart) {
  @restart = kind
  touches.forget_picks()
}
