// What the viewer has chosen, and what their pointer is doing.
import shading { Vec2, saturate, vec2 }
import ../pond/bucket { Bucket }
import ../pond/geometry { Shore }
import ../pond/hand { Tool, Touch }

pub type Restart = empty | stocked

// What's touching the water. Several may be at once, and then only the first counts.
pub type Toucher = pointer(id: Int) | space_bar

// The controls as they were at one moment of a touch.
data Press { tool: Tool, bucket: Bucket, pointer: Vec2 }

pub var tool = Tool.pour
pub var chosen_bucket = Bucket {}
pub var is_paused = false
pub var has_pike_eyes = false
pub var is_help_open = false
pub var used_tools = Set<Tool>()

// This runs from (0, 0) to (1, 1) across the window.
pub var pointer: Vec2 = vec2(0.5, 0.5)
var held_by: Toucher? = none

// These wait until the pond takes them, so a tap that falls between two frames isn't lost.
var new_press: Press? = none
var restart: Restart? = none

pub fn choose_tool(chosen: Tool) { @tool = chosen }
pub fn choose_bucket(chosen: Bucket) { @chosen_bucket = chosen }
pub fn toggle_pause() { @is_paused = not @is_paused }
pub fn toggle_pike_eyes() { @has_pike_eyes = not @has_pike_eyes }
pub fn show_help(is_open: Bool) { @is_help_open = is_open }
pub fn ask_to_restart(kind: Restart) { @restart = kind }
pub fn take_restart() -> Restart? { @restart.take() }

pub fn point(event: PointerEvent) {
  if @held_by is some(:pointer(id)) and id != event.id { return }
  @pointer = vec2(F32(event.x / max(event.width, 1.0)), F32(event.y / max(event.height, 1.0)))
}

pub fn nudge_pointer(way: Vec2) { @pointer = (@pointer + way * 0.025).map(saturate) }

// A fish can be picked out of a paused pond. The other tools need it moving, so they set it going.
pub fn press(toucher: Toucher) {
  if @held_by is not none { return }
  (@held_by, @new_press) = (toucher, current_press())
  if @tool != :follow { @is_paused = false }
}

pub fn release(toucher: Toucher) {
  if @held_by == toucher { release_all() }
}

pub fn release_all() { @held_by = none }

pub fn take_touch(shore: Shore) -> Touch? {
  if @new_press.take() is some(waiting) {
    note_use(waiting.tool)
    return waiting.touch_on(shore, is_new: true)
  }

  if @is_paused or @held_by is none { return none }

  // A key can change the tool in mid-touch, but only a new press picks out a fish.
  if @tool != :follow { note_use(@tool) }
  current_press().touch_on(shore)
}

fn note_use(used: Tool) {
  if not @used_tools.has(used) { _ = @used_tools.add(used) }
}

fn current_press() -> Press {
  Press { tool: @tool, bucket: @chosen_bucket, pointer: @pointer }
}

fn Press.touch_on(self, shore: Shore, is_new: Bool = false) -> Touch {
  Touch { tool: @tool, at: shore.place_at(@pointer), is_new, bucket: @bucket }
}
