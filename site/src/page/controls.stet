// What the viewer has chosen, and what their pointer is doing.
import shading { Vec2, saturate, vec2 }
import ../picture/views { View }
import ../pond/bucket { Bucket }
import ../pond/geometry { Shore }
import ../pond/hand { Tool, Touch }
import ./aim { Aim, Toucher }

pub type Restart = empty | stocked

// The controls as they were at one moment of a touch.
data Press { tool: Tool, bucket: Bucket, pointer: Vec2 }

// What the pond has to be told of a touch. Only Follow needs each move, and the very place where
// the touch ended.
type Gesture = pressed(Press) | dragged(Press) | ended

pub var tool = Tool.pour
pub var chosen_bucket = Bucket {}
pub var is_paused = false
pub var chosen_view = View.plain
pub var is_help_open = false
pub var used_tools = Set<Tool>()
pub var pointer = Aim()

// These wait until the pond takes them, so a tap or a drag between two frames isn't lost.
var gestures = List<Gesture>()
var restart: Restart? = none

pub fn choose_tool(chosen: Tool) {
  if chosen != @tool and @pointer.held_by is not none { @gestures.push(:ended) }
  @tool = chosen
}

pub fn choose_bucket(chosen: Bucket) { @chosen_bucket = chosen }
pub fn toggle_pause() { @is_paused = not @is_paused }
pub fn change_view() { @chosen_view = @chosen_view.other() }
pub fn show_help(is_open: Bool) { @is_help_open = is_open }
pub fn take_restart() -> Restart? { @restart.take() }

// A press that was meant for a fish of this pond mustn't pick out one of the next.
pub fn ask_to_restart(kind: Restart) {
  @restart = kind
  @gestures.retain(gesture => gesture is not :pressed(Press { tool: :follow, .. }))
}

pub fn point(event: PointerEvent) {
  to = vec2(F32(event.x / max(event.width, 1.0)), F32(event.y / max(event.height, 1.0)))
  move_pointer(:pointer(event.id), to)
}

pub fn nudge_pointer(way: Vec2) {
  move_pointer(:space_bar, (@pointer.at + way * 0.025).map(saturate))
}

fn move_pointer(toucher: Toucher, to: Vec2) {
  if not @pointer.move(toucher, to) { return }
  if is_held_with_follow() { @gestures.push(:dragged(current_press())) }
}

fn is_held_with_follow() -> Bool { @pointer.held_by is not none and @tool == :follow }

// A fish can be picked out and carried in a paused pond. The other tools need it moving, so they
// set it going.
pub fn press(toucher: Toucher) {
  if not @pointer.press(toucher) { return }

  // Taps of the other tools don't pile up while the pond waits for its GPU.
  @gestures.retain(gesture => gesture is not :pressed(Press { tool: :pour | :lead | :feed, .. }))
  @gestures.push(:pressed(current_press()))
  if @tool != :follow { @is_paused = false }
}

pub fn release(toucher: Toucher) {
  if @pointer.lift(toucher) and @tool == :follow { @gestures.push(:ended) }
}

// Water that has lost the focus may never hear a touch lift, so the touch is cancelled.
pub fn release_all() {
  if @pointer.held_by is some(holder) { release(holder) }
}

// What the touch has done since the last step, in order, with none where it was off the water.
pub fn take_touches(shore: Shore) -> List<Touch?> {
  if not @gestures.is_empty() {
    return replace(edit @gestures, []).map(gesture => take_gesture(gesture, shore))
  }

  // A key can change the tool in mid-touch, but Follow only acts on a press or a move.
  if is_held_with_follow() { return [] }
  if @is_paused or @pointer.held_by is none { return [none] }
  note_use(@tool)
  [current_press().touch_on(shore)]
}

fn take_gesture(gesture: Gesture, shore: Shore) -> Touch? {
  match gesture {
    :pressed(made) => {
      note_use(made.tool)
      made.touch_on(shore, is_new: true)
    }
    :dragged(moved) => moved.touch_on(shore)
    :ended => none
  }
}

fn note_use(used: Tool) {
  if not @used_tools.has(used) { _ = @used_tools.add(used) }
}

fn current_press() -> Press {
  Press { tool: @tool, bucket: @chosen_bucket, pointer: @pointer.at }
}

fn Press.touch_on(self, shore: Shore, is_new: Bool = false) -> Touch {
  Touch { tool: @tool, at: shore.place_at(@pointer), is_new, bucket: @bucket }
}
