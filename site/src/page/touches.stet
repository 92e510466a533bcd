// Turns what the viewer does on the water into gestures, and keeps those until the pond takes them.
import shading { Vec2, saturate, vec2 }
import ../pond/geometry { Shore }
import ../pond/hand { Gesture, Stream }
import ./aim { Aim, Toucher }
import ./controls { Tool }

// What can happen to a touch. It's `held` at each step in which nothing else has happened.
type Event = pressed | moved | held | lifted

// `aimed_at` is a point of the window, since the pond may change shape before it takes this.
data Made { gesture: Gesture, tool: Tool, aimed_at: Vec2 }

pub var aim = Aim()
pub var used_tools = Set<Tool>()

// These wait for the next step, so a tap or a drag between two frames isn't lost.
var waiting = List<Made>()

// What an event means with the chosen tool, if anything.
fn gesture_for(event: Event) -> Gesture? {
  match controls.tool {
    :pour => stream_gesture(:pour(controls.chosen_bucket), event)
    :lead => stream_gesture(:lead, event)
    :feed => stream_gesture(:feed, event)
    :follow => follow_gesture(event)
  }
}

// A stream acts once a step, wherever the aim is then. It stops at the first step that finds it
// lifted, so even the quickest tap lasts for one.
fn stream_gesture(stream: Stream, event: Event) -> Gesture? {
  match event {
    :pressed => :tap(stream)
    :held => if controls.is_paused { :idle } else { :hold(stream) }
    :moved | :lifted => none
  }
}

// Follow needs each move, and has to let go at the very place where the touch ended.
fn follow_gesture(event: Event) -> Gesture? {
  match event {
    :pressed => :pick
    :moved => :drag
    :lifted => :lift
    :held => none
  }
}

pub fn press(toucher: Toucher) {
  if not @aim.press(toucher) { return }

  // Taps don't pile up while the pond waits for its GPU.
  @waiting.retain(made => made.gesture is not :tap(_))
  note(:pressed)

  // A stream needs the pond moving.
  if gesture_for(:pressed) is some(:tap(_)) { controls.unpause() }
}

pub fn point(event: PointerEvent) {
  to = vec2(F32(event.x / max(event.width, 1.0)), F32(event.y / max(event.height, 1.0)))
  move_aim(:pointer(event.id), to)
}

pub fn nudge_aim(way: Vec2) { move_aim(:space_bar, (@aim.at + way * 0.025).map(saturate)) }

fn move_aim(toucher: Toucher, to: Vec2) {
  if @aim.move(toucher, to) and is_touching() { note(:moved) }
}

pub fn lift(toucher: Toucher) {
  if @aim.lift(toucher) { note(:lifted) }
}

// Water that has lost the focus may never hear the touch lift, so this lifts it.
pub fn cancel() {
  if @aim.held_by is some(holder) { lift(holder) }
}

// A key can change the tool in mid-touch. The old tool lets go, and the touch goes on with the new.
pub fn end_gesture() {
  if is_touching() { @waiting.push(made_now(:lift)) }
}

// A pick that was meant for a fish of this pond mustn't find one of the next.
pub fn forget_picks() { @waiting.retain(made => made.gesture != :pick) }

// Call this once for each step. It gives what the viewer has done since the last, in order, each
// with its place in the pond.
pub fn take_gestures(shore: Shore) -> List<(Gesture, Vec2)> {
  taken = if @waiting.is_empty() { ongoing() } else { replace(edit @waiting, []) }
  for made in taken {
    is_use = made.gesture is :tap(_) | :hold(_) | :pick
    if is_use and not @used_tools.has(made.tool) { _ = @used_tools.add(made.tool) }
  }

  taken.map(made => (made.gesture, shore.place_at(made.aimed_at)))
}

// What a step gets if nothing has happened since the last.
fn ongoing() -> List<Made> {
  if not is_touching() { return [made_now(:idle)] }
  if gesture_for(:held) is some(gesture) { [made_now(gesture)] } else { [] }
}

fn is_touching() -> Bool { @aim.held_by is not none }

fn note(event: Event) {
  if gesture_for(event) is some(gesture) { @waiting.push(made_now(gesture)) }
}

fn made_now(gesture: Gesture) -> Made { Made { gesture, tool: controls.tool, aimed_at: @aim.at } }
