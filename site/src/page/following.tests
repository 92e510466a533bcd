// Following and carrying a fish on the page, by mouse, finger and keys.
import shading { Vec2, vec2 }
import test_tabs { BrowserTab, css, wait }
import ../helpers/colors { brightness, colors_around }
import ../helpers/tabs { counts_shown, open_empty_pond, open_undrawn_pond, pause_after, skip }
import ../helpers/touching { aim_of, pixel_of, point_at, press_at, tap_at }
import ../pond/bucket { Bucket }
import ../pond/hand { Stream }
import ../pond/pond { Pond }
import ../pond/trials { landscape, page_pond, page_step, run_as_page, shoal_sizes }

with test_tabs

// A paused pond with Follow chosen. It has a shoal of twenty small golds, and one more that's alone
// at `lone`. `beside` is 2 units from the shoal's nearest fish.
data Stage { tab: BrowserTab, lone: Vec2, beside: Vec2 }

// The test pours the same fish into a pond of its own, to learn where they are. A frame of this tab
// takes 50 ms, and has three steps.
fn set_stage() -> Stage {
  tab = open_empty_pond()
  for button in ["Gold", "Small"] { tab.click(button) }
  var pond = Pond.empty(landscape, 1)
  pond.hunt.pike.send_to_rest()
  run_as_page(edit pond, 300ms)

  golds = Stream.pour(Bucket { coat: :gold, build: :small })
  for _ in 0..5 {
    tap_at(tab, vec2(30, 0))
    wait(50ms)
    hand.apply(edit pond, :tap(golds), vec2(30, 0), page_step)
    run_as_page(edit pond, 50ms)
  }

  // A tap would pour four, so the last fish comes from a stream that's stopped after one frame.
  var trial = copy pond, frames = 0
  while shoal_sizes(trial) != [1, 20] {
    run_as_page(edit pond, 50ms)
    frames += 1
    trial = copy pond
    trial.step(page_step)
    for _ in 0..2 {
      hand.apply(edit trial, :hold(golds), vec2(-30, 0), page_step)
      trial.step(page_step)
    }
  }

  wait(50ms * frames)

  // The touch begins with Follow, and only then changes to Pour, so that it has no tap.
  tab.press("4")
  press_at(tab, vec2(-30, 0))
  tab.press("1")
  wait(50ms)
  tab.pointer_up()
  for button in ["Pause", "Follow"] { tab.click(button) }
  wait(300ms)
  expect counts_shown(tab) is ["21 fish", "2 shoals", ..]

  places = trial.fishes.swimmers.map(body => body.at)
  leftmost = places[..20].min_by(at => at.x) else panic("there are twenty")
  Stage { tab, lone: places[20], beside: leftmost - vec2(2, 0) }
}

fn expect_joined(tab: BrowserTab) {
  wait(300ms)
  expect counts_shown(tab) is ["21 fish", "1 shoal", ..]
  expect tab.texts(css(".portrait h2")) == ["No. 21, a small gold"]
  expect tab.texts(css(".portrait .figures span"))[0] == "One of 21"
  expect tab.is_visible("At its last meeting, it changed sides.")
  expect tab.is_visible("Play")
}

fn expect_alone(tab: BrowserTab) {
  wait(300ms)
  expect counts_shown(tab) is ["21 fish", "2 shoals", ..]
  expect tab.texts(css(".portrait .figures span"))[0] == "Alone"
  expect tab.is_visible("It hasn't weighed up another shoal yet.")
}

test "the mouse carries a lone fish to a shoal in a paused pond, and the picture keeps up" {
  set_time_limit(12m)
  Stage { tab, lone, beside } = set_stage()
  press_at(tab, lone)
  point_at(tab, vec2(-10, -20))
  skip(tab, 100ms)
  expect colors_around(tab, vec2(-10, -20), 3, 8).all(color => brightness(color) > 600)
  expect not colors_around(tab, lone, 3, 8).any(color => brightness(color) > 600)

  tab.set_gpu_drawing(false)
  point_at(tab, beside)
  expect_alone(tab)
  tab.pointer_up()
  expect_joined(tab)
}

test "a finger carries it until it lifts or is cancelled, whatever a second finger does" {
  set_time_limit(12m)
  Stage { tab, lone, beside } = set_stage()
  (from, to) = (pixel_of(lone), pixel_of(beside))
  tab.finger_down(css("canvas"), from.0, from.1)
  tab.finger_move(css("canvas"), to.0, to.1)
  tab.finger_down(css("canvas"), 300.0, 400.0, finger: 2)
  tab.finger_move(css("canvas"), 200.0, 400.0, finger: 2)
  tab.finger_up(finger: 2)
  expect_alone(tab)
  if each(true, false) { tab.finger_up() } else { tab.cancel_touch() }
  expect_joined(tab)
}

test "Space and the arrows carry it too" {
  set_time_limit(12m)
  Stage { tab, lone, beside } = set_stage()
  point_at(tab, lone)
  tab.focus(css("canvas"))
  tab.key_down("space")

  // An arrow moves the aim 4 units across, or 2.5 up or down.
  presses = ((beside - lone) / vec2(4, 2.5)).map(count => count.round())
  for _ in 0..presses.x.to_int_clamped() { tab.press("right") }
  for _ in 0..presses.y.abs().to_int_clamped() {
    tab.press(if presses.y < 0 { "up" } else { "down" })
  }

  tab.key_repeat("space")
  expect_alone(tab)
  tab.key_up("space")
  expect_joined(tab)
}

test "choosing another tool lets go where the fish is, and choosing Follow again doesn't" {
  set_time_limit(12m)
  Stage { tab, lone, beside } = set_stage()
  press_at(tab, lone)
  point_at(tab, beside)
  tab.press("4")
  expect_alone(tab)

  // Even going straight back to Follow doesn't keep hold of it.
  tab.press("3")
  if each(true, false) { tab.press("4") }
  point_at(tab, lone)
  expect_joined(tab)
}

test "a whole drag between two frames counts, and lets go where it ended" {
  set_time_limit(12m)
  Stage { tab, lone, beside } = set_stage()
  press_at(tab, lone)
  point_at(tab, beside)
  tab.pointer_up()
  point_at(tab, lone)
  expect_joined(tab)
}

test "a new pond ends the carrying, and that touch follows and carries no fish of it" {
  set_time_limit(12m)
  tab = open_undrawn_pond()
  pause_after(tab, 1s)
  at = page_pond(1s).fishes.swimmers[0].at
  tab.click("Follow")
  press_at(tab, at)
  point_at(tab, at + vec2(4, 0))

  // The pond may not even have heard of the press yet.
  if each(true, false) {
    wait(300ms)
    expect tab.count(css(".portrait")) == 1
  }

  // This leaves the focus on the water, so the touch goes on.
  tab.fire_event("Start again", "click")
  wait(300ms)
  point_at(tab, at + vec2(-4, 0))
  wait(300ms)
  tab.pointer_up()
  wait(300ms)
  expect counts_shown(tab) is ["495 fish", "9 shoals", ..] and tab.count(css(".portrait")) == 0
}

// A pond that's paused at 1 second, with Follow chosen. No. 21 is at (604, 290).
fn open_pond_to_follow() -> BrowserTab {
  tab = open_undrawn_pond()
  pause_after(tab, 1s)
  tab.click("Follow")
  tab
}

fn press_arrows(tab: BrowserTab, across: Str, along: Str) {
  for _ in 0..4 { tab.press(across) }
  for _ in 0..6 { tab.press(along) }
}

fn expect_21_undisturbed(tab: BrowserTab) {
  skip(tab, 300ms)
  expect tab.has_text(css(".portrait h2"), "No. 21,")
  expect tab.texts(css(".portrait .figures span"))[0] == "One of 50"
  expect tab.is_visible("It hasn't weighed up another shoal yet.")

  at = page_pond(1s).fishes.swimmers[20].at
  expect colors_around(tab, at, 3, 8).all(color => brightness(color) > 600)
}

test "neither the mouse nor a finger carries off a fish that Space is pressing" {
  set_time_limit(12m)
  tab = open_pond_to_follow()
  tab.point_at(css("canvas"), 700.0, 200.0)
  tab.focus(css("canvas"))
  press_arrows(tab, "left", "down")
  tab.key_down("space")
  if each("mouse", "finger") == "mouse" {
    tab.point_at(css("canvas"), 701.0, 200.0)
  } else {
    tab.finger_down(css("canvas"), 700.0, 200.0)
    tab.finger_up()
  }

  tab.key_up("space")
  expect_21_undisturbed(tab)

  // A click is then the mouse's own.
  tab.point_at(css("canvas"), 700.0, 200.0)
  tab.pointer_down()
  tab.pointer_up()
  wait(300ms)
  expect aim_of(tab) == (700, 200) and not tab.has_text(css(".portrait h2"), "No. 21,")
}

test "the arrows don't carry off a fish that the mouse is pressing" {
  set_time_limit(12m)
  tab = open_pond_to_follow()
  tab.point_at(css("canvas"), 604.0, 290.0)
  tab.pointer_down()
  press_arrows(tab, "right", "up")
  tab.pointer_up()
  expect_21_undisturbed(tab)
}
