// No gesture zooms the page, since on the water there'd be none to zoom out again.
import test_tabs { BrowserTab, css, role, wait }
import ../helpers/tabs { fish_counted, open_paused_phone }

with test_tabs

// Spreads two fingers along the line at `y`, and says whether that zoomed the page. They start on
// `target`, and the places are the window's. A test's tab undoes a zoom as the fingers lift, so
// this looks before they do.
fn spread_zooms(tab: BrowserTab, target: Str, y: F64, from: (F64, F64), to: (F64, F64)) -> Bool {
  box = tab.bounding_box(target)
  tab.finger_down(target, from.0 - box.x, y - box.y)
  tab.finger_down(target, from.1 - box.x, y - box.y, finger: 2)
  tab.finger_move(target, to.0 - box.x, y - box.y)
  tab.finger_move(target, to.1 - box.x, y - box.y, finger: 2)
  has_zoomed = tab.bounding_box(target) != box
  for finger in [1, 2] { tab.finger_up(finger: finger) }
  has_zoomed
}

fn expect_undisturbed(tab: BrowserTab) {
  for box in tab.bounding_boxes(css(".toolbar button")) {
    expect 0.0 <= box.x <= 390.0 - box.width and 0.0 <= box.y <= 844.0 - box.height
  }

  expect fish_counted(tab) == 495 and tab.is_visible("Play")
}

test "spreading two fingers on the help leaves every tool in view, and the pond as it was" {
  set_time_limit(12m)
  tab = open_paused_phone()
  tab.tap("How it works")
  wait(500ms)
  expect not spread_zooms(tab, css(".help"), 120.0, (170.0, 330.0), (20.0, 384.0))
  tab.tap("Back to the pond")
  expect_undisturbed(tab)
}

test "a spread or a double tap on the buttons leaves every tool in view, and the pond as it was" {
  set_time_limit(12m)
  tab = open_paused_phone()
  tray = tab.bounding_box(role(:group, "Tool"))
  (x, y) = (tray.x + tray.width / 2.0, tray.y + tray.height / 2.0)
  expect not spread_zooms(tab, css(".toolbar"), y, (x - 30.0, x + 30.0), (5.0, 384.0))
  for _ in 0..2 { tab.tap("Feed") }
  expect_undisturbed(tab)
}

test "one finger scrolls the help to its end, and pours on the water" {
  set_time_limit(12m)
  tab = open_paused_phone()
  tab.tap("How it works")
  wait(500ms)
  last_line = css(".help .stack > :last-child")
  expect tab.bounding_box(last_line).y > 844.0
  for way in [-600.0, 600.0] {
    for _ in 0..3 {
      tab.finger_down(css(".help"), 170.0, 400.0 - way / 2.0)
      tab.finger_move(css(".help"), 170.0, 400.0 + way / 2.0)
      tab.finger_up()
    }

    box = tab.bounding_box(last_line)
    expect (box.y + box.height <= 844.0) == (way < 0.0)
  }

  tab.tap("Back to the pond")
  tab.finger_down(css("canvas"), 195.0, 420.0)
  expect fish_counted(tab) > 495
}

// Tries a spread on each of `parts` that isn't close to one already tried, and at the window's top
// and bottom. This returns the places where the page zoomed.
fn places_that_zoom(tab: BrowserTab, target: Str, parts: Str) -> List<(F64, F64)> {
  middles =
    tab.bounding_boxes(parts).map(box => (box.x + box.width / 2.0, box.y + box.height / 2.0))
  var places: List<(F64, F64)> = [(195.0, 2.0), (195.0, 842.0)]
  for (x, y) in middles {
    is_new = places.all(((near_x, near_y)) => (x - near_x).abs() + (y - near_y).abs() > 70.0)
    if is_new and 10.0 < x < 380.0 and 0.0 < y < 844.0 { places.push((x, y)) }
  }

  places.filter(((x, y)) => spread_zooms(tab, target, y, (x - 4.0, x + 4.0), (1.0, 389.0)))
}

test "no part of any screen can be zoomed" {
  set_time_limit(12m)
  tab = open_paused_phone()
  screen = each("help", "waiting", "pond")
  if screen == "help" { tab.tap("How it works") }
  if screen == "waiting" { tab.lose_gpu(missing_for: 1h) }
  wait(500ms)
  (target, parts) = if screen == "help" {
    (css(".help"), css(".help *"))
  } else {
    (css("body"), css("body *"))
  }

  expect places_that_zoom(tab, target, parts) == []
}
