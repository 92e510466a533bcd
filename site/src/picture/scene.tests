import test_tabs { BrowserTab, TestColor, css, wait }
import ../helpers/tabs { open_undrawn_pond }

with test_tabs

const change_view = "See as the pike does"

// These are on the ribbon of the pearls, and around it.
fn ribbon_in(tab: BrowserTab) -> List<TestColor> {
  List.filled_by(9, k => tab.color_at(css("canvas"), 230.0, 368.0 + F64(k - 4) * 6.0))
}

test "a view that's chosen in a pause has its own ribbons" {
  set_time_limit(48m)
  (plain, as_pike) = (open_undrawn_pond(), open_undrawn_pond())
  wait(58s)
  as_pike.click(change_view)

  // Drawing is slow, and most of a ribbon is laid in its last two seconds.
  wait(1500ms)
  for tab in [plain, as_pike] { tab.set_gpu_drawing(true) }
  wait(2s)
  for tab in [plain, as_pike] { tab.click("Pause") }
  wait(100ms)
  (colored, dark) = (ribbon_in(plain), ribbon_in(as_pike))
  expect colored != dark
  for tab in [plain, as_pike] { tab.click(change_view) }
  wait(50ms)

  water = plain.color_at(css("canvas"), 230.0, 368.0)
  expect (water.r - 32).abs() <= 10 and (water.g - 62).abs() <= 10 and (water.b - 83).abs() <= 10
  expect ribbon_in(plain) == dark and ribbon_in(as_pike) == colored
}

// These are across the whole of a window of 320 by 200.
fn colors_in(tab: BrowserTab) -> List<TestColor> {
  List.filled_by(30, k => tab.color_at(css("canvas"), F64(k * 61 % 320), F64(k * 37 % 200)))
}

test "whenever the view is changed, the picture is that of a pond that always had that view" {
  set_time_limit(48m)
  (plain, as_pike, changing) = (open_undrawn_pond(), open_undrawn_pond(), open_undrawn_pond())
  tabs = [plain, as_pike, changing]
  for tab in tabs { tab.resize(320, 200) }
  as_pike.press("e")
  wait(20s)
  for tab in tabs { tab.set_gpu_drawing(true) }
  wait(300ms)

  // The view changes each way in a moving pond, a paused one and a new one.
  var has_pike_eyes = false
  for step in ["wait", "wait", "Pause", "wait", "Play", "Pause", "Start again", "Play"] {
    if step != "wait" {
      for tab in tabs { tab.fire_event(step, "click") }
    }

    wait(50ms)
    changing.press("e")
    has_pike_eyes = not has_pike_eyes
    wait(50ms)
    expect colors_in(changing) == colors_in(if has_pike_eyes { as_pike } else { plain })
  }

  expect colors_in(plain) != colors_in(as_pike)
}
