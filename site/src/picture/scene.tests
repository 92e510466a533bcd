import test_tabs { BrowserTab, TestColor, css, wait }
import ../viewing { open_undrawn_pond }

with test_tabs

const change_view = "See as the pike does"

// These are on the ribbon of the pearls, and around it.
fn ribbon_in(tab: BrowserTab) -> List<TestColor> {
  List.filled_by(9, k => tab.color_at(css("canvas"), 230.0, 368.0 + F64(k - 4) * 6.0))
}

test "a view that's chosen in a pause has its own ribbons" {
  set_time_limit(12m)
  (plain, as_pike) = (open_undrawn_pond(), open_undrawn_pond())
  wait(58s)
  as_pike.click(change_view)
  for tab in [plain, as_pike] { tab.set_gpu_drawing(true) }
  wait(3500ms)
  for tab in [plain, as_pike] { tab.click("Pause") }
  wait(100ms)
  (colored, dark) = (ribbon_in(plain), ribbon_in(as_pike))
  expect colored != dark
  for tab in [plain, as_pike] { tab.click(change_view) }
  wait(50ms)

  water = plain.color_at(css("canvas"), 230.0, 368.0)
  expect (water.r - 32).abs() <= 10 and (water.g - 62).abs() <= 10 and (water.b - 83).abs() <= 10
  expect ribbon_in(plain) == dark and ribbon_in(as_pike) == colored
}
