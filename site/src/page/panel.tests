import shading { vec2 }
import test_tabs { css, wait }
import ../viewing { open_empty_pond, tap_at }

test "with only gold fish, the chart has a line for fear and none for sorting" with test_tabs {
  set_time_limit(12m)
  tab = open_empty_pond()
  tab.click("Gold")
  tap_at(tab, vec2(0, 0))
  wait(10s)
  expect tab.is_visible("4 fish") and tab.count(css(".history .fear")) == 1
  expect tab.count(css(".history .sorted")) == 0
}

test "a line stops at a second that has no figure, and the next starts at its own second" {
  expect lines_through([40, 50, none, none, 0, 10]).map(points_of) == ["0,60 1,50", "4,100 5,90"]
  expect lines_through([none, 30, none]).map(points_of) == ["1,70 1,70"]
}
