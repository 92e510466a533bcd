import test_tabs { css, wait }
import ../helpers/tabs { counts_shown, open_empty_pond, open_pond, open_undrawn_pond, skip }
import ../helpers/touching { aim_of }

with test_tabs

test "the keyboard can pour, change tools and open the help" {
  set_time_limit(12m)
  tab = open_pond()
  tab.click("Empty the pond")
  tab.press("3")
  expect tab.attribute("Feed", "aria-pressed") == "true"
  tab.press("1")
  for _ in 0..4 { tab.press_in(css("canvas"), "right") }
  tab.press("space")
  skip(tab, 1s)
  expect counts_shown(tab)[0] == "4 fish"
  expect (tab.bounding_box(css(".aim")).x + 11.0 - 576.0).abs() < 1.0

  tab.press("?")
  expect tab.is_visible("Things to try")
  tab.click("Back to the pond")
  expect not tab.is_visible("Things to try")
}

test "the arrows stop the aim at the edge of the window" {
  set_time_limit(12m)
  tab = open_undrawn_pond()
  tab.focus(css("canvas"))
  for _ in 0..30 { tab.press("left") }
  expect aim_of(tab) == (0, 300)
  tab.press("right")
  expect aim_of(tab) == (24, 300)
}

test "holding P leaves the pond paused" {
  set_time_limit(12m)
  tab = open_empty_pond()
  tab.key_down("p")
  tab.key_repeat("p")
  expect tab.is_visible("Play")
}

test "no shortcut does more when its key is held" {
  set_time_limit(12m)
  tab = open_empty_pond()

  // This puts away the tooltip of the button that was clicked.
  tab.hover(css("canvas"))
  tab.focus(css("canvas"))
  wait(1s)
  for command in commands {
    tab.key_down(command.keys)
    pressed_once = tab.screen()
    tab.key_repeat(command.keys)
    tab.key_up(command.keys)
    expect tab.screen() == pressed_once
  }
}
