import shading { vec2 }
import test_tabs { BrowserTab, css, wait }
import ../helpers/tabs { open_empty_pond, open_pond, open_undrawn_pond }
import ../helpers/touching { press_at, tap_at }

with test_tabs

const tools: List<(Tool, Text)> = [
  (:pour, "Pour"), (:lead, "Pike"), (:feed, "Feed"), (:follow, "Follow"),
]

// This chooses each tool in turn.
fn tools_with_hints(tab: BrowserTab) -> List<Tool> {
  var hinted = List<Tool>()
  for (tool, button) in tools {
    tab.click(button)
    hints = tab.texts(css(".hint"))
    expect hints.is_empty() or hints == [hint_for(tool)]
    if not hints.is_empty() { hinted.push(tool) }
  }

  hinted
}

test "a tool's hint goes once that tool is used on the water, and only a reload brings it back" {
  set_time_limit(12m)
  tab = open_empty_pond()
  for k, (_, button) in tools {
    expect tools_with_hints(tab) == Tool.all[k..]
    tab.click(button)
    tap_at(tab, vec2(0, 0))
    wait(100ms)
  }

  tab.click("Start again")
  wait(300ms)
  expect tools_with_hints(tab).is_empty()

  tab.reload()
  tab.set_gpu_drawing(false)
  expect tools_with_hints(tab) == Tool.all[..]
}

test "Space uses a tool too, and so does a change of tools in mid-touch, except to Follow" {
  set_time_limit(12m)
  tab = open_empty_pond()
  tab.focus(css("canvas"))
  tab.key_down("space")
  for key in ["3", "4"] {
    wait(100ms)
    tab.press(key)
  }

  wait(100ms)
  tab.key_up("space")
  expect tools_with_hints(tab) == [:lead, :follow]
}

test "a full pond says so when Pour is chosen, after its hint has gone and with its pickers folded" {
  set_time_limit(12m)
  tab = open_undrawn_pond()

  // Food keeps the pike at home.
  tab.click("Feed")
  tap_at(tab, vec2(0, 0))
  wait(100ms)
  tab.click("Pour")
  press_at(tab, vec2(0, 0))
  wait(1s)
  expect tab.count(css(".hint")) == 0
  wait(16s)
  tab.pointer_up()
  expect tab.is_visible("900 fish") and tab.texts(css(".hint")) == ["The pond is full."]

  tab.click("Fold the coat and size pickers")
  expect tab.texts(css(".hint")) == ["The pond is full."]
  tab.click("Feed")
  expect tab.count(css(".hint")) == 0
}

test "Follow's hint and the help both tell of carrying" {
  set_time_limit(12m)
  tab = open_undrawn_pond()
  tab.click("Follow")
  expect tab.texts(css(".hint"))
    == ["Touch a fish to see how it chooses, or drag it to another shoal."]
  tab.click("How it works")
  expect tab.has_text(css(".help"), "drag a fish to carry it")
}

test "on a phone, every button is in the window and clear of the panel" {
  set_time_limit(12m)
  tab = open_pond()
  tab.resize(360, 640)
  panel = tab.bounding_box(css(".panel"))
  for box in tab.bounding_boxes(css(".toolbar button")) {
    expect box.x >= 0.0 and box.x + box.width <= 360.0 and not box.overlaps(panel)
  }
}

test "the note on the pike's view shows for as long as that view does" {
  set_time_limit(12m)
  tab = open_empty_pond()
  tab.click("See as the pike does")
  tap_at(tab, vec2(0, 0))
  wait(1s)
  expect tab.texts(css(".hint"))
    == ["To the pike, the brightest fish are those least like their shoal."]
  tab.click("See as the pike does")
  expect tab.count(css(".hint")) == 0
}
