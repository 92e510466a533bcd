// Whose a touch is, and what the pond hears of it. Touches with Follow are in following.tests.
import shading { Vec2, vec2 }
import test_tabs { BrowserTab, css, wait }
import ../helpers/colors { coat_of, colors_around }
import ../helpers/tabs {
  counts_shown, fish_counted, open_empty_pond, open_undrawn_pond, pause_after, skip,
}
import ../helpers/touching { aim_of, point_at, press_at, tap_at }

with test_tabs

type Means = finger(Int) | mouse | space_bar

fn put_down(tab: BrowserTab, means: Means, x: F64) {
  match means {
    :finger(finger) => tab.finger_down(css("canvas"), x, 300.0, finger: finger)
    :mouse => {
      tab.point_at(css("canvas"), x, 300.0)
      tab.pointer_down()
    }
    :space_bar => tab.key_down("space")
  }
}

// Moves 48 pixels to the right of `x`.
fn slide(tab: BrowserTab, means: Means, x: F64) {
  match means {
    :finger(finger) => tab.finger_move(css("canvas"), x + 48.0, 300.0, finger: finger)
    :mouse => tab.point_at(css("canvas"), x + 48.0, 300.0)
    :space_bar => for _ in 0..2 { tab.press("right") }
  }
}

fn take_off(tab: BrowserTab, means: Means) {
  match means {
    :finger(finger) => tab.finger_up(finger: finger)
    :mouse => tab.pointer_up()
    :space_bar => tab.key_up("space")
  }
}

fn expect_to_pour_until_lifted(tab: BrowserTab, holder: Means, other: Means) {
  put_down(tab, holder, 400.0)
  aimed = tab.attribute(css(".aim"), "style")
  put_down(tab, other, 800.0)
  take_off(tab, other)
  expect tab.attribute(css(".aim"), "style") == aimed
  while_held = fish_counted(tab)
  expect fish_counted(tab) > while_held

  take_off(tab, holder)
  once_lifted = fish_counted(tab)
  expect fish_counted(tab) == once_lifted
}

test "a touch lasts until whatever began it lets go, and no other pointer takes it over" {
  set_time_limit(12m)
  tab = open_empty_pond()

  // A finger doesn't need the water to have the focus.
  expect_to_pour_until_lifted(tab, :finger(1), :finger(2))
  tab.focus(css("canvas"))
  for holder in [Means.finger(1), :mouse, :space_bar] {
    for other in [Means.finger(2), :mouse, :space_bar].filter(means => means != holder) {
      expect_to_pour_until_lifted(tab, holder, other)
    }
  }
}

test "with every tool, a touch is moved by what began it and by nothing else" {
  set_time_limit(12m)
  tab = open_empty_pond()
  for tool in ["Pour", "Pike", "Feed", "Follow"] {
    tab.click(tool)
    tab.focus(css("canvas"))
    for holder in [Means.finger(1), :mouse, :space_bar] {
      tab.point_at(css("canvas"), 400.0, 300.0)
      put_down(tab, holder, 400.0)
      for other in [Means.finger(2), :mouse, :space_bar].filter(means => means != holder) {
        put_down(tab, other, 800.0)
        slide(tab, other, 800.0)
        take_off(tab, other)
        expect aim_of(tab) == (400, 300)
      }

      slide(tab, holder, 400.0)
      expect aim_of(tab) == (448, 300)
      take_off(tab, holder)
    }
  }
}

test "a touch is cancelled when the water loses the focus, whatever began it" {
  set_time_limit(12m)
  tab = open_empty_pond()
  for holder in [Means.finger(1), :mouse, :space_bar] {
    before = fish_counted(tab)
    tab.focus(css("canvas"))
    put_down(tab, holder, 400.0)
    tab.focus("Feed")
    once_cancelled = fish_counted(tab)
    expect fish_counted(tab) == once_cancelled == before + 4
    tab.focus(css("canvas"))
    take_off(tab, holder)
  }
}

test "a tap picks the fish that it was on, though the pointer moves on before the next frame" {
  set_time_limit(12m)
  tab = open_empty_pond()
  tap_at(tab, vec2(20, -10))
  wait(100ms)
  tab.click("Follow")
  tap_at(tab, vec2(20, -10))
  tab.point_at(css("canvas"), 800.0, 300.0)
  wait(500ms)
  expect tab.count(css(".portrait")) == 1
}

test "a tap has the tool, the bucket and the place that it was made with" {
  set_time_limit(12m)
  tab = open_empty_pond()
  tab.click("Coral")
  tab.click("Large")
  tap_at(tab, vec2(20, -10))
  match each("Feed", "Gold", "Small", "elsewhere") {
    "elsewhere" => tab.point_at(css("canvas"), 800.0, 300.0)
    button => tab.click(button)
  }

  wait(100ms)
  tab.click("Follow")
  tap_at(tab, vec2(20, -10))
  expect fish_counted(tab) == 4 and tab.has_text(css(".portrait h2"), "a large coral")
}

test "taps with Pour don't pile up while the GPU is away" {
  set_time_limit(12m)
  tab = open_empty_pond()
  tab.lose_gpu(missing_for: 1s)
  wait(100ms)
  for _ in 0..3 { tap_at(tab, vec2(0, 20)) }
  wait(3300ms)
  expect counts_shown(tab)[0] == "4 fish"
}

test "the arrows move a stream that Space is pouring, and the mouse doesn't" {
  set_time_limit(12m)
  tab = open_empty_pond()
  for button in ["Coral", "Large"] { tab.click(button) }
  point_at(tab, vec2(0, 0))
  tab.focus(css("canvas"))
  tab.key_down("space")
  point_at(tab, vec2(50, -10))
  skip(tab, 600ms)
  expect has_corals(tab, vec2(0, 0)) and not has_corals(tab, vec2(50, -10))

  for _ in 0..10 { tab.press("left") }
  skip(tab, 600ms)
  expect has_corals(tab, vec2(-40, 0)) and not has_corals(tab, vec2(50, -10))
}

fn has_corals(tab: BrowserTab, at: Vec2) -> Bool {
  colors_around(tab, at, 4, 32).any(color => coat_of(color) == :coral)
}

test "a right click isn't a touch" {
  set_time_limit(12m)
  tab = open_undrawn_pond()
  pause_after(tab, 1s)
  tab.right_click(css("canvas"))
  expect fish_counted(tab) == 495 and tab.is_visible("Play")
  expect tab.texts(css(".hint")) == ["Hold on the water to pour in fish."]
}

test "a pause stops a stream that's held, and it pours again when the pond plays" {
  set_time_limit(12m)
  tab = open_empty_pond()
  press_at(tab, vec2(0, 0))
  wait(1s)
  tab.press("p")
  at_pause = fish_counted(tab)
  always(() => counts_shown(tab)[0] == "{at_pause} fish", () => wait(2s))
  tab.press("p")
  expect fish_counted(tab) > at_pause
}
