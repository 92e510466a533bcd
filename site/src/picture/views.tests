import shading { vec2 }
import test_tabs { BrowserTab, TestColor, css, wait }
import ../helpers/colors { color_at }
import ../helpers/tabs { open_pond, open_undrawn_pond, opening_time, skip }
import ../helpers/touching { press_at }
import ../pond/bucket { Bucket }
import ../pond/hand { Stream }
import ../pond/pond { Pond }
import ../pond/trials { landscape, page_pond, page_step, run_as_page }

with test_tabs

const change_view = "See as the pike does"

test "to the pike, a mixed shoal glows and a uniform one is dark" {
  set_time_limit(12m)
  (tab, place) = (open_pond(), vec2(20, -10))
  tab.click(change_view)
  tab.click("Pause")
  skip(tab, 100ms)
  mixed = page_pond(opening_time).fishes.swimmers[..10].map(body => color_at(tab, body.at))
  expect mixed.all(color => color.r > 170 and color.r > color.b + 60)

  tab.click("Empty the pond")
  tab.click("Coral")
  tab.click("Large")
  press_at(tab, place)
  skip(tab, 1s)
  tab.pointer_up()
  skip(tab, 3s)
  tab.click("Pause")
  skip(tab, 100ms)

  // Each skip lasts a fifth of a second more than it's asked to.
  var pond = Pond.empty(landscape, 1)
  corals = Stream.pour(Bucket { coat: :coral, build: :large })
  for k in 0..72 {
    hand.apply(edit pond, if k == 0 { :tap(corals) } else { :hold(corals) }, place, page_step)
    pond.step(page_step)
  }

  run_as_page(edit pond, 3200ms)
  uniform = pond.fishes.swimmers[..10]
  expect uniform.all(body => color_at(tab, body.at).r < 90)
  tab.click(change_view)
  skip(tab, 100ms)
  expect uniform.all(body => color_at(tab, body.at).r > 170)
}

// These are on the ribbon of the pearls, and around it.
fn ribbon_in(tab: BrowserTab) -> List<TestColor> {
  List.filled_by(9, k => tab.color_at(css("canvas"), 230.0, 368.0 + F64(k - 4) * 6.0))
}

test "a view that's chosen in a pause has its own ribbons" {
  set_time_limit(48m)
  (plain, as_pike) = (open_undrawn_pond(), open_undrawn_pond())
  wait(58s)
  as_pike.click(change_view)

  // Drawing is slow, and most of a ribbon is laid in its last two seconds.
  wait(1500ms)
  for tab in [plain, as_pike] { tab.set_gpu_drawing(true) }
  wait(2s)
  for tab in [plain, as_pike] { tab.click("Pause") }
  wait(100ms)
  (colored, dark) = (ribbon_in(plain), ribbon_in(as_pike))
  expect colored != dark
  for tab in [plain, as_pike] { tab.click(change_view) }
  wait(50ms)

  water = plain.color_at(css("canvas"), 230.0, 368.0)
  expect (water.r - 32).abs() <= 10 and (water.g - 62).abs() <= 10 and (water.b - 83).abs() <= 10
  expect ribbon_in(plain) == dark and ribbon_in(as_pike) == colored
}

// These are across the whole of a window of 320 by 200.
fn colors_in(tab: BrowserTab) -> List<TestColor> {
  List.filled_by(30, k => tab.color_at(css("canvas"), F64(k * 61 % 320), F64(k * 37 % 200)))
}

test "whenever the view is changed, the picture is that of a pond that always had that view" {
  set_time_limit(48m)
  (plain, as_pike, changing) = (open_undrawn_pond(), open_undrawn_pond(), open_undrawn_pond())
  tabs = [plain, as_pike, changing]
  for tab in tabs { tab.resize(320, 200) }
  as_pike.press("e")
  wait(20s)
  for tab in tabs { tab.set_gpu_drawing(true) }
  wait(300ms)

  // The view changes each way in a moving pond, a paused one and a new one.
  var view = View.plain
  for step in ["wait", "wait", "Pause", "wait", "Play", "Pause", "Start again", "Play"] {
    if step != "wait" {
      for tab in tabs { tab.fire_event(step, "click") }
    }

    wait(50ms)
    changing.press("e")
    view = view.other()
    wait(50ms)
    expect colors_in(changing) == colors_in(if view == :pike_eyes { as_pike } else { plain })
  }

  expect colors_in(plain) != colors_in(as_pike)
}
