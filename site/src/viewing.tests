// Helpers for tests that look at the picture. The page is given a seed, so a test can make the same
// pond for itself to learn where things should be.
import math { tau }
import shading { Vec2, direction }
import test_tabs { BrowserTab, TestColor, css, open_blank_tab, wait }
import ./pond/pond { Pond }
import ./pond/trials { landscape }
import ./rules/looks { Coat }

const pixels_per_unit = 6.0

pub fn open_pond() -> BrowserTab {
  tab = open_blank_tab()
  tab.add_gpu()
  tab.resize(960, 600)
  tab.visit("/?seed=1")
  wait(50ms)
  tab
}

// A pond that isn't drawn, for tests that only read the page's words.
pub fn open_undrawn_pond(seed: Int = 1, has_touch_screen: Bool = false) -> BrowserTab {
  tab = open_blank_tab()
  if has_touch_screen { tab.add_touch_screen() }
  tab.add_gpu()
  tab.resize(960, 600)
  tab.visit("/?seed={seed}")
  tab.set_gpu_drawing(false)
  tab.set_frame_rate(20)
  tab
}

pub fn open_paused_phone() -> BrowserTab {
  tab = open_undrawn_pond(has_touch_screen: true)
  tab.resize(390, 844)
  wait(300ms)
  tab.tap("Pause")
  tab
}

// Pauses the pond of `open_undrawn_pond` after its first seconds, and returns one just like it.
pub fn pause_after(tab: BrowserTab, seconds: Int, seed: Int = 1) -> Pond {
  wait(1s * seconds)
  tab.click("Pause")
  wait(300ms)

  var pond = Pond.stocked(landscape, seed)
  for _ in 0..seconds * 60 { pond.step(1.0 / 60.0) }
  pond
}

pub fn open_empty_pond() -> BrowserTab {
  tab = open_undrawn_pond()
  tab.click("Empty the pond")
  wait(300ms)
  tab
}

// What the panel says, once it has caught up.
pub fn fish_counted(tab: BrowserTab) -> Int {
  wait(500ms)
  tab.texts(css(".counts b"))[0].to_int() else panic("the first figure is the number of fish")
}

// The page has taken three steps by the time that `open_pond` returns.
pub fn first_pond() -> Pond {
  var pond = Pond.stocked(landscape, 1)
  for _ in 0..3 { pond.step(1.0 / 60.0) }
  pond
}

pub fn pixel_of(at: Vec2) -> (F64, F64) {
  pixel = (at + landscape.size / 2).to_f64() * pixels_per_unit
  (pixel.x, pixel.y)
}

pub fn color_at(tab: BrowserTab, at: Vec2) -> TestColor {
  (x, y) = pixel_of(at)
  tab.color_at(css("canvas"), x, y)
}

// The coat that has this color, if any does.
pub fn coat_of(color: TestColor) -> Coat? {
  TestColor { r, g, b, .. } = color
  if min(r, min(g, b)) > 170 and (r - b).abs() < 35 { return :pearl }
  if r > 170 and g < 120 and b < 110 { return :coral }
  if r > 170 and g > 140 and b < 90 { return :gold }
  if b > 180 and r < 110 { return :azure }
  if b > 170 and r > 130 and g < 125 { return :violet }
  none
}

pub fn is_lime(color: TestColor) -> Bool { color.g > 230 and color.r < 210 and color.b < 90 }

pub fn is_olive(color: TestColor) -> Bool { color.g > color.r > color.b + 12 }

// Lets time pass without drawing, which is much quicker, and then draws a few frames. At a lower
// frame rate than this the page would drop steps, and fall behind a test's own pond.
pub fn skip(tab: BrowserTab, time: Duration) {
  tab.set_gpu_drawing(false)
  tab.set_frame_rate(20)
  wait(time)
  tab.set_gpu_drawing(true)
  wait(200ms)
}

pub fn brightness(color: TestColor) -> Int { color.r + color.g + color.b }

pub fn point_at(tab: BrowserTab, at: Vec2) {
  (x, y) = pixel_of(at)
  tab.point_at(css("canvas"), x, y)
}

// The pixel that a touch is at, or would be at. The ring that shows it is often hidden, so this
// reads its style.
pub fn aim_of(tab: BrowserTab) -> (Int, Int) {
  style = tab.attribute(css(".aim"), "style") else panic("the aim has a place")
  (pixels_along(style, "left: ", 960.0), pixels_along(style, "top: ", 600.0))
}

fn pixels_along(style: Str, property: Str, whole: F64) -> Int {
  percent =
    style.cut_text(property).1?.cut('%').0.to_float() else panic("{style} has no {property}")
  (percent / 100.0 * whole).round().to_int_clamped()
}

// Presses on the water, and holds it until `tab.pointer_up()`.
pub fn press_at(tab: BrowserTab, at: Vec2) {
  point_at(tab, at)
  tab.pointer_down()
}

pub fn tap_at(tab: BrowserTab, at: Vec2) {
  press_at(tab, at)
  tab.pointer_up()
}

// This many places, evenly spaced around a circle.
pub fn places_around(center: Vec2, radius: F32, count: Size) -> List<Vec2> {
  List.filled_by(count, k => center + direction(F32(k) / F32(count) * tau) * radius)
}

pub fn colors_around(tab: BrowserTab, center: Vec2, radius: F32, count: Size) -> List<TestColor> {
  places_around(center, radius, count).map(at => color_at(tab, at))
}

pub fn is_clear(pond: Pond, at: Vec2) -> Bool { pond.fishes.within(2, at).is_empty() }

pub fn is_glint(color: TestColor) -> Bool { color.b > 135 and color.b > color.g > color.r + 10 }
