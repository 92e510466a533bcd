// Helpers that touch the water, in a window of 960 by 600. An `at` is a place in the pond.
import shading { Vec2 }
import test_tabs { BrowserTab, css }
import ../pond/trials { landscape }

const pixels_per_unit = 6.0

pub fn pixel_of(at: Vec2) -> (F64, F64) {
  pixel = (at + landscape.size / 2).to_f64() * pixels_per_unit
  (pixel.x, pixel.y)
}

pub fn point_at(tab: BrowserTab, at: Vec2) {
  (x, y) = pixel_of(at)
  tab.point_at(css("canvas"), x, y)
}

// Presses on the water, and holds it until `tab.pointer_up()`.
pub fn press_at(tab: BrowserTab, at: Vec2) {
  point_at(tab, at)
  tab.pointer_down()
}

pub fn tap_at(tab: BrowserTab, at: Vec2) {
  press_at(tab, at)
  tab.pointer_up()
}

// The pixel that a touch is at, or would be at. The ring that shows it is often hidden, so this
// reads its style.
pub fn aim_of(tab: BrowserTab) -> (Int, Int) {
  style = tab.attribute(css(".aim"), "style") else panic("the aim has a place")
  (pixels_along(style, "left: ", 960.0), pixels_along(style, "top: ", 600.0))
}

fn pixels_along(style: Str, property: Str, whole: F64) -> Int {
  percent =
    style.cut_text(property).1?.cut('%').0.to_float() else panic("{style} has no {property}")
  (percent / 100.0 * whole).round().to_int_clamped()
}
