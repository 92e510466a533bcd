// Helpers that look at the picture, in a window of 960 by 600. An `at` is a place in the pond.
import math { tau }
import shading { Vec2, direction }
import test_tabs { BrowserTab, TestColor, css }
import ../pond/pond { Pond }
import ../rules/looks { Coat }
import ./touching { pixel_of }

pub fn color_at(tab: BrowserTab, at: Vec2) -> TestColor {
  (x, y) = pixel_of(at)
  tab.color_at(css("canvas"), x, y)
}

// This many places, evenly spaced around a circle.
pub fn places_around(center: Vec2, radius: F32, count: Size) -> List<Vec2> {
  List.filled_by(count, k => center + direction(F32(k) / F32(count) * tau) * radius)
}

pub fn colors_around(tab: BrowserTab, center: Vec2, radius: F32, count: Size) -> List<TestColor> {
  places_around(center, radius, count).map(at => color_at(tab, at))
}

pub fn is_clear(pond: Pond, at: Vec2) -> Bool { pond.fishes.within(2, at).is_empty() }

pub fn brightness(color: TestColor) -> Int { color.r + color.g + color.b }

// The coat that has this color, if any does.
pub fn coat_of(color: TestColor) -> Coat? {
  TestColor { r, g, b, .. } = color
  if min(r, min(g, b)) > 170 and (r - b).abs() < 35 { return :pearl }
  if r > 170 and g < 120 and b < 110 { return :coral }
  if r > 170 and g > 140 and b < 90 { return :gold }
  if b > 180 and r < 110 { return :azure }
  if b > 170 and r > 130 and g < 125 { return :violet }
  none
}

pub fn is_lime(color: TestColor) -> Bool { color.g > 230 and color.r < 210 and color.b < 90 }

pub fn is_olive(color: TestColor) -> Bool { color.g > color.r > color.b + 12 }

pub fn is_glint(color: TestColor) -> Bool { color.b > 135 and color.b > color.g > color.r + 10 }
