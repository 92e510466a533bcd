// Helpers that open the page, let its time pass and read its panel. The page is given a seed, so a
// test can make the same pond with `page_pond`, to learn where things should be.
import test_tabs { BrowserTab, css, open_blank_tab, wait }

// This much of the pond's time has passed when `open_pond` returns.
pub const opening_time = 50ms

pub fn open_pond() -> BrowserTab {
  tab = open_blank_tab()
  tab.add_gpu()
  tab.resize(960, 600)
  tab.visit("/?seed=1")
  wait(opening_time)
  tab
}

// A pond that isn't drawn, for tests that only read the page's words.
pub fn open_undrawn_pond(seed: Int = 1, has_touch_screen: Bool = false) -> BrowserTab {
  tab = open_blank_tab()
  if has_touch_screen { tab.add_touch_screen() }
  tab.add_gpu()
  tab.resize(960, 600)
  tab.visit("/?seed={seed}")
  tab.set_gpu_drawing(false)
  tab.set_frame_rate(20)
  tab
}

pub fn open_empty_pond() -> BrowserTab {
  tab = open_undrawn_pond()
  tab.click("Empty the pond")
  wait(300ms)
  tab
}

pub fn open_paused_phone() -> BrowserTab {
  tab = open_undrawn_pond(has_touch_screen: true)
  tab.resize(390, 844)
  wait(300ms)
  tab.tap("Pause")
  tab
}

// Pauses the pond of `open_undrawn_pond` after this time, and lets the panel catch up.
pub fn pause_after(tab: BrowserTab, time: Duration) {
  wait(time)
  tab.click("Pause")
  wait(300ms)
}

// Lets time pass without drawing, which is much quicker, and then draws a few frames. At a lower
// frame rate than this the page would drop steps, and fall behind a test's own pond.
pub fn skip(tab: BrowserTab, time: Duration) {
  tab.set_gpu_drawing(false)
  tab.set_frame_rate(20)
  wait(time)
  tab.set_gpu_drawing(true)
  wait(200ms)
}

// The panel's counts of fish, of shoals, of those eaten and of those that got away.
pub fn counts_shown(tab: BrowserTab) -> List<Text> { tab.texts(css(".counts span")) }

// The first of those, half a second from now.
pub fn fish_counted(tab: BrowserTab) -> Int {
  wait(500ms)
  counts_shown(tab)[0].strip_suffix(" fish")?.to_int() else panic("the fish are counted first")
}
