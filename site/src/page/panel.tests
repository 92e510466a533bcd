import shading { vec2 }
import test_tabs { BrowserTab, becomes_true, css, wait }
import ../helpers/tabs {
  counts_shown, open_empty_pond, open_pond, open_undrawn_pond, pause_after, skip,
}
import ../helpers/touching { press_at, tap_at }
import ../pond/trials { page_pond }

test "the panel counts the fish as they're emptied out, poured in and eaten" with test_tabs {
  set_time_limit(12m)
  tab = open_pond()
  expect counts_shown(tab) == ["495 fish", "9 shoals", "0 eaten", "0 got away"]
  expect tab.texts(css(".moods span")) == ["Fear 0%", "Sorted 0%"]
  expect tab.count(css(".shoals rect")) == 9 * 5

  tab.click("Empty the pond")
  skip(tab, 300ms)
  expect tab.is_visible("The pond is empty. Pour in some fish.")

  press_at(tab, vec2(0, 0))
  tab.pointer_up()
  skip(tab, 6s)
  expect counts_shown(tab) == ["4 fish", "1 shoal", "0 eaten", "0 got away"]

  tab.click("Pike")
  press_at(tab, vec2(0, 0))
  tab.pointer_up()
  tab.set_gpu_drawing(false)
  expect becomes_true(60s, () => counts_shown(tab).has("1 eaten"))
  expect counts_shown(tab)[0] == "3 fish"

  tab.click("Start again")
  skip(tab, 300ms)
  expect counts_shown(tab) == ["495 fish", "9 shoals", "0 eaten", "0 got away"]
}

// README.md gives this as its example.
test "left alone for 61.5 seconds, the pond of seed 1 has sorted itself" with test_tabs {
  set_time_limit(12m)
  tab = open_undrawn_pond()
  pause_after(tab, 61500ms)
  expect tab.texts(css(".story")) == ["Among their own kind, the fish are hard to single out."]
  expect counts_shown(tab) == ["490 fish", "10 shoals", "5 eaten", "3 got away"]
  expect tab.texts(css(".moods span")) == ["Fear 76%", "Sorted 98%"]
  expect tab.texts(css("[aria-label='Stood out'] span"))
    == ["5 eaten", "3 got away", "0 lost track"]
  expect tab.texts(css("[aria-label='Blended in'] span"))
    == ["0 eaten", "0 got away", "2 lost track"]
  expect tab.texts(css(".latest")) == ["Missed no. 381, a small coral, at oddness 21%."]
}

test "with only gold fish, the chart has a line for fear and none for sorting" with test_tabs {
  set_time_limit(12m)
  tab = open_empty_pond()
  tab.click("Gold")
  tap_at(tab, vec2(0, 0))
  wait(10s)
  expect tab.is_visible("4 fish") and tab.count(css(".history .fear")) == 1
  expect tab.count(css(".history .sorted")) == 0
  expect tab.attribute(css(".history .fear"), "points")
    == List.filled_by(11, second => "{second},100").join(" ")
}

test "a line stops at a second that has no figure, and the next starts at its own second" {
  expect lines_through([40, 50, none, none, 0, 10]).map(points_of) == ["0,60 1,50", "4,100 5,90"]
  expect lines_through([none, 30, none]).map(points_of) == ["1,70 1,70"]
}

fn last_point(tab: BrowserTab, line: Str) -> Text? {
  points = try tab.attribute(line, "points")
  Text(try points.cut_last(' ').1)
}

test "each line ends at this pond's last reading, and a new pond has new lines" with test_tabs {
  set_time_limit(12m)
  (tab, fear_line, sorted_line) =
    (open_undrawn_pond(), css(".history .fear"), css(".history .sorted"))
  pause_after(tab, 40s)
  pond = page_pond(40s)
  fear = (pond.fishes.mean_fear() * 100).round().to_int_clamped()
  sorted = pond.percent_sorted() else panic("the stocked pond has five coats")
  expect fear != sorted
  expect last_point(tab, fear_line) == "40,{100 - fear}"
  expect last_point(tab, sorted_line) == "40,{100 - sorted}"

  // The new pond is still paused, calm and well mixed.
  tab.click("Start again")
  wait(300ms)
  expect tab.attribute(fear_line, "points") == "0,100 0,100"
  expect tab.attribute(sorted_line, "points") == "0,100 0,100"

  tab.click("Empty the pond")
  wait(300ms)
  expect tab.count(sorted_line) == 0 and tab.attribute(fear_line, "points") == "0,100 0,100"
}

test "a strike that catches counts as eaten, and only one that misses got away" with test_tabs {
  set_time_limit(12m)

  // This pike catches at 11.7 and 18 seconds, and misses at 24.2.
  tab = open_undrawn_pond(seed: 3)
  wait(22s)
  expect counts_shown(tab) is ["493 fish", _, "2 eaten", "0 got away"]
  wait(4s)
  expect counts_shown(tab) is ["493 fish", _, "2 eaten", "1 got away"]
}

const calm = "All is calm, so a fish only wants company."

test "after a hunt, the panel waits for the last fish to calm down" with test_tabs {
  set_time_limit(12m)
  tab = open_undrawn_pond()
  wait(1s)
  at_first = tab.texts(css(".story"))
  wait(104s)
  expect tab.texts(css(".story")) == ["The pike has gone home, and the fear is wearing off."]
  wait(7s)
  expect at_first == [calm] and tab.texts(css(".story")) == [calm]
}

test "the panel stops saying that all is calm in the very frame that the pike comes out"
    with test_tabs {
  set_time_limit(12m)
  tab = open_undrawn_pond()
  tab.click("Pike")

  // The panel's figures are brought up to date in one frame of five.
  wait(500ms + 50ms * each(0, 2))
  expect tab.has_text(css(".story"), "All is calm")
  tap_at(tab, vec2(0, 0))
  wait(50ms)
  expect tab.texts(css(".story")) == ["The pike is out, and it goes for whoever looks different."]
}
