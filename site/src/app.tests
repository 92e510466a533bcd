// How the page starts and runs, and what it does without a GPU.
import shading { vec2 }
import test_tabs { becomes_true, css, open_tab, wait }
import ./helpers/colors { color_at, is_olive }
import ./helpers/tabs {
  counts_shown, open_empty_pond, open_pond, open_undrawn_pond, opening_time, pause_after, skip,
}
import ./helpers/touching { tap_at }
import ./pond/trials { page_pond }

with test_tabs

test "a seed that isn't a number still gives a stocked pond" {
  set_time_limit(12m)
  tab = open_undrawn_pond()
  tab.visit("/?seed=abc")
  tab.set_gpu_drawing(false)
  pause_after(tab, 0s)
  expect counts_shown(tab) is ["495 fish", "9 shoals", ..]
}

test "the pike rests for 80 seconds in an emptied pond, and for 9 in a stocked one" {
  set_time_limit(12m)
  calm = "All is calm, so a fish only wants company."
  hunting = "The pike is out, and it goes for whoever looks different."
  tab = open_undrawn_pond()
  tab.click("Empty the pond")
  tap_at(tab, vec2(0, 0))
  wait(79s)
  expect tab.texts(css(".story")) == [calm]
  wait(2s)
  expect tab.texts(css(".story")) == [hunting]

  tab.click("Start again")
  wait(8s)
  expect tab.texts(css(".story")) == [calm]
  wait(2s)
  expect tab.texts(css(".story")) == [hunting]
}

test "the pond outlives the loss of the GPU" {
  set_time_limit(12m)
  tab = open_pond()
  tab.click("Empty the pond")
  skip(tab, 100ms)
  tab.lose_gpu(missing_for: 1s)
  skip(tab, 3s)
  expect counts_shown(tab)[0] == "0 fish"
  expect is_olive(color_at(tab, page_pond(opening_time).hunt.pike.spine[1]))
}

const waiting = "Waiting for the graphics to come back."

test "when the GPU goes in mid-hunt, the page waits for it, and the same pond carries on" {
  set_time_limit(12m)

  // This pike catches at 11.7 and 18 seconds.
  tab = open_undrawn_pond(seed: 3)
  wait(13s)
  expect counts_shown(tab).has("1 eaten")

  tab.lose_gpu(missing_for: 10s)
  wait(5s)
  expect tab.texts(css(".no-gpu")) == [waiting]
  expect becomes_true(8s, () => tab.count(css(".no-gpu")) == 0)
  expect counts_shown(tab).has("1 eaten")
  wait(6s)
  expect counts_shown(tab).has("2 eaten")
}

test "however often and however long the GPU is away, the page says only that it's waiting" {
  set_time_limit(12m)
  tab = open_empty_pond()
  for seconds in [1, 2, 3, 60, 5] {
    tab.lose_gpu(missing_for: 1s * seconds)
    wait(100ms)
    always(() => tab.texts(css(".no-gpu")) == [waiting], () => wait(1s * seconds - 200ms))

    // The page asks for a GPU every two seconds.
    always(() => tab.texts(css(".no-gpu")).all(message => message == waiting), () => wait(2200ms))
    expect tab.count(css(".no-gpu")) == 0 and tab.is_visible("0 fish")
  }
}

test "a browser that has never given the page a GPU is told so at once, and goes on being told" {
  needs_gpu = "This pond needs a browser that has WebGPU."
  tab = open_tab("/")
  expect tab.is_visible(needs_gpu)
  wait(1m)
  expect tab.texts(css(".no-gpu")) == [needs_gpu]
}
