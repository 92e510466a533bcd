import shading { Vec2, vec2 }
import test_tabs { BrowserTab, becomes_true, css, open_tab, wait }
import ./helpers/colors {
  brightness, coat_of, color_at, colors_around, is_clear, is_glint, is_lime, is_olive,
  places_around,
}
import ./helpers/tabs {
  counts_shown, fish_counted, open_empty_pond, open_pond, open_undrawn_pond, opening_time,
  pause_after, skip,
}
import ./helpers/touching { aim_of, press_at, tap_at }
import ./picture/ripples { scales_in }
import ./pond/bucket { Bucket }
import ./pond/hand { Touch }
import ./pond/pond { Pond }
import ./pond/trials { landscape, page_pond, page_step, run_as_page }
import ./rules/looks { Coat, Look }

with test_tabs

test "fish of every coat are drawn where they swim, in their own colors" {
  set_time_limit(12m)
  (tab, fishes) = (open_pond(), page_pond(opening_time).fishes)
  for coat in Coat.all {
    large = fishes.roster.members.filter(member => member.look == Look { coat, build: :large })
    seen = large[..10].count(member => {
      // No coat has a marking on this part of the head.
      body = fishes.swimmers[member.number - 1]
      side: F32 = if coat == :azure { 0.08 } else { 0 }
      along: F32 = if coat == :azure { 0.2 } else { 0.36 }
      coat_of(color_at(tab, body.at + vec2(along, side).rotate(body.heading) * body.length)) == coat
    })

    // Some are hidden under other fish.
    expect seen >= 5
  }

  expect coat_of(color_at(tab, vec2(65, -30))) is none
}

test "the pike lies at its lair, olive from its head to its tail" {
  set_time_limit(12m)
  (tab, spine) = (open_pond(), page_pond(opening_time).hunt.pike.spine)
  for joint in [1, 4, 8] { expect is_olive(color_at(tab, spine[joint])) }
  expect not is_olive(color_at(tab, spine[1] + vec2(3, 4)))
}

test "the water is darker where it's deep, and darkens as the fish take fright" {
  set_time_limit(12m)
  tab = open_pond()
  (shallow, deep) = (color_at(tab, vec2(76, -46)), color_at(tab, vec2(0, 0)))
  expect shallow.g > deep.g + 20 and deep.b > deep.r + 40
  skip(tab, 20s)
  expect brightness(color_at(tab, vec2(76, -46))) < brightness(shallow) * 2 / 3
}

test "lilies have pink flowers and green pads" {
  set_time_limit(12m)
  tab = open_pond()
  (petal, pad) = (color_at(tab, vec2(76.1, 40)), color_at(tab, vec2(13, -43)))
  expect petal.r > 200 and petal.r > petal.b > petal.g
  expect is_olive(pad)
}

test "the bed has weeds and pebbles, and the pike's shadow falls on it" {
  set_time_limit(12m)
  (tab, spine) = (open_pond(), page_pond(opening_time).hunt.pike.spine)
  expect colors_around(tab, vec2(75, -10), 2.5, 16).count(color => color.g > color.b + 35) >= 3
  expect brightness(color_at(tab, vec2(46.7, -38.8)))
    > brightness(color_at(tab, vec2(47.2, -36.8))) + 60

  (sunny, shaded) = (spine[2] - vec2(1.6, 2.2), spine[2] + vec2(1.6, 2.2))
  expect brightness(color_at(tab, shaded)) + 30 < brightness(color_at(tab, sunny))
}

test "a hunt shows the pike's reach, the scales of its catch and the wakes of those that fled" {
  set_time_limit(12m)
  var pond = page_pond(opening_time)
  opened_at = pond.time
  while not pond.splashes.any(ring => ring.caught is not none and ring.age > 1) {
    pond.step(page_step)
  }

  // A wake builds up over several frames, so the last second is drawn.
  tab = open_pond()
  skip(tab, Duration.from_ms(((pond.time - opened_at) * 1000.0).to_int_clamped(0, 60_000)) - 1200ms)
  wait(1s)

  scales = scales_in(pond.splashes)[..12]
  expect scales.count(scale => brightness(color_at(tab, scale.at)) > 330) >= 9

  // Open water has hardly any red in it. Half of the ring is the gaps between its dashes.
  ring = places_around(pond.hunt.pike.reach_center(), 9, 47).filter(at => is_clear(pond, at))
  expect ring.count(at => color_at(tab, at).r > 110) * 4 >= ring.size > 12

  var behind_corals = List<Vec2>()
  for fish, body in pond.fishes.swimmers {
    at = body.at - body.heading * 4
    is_coral = pond.fishes.roster.members[fish].look.coat == :coral
    if is_coral and body.fear > 0.6 and is_clear(pond, at) { behind_corals.push(at) }
  }

  expect behind_corals.count(at => color_at(tab, at).r > 70) * 2 > behind_corals.size > 2
}

test "a pause holds the mark's ring still, in either view, and the look-alikes flash as it goes" {
  set_time_limit(12m)

  // This pike starts a stalk at 9 seconds, and loses track of a small pearl at 10.5.
  tab = open_undrawn_pond(seed: 10)
  pause_after(tab, 10s)
  var pond = page_pond(10s, seed: 10)
  :stalking(mark, left) = pond.hunt.jaws else panic("the pike is stalking")
  (at, radius) = (pond.fishes.swimmers[mark].at, 4 + 5 * left / 1.5)
  skip(tab, 100ms)
  expect colors_around(tab, at, radius, 8).all(is_lime)
  expect not colors_around(tab, at, radius + 1.5, 8).any(is_lime)

  // The mark is the one bright fish inside the sights.
  expect brightness(color_at(tab, at)) > 450
  expect colors_around(tab, at, 2.6, 8).all(color => brightness(color) < 270)

  tab.click("See as the pike does")
  skip(tab, 2s)
  expect colors_around(tab, at, radius, 8).all(is_lime)

  tab.click("Play")
  skip(tab, 400ms)
  run_as_page(edit pond, 600ms)
  :confused(look_alikes, _) = pond.hunt.jaws else panic("the pike has lost track")
  expect not colors_around(tab, pond.fishes.swimmers[mark].at, 4, 8).any(is_lime)
  for fish in look_alikes {
    expect colors_around(tab, pond.fishes.swimmers[fish].at, 2.6, 6)
      .all(color => color.b > 230 and color.g > 200 and color.r < 180)
  }
}

test "pouring puts the chosen fish under the pointer, with a splash" {
  set_time_limit(12m)
  (tab, place) = (open_pond(), vec2(20, -10))
  tab.click("Empty the pond")
  tab.click("Coral")
  tab.click("Large")
  skip(tab, 100ms)
  expect not colors_around(tab, place, 4, 32).any(is_glint)
  press_at(tab, place)
  skip(tab, 600ms)
  colors = colors_around(tab, place, 4, 32)
  coats = colors.filter_map(coat_of)
  expect coats.count(coat => coat == :coral) >= 6 and not coats.has(:gold)
  expect colors.any(is_glint)
}

test "the pike leaves its lair to circle the pointer" {
  set_time_limit(12m)
  (tab, place) = (open_pond(), vec2(20, -10))
  tab.click("Empty the pond")
  tab.click("Pike")
  press_at(tab, place)
  skip(tab, 8s)
  expect colors_around(tab, place, 11, 24).count(is_olive) >= 2
  expect not is_olive(color_at(tab, page_pond(opening_time).hunt.pike.spine[1]))
}

test "food floats where it's scattered" {
  set_time_limit(12m)
  (tab, place) = (open_pond(), vec2(20, -10))
  tab.click("Empty the pond")
  tab.click("Feed")
  press_at(tab, place)
  skip(tab, 6s)
  expect colors_around(tab, place, 4, 16).count(color => color.r > color.g > color.b) >= 4
  expect colors_around(tab, place, 13, 8).all(color => color.r < color.g)
}

test "the panel counts the fish as they're emptied out, poured in and eaten" {
  set_time_limit(12m)
  tab = open_pond()
  expect counts_shown(tab) == ["495 fish", "9 shoals", "0 eaten", "0 got away"]
  expect tab.texts(css(".moods span")) == ["Fear 0%", "Sorted 0%"]
  expect tab.count(css(".shoals rect")) == 9 * 5

  tab.click("Empty the pond")
  skip(tab, 300ms)
  expect tab.is_visible("The pond is empty. Pour in some fish.")

  press_at(tab, vec2(0, 0))
  tab.pointer_up()
  skip(tab, 6s)
  expect counts_shown(tab) == ["4 fish", "1 shoal", "0 eaten", "0 got away"]

  tab.click("Pike")
  press_at(tab, vec2(0, 0))
  tab.pointer_up()
  tab.set_gpu_drawing(false)
  expect becomes_true(60s, () => counts_shown(tab).has("1 eaten"))
  expect counts_shown(tab)[0] == "3 fish"

  tab.click("Start again")
  skip(tab, 300ms)
  expect counts_shown(tab) == ["495 fish", "9 shoals", "0 eaten", "0 got away"]
}

test "a followed fish is ringed, and its card shows why it changed sides" {
  set_time_limit(12m)
  tab = open_pond()
  tab.click("Pause")
  tab.click("Follow")
  fishes = page_pond(opening_time).fishes
  press_at(tab, fishes.swimmers[0].at)
  tab.pointer_up()
  skip(tab, 300ms)
  look = fishes.roster.members[0].look
  expect tab.texts(css(".portrait h2")) == ["No. 1, a {look.build.name} {look.coat.name}"]
  (size, oddness) = (fishes.summaries()[fishes.shoal_of(0)].size, fishes.roster.oddness_of(0) / 10)
  expect tab.texts(css(".portrait .figures span"))
    == ["One of {size}", "Oddness {oddness}%", "Fear 0%"]
  expect colors_around(tab, fishes.swimmers[0].at, 3, 8).all(color => brightness(color) > 600)

  tab.click("Play")
  tab.set_gpu_drawing(false)
  expect becomes_true(60s, () => tab.is_visible("At its last meeting, it changed sides."))
  expect tab.texts(css(".risk b")).filter_map(risk => risk.to_int()) is [stay, go] and go < stay
  tab.click("Empty the pond")
  skip(tab, 300ms)
  expect tab.count(css(".portrait")) == 0
}

test "to the pike, a mixed shoal glows and a uniform one is dark" {
  set_time_limit(12m)
  (tab, place) = (open_pond(), vec2(20, -10))
  tab.click("See as the pike does")
  tab.click("Pause")
  skip(tab, 100ms)
  mixed = page_pond(opening_time).fishes.swimmers[..10].map(body => color_at(tab, body.at))
  expect mixed.all(color => color.r > 170 and color.r > color.b + 60)

  tab.click("Empty the pond")
  tab.click("Coral")
  tab.click("Large")
  press_at(tab, place)
  skip(tab, 1s)
  tab.pointer_up()
  skip(tab, 3s)
  tab.click("Pause")
  skip(tab, 100ms)

  // Each skip lasts a fifth of a second more than it's asked to.
  var pond = Pond.empty(landscape, 1)
  bucket = Bucket { coat: :coral, build: :large }
  for k in 0..72 + 192 {
    if k < 72 {
      hand.apply(edit pond, Touch { tool: :pour, at: place, is_new: k == 0, bucket }, page_step)
    }

    pond.step(page_step)
  }

  uniform = pond.fishes.swimmers[..10]
  expect uniform.all(body => color_at(tab, body.at).r < 90)
  tab.click("See as the pike does")
  skip(tab, 100ms)
  expect uniform.all(body => color_at(tab, body.at).r > 170)
}

test "pausing holds the picture still" {
  set_time_limit(12m)
  (tab, shoal) = (open_pond(), vec2(22, 0))
  tab.click("Pause")
  skip(tab, 100ms)
  paused = colors_around(tab, shoal, 5, 8)
  skip(tab, 1s)
  expect colors_around(tab, shoal, 5, 8) == paused
  tab.click("Play")
  skip(tab, 1s)
  expect colors_around(tab, shoal, 5, 8) != paused
}

test "the keyboard can pour, change tools and open the help" {
  set_time_limit(12m)
  tab = open_pond()
  tab.click("Empty the pond")
  tab.press("3")
  expect tab.attribute("Feed", "aria-pressed") == "true"
  tab.press("1")
  for _ in 0..4 { tab.press_in(css("canvas"), "right") }
  tab.press("space")
  skip(tab, 1s)
  expect counts_shown(tab)[0] == "4 fish"
  expect (tab.bounding_box(css(".aim")).x + 11.0 - 576.0).abs() < 1.0

  tab.press("?")
  expect tab.is_visible("Things to try")
  tab.click("Back to the pond")
  expect not tab.is_visible("Things to try")
}

test "the help explains the stalk, the record and each kind of ring, and fits a phone" {
  set_time_limit(12m)
  tab = open_undrawn_pond()
  tab.resize(360, 640)
  tab.click("How it works")
  for words in ["stalks it for a second and a half", "loses track", "stood out", "blended in"] {
    expect tab.has_text(css(".help"), words)
  }

  rings = tab.texts(css(".rings li"))
  for k, words in ["reach", "mark", "look-alikes", "changes sides", "follow", "leading"] {
    expect rings[k].contains(words)
  }

  help = tab.bounding_box(css(".help"))
  expect help.y >= 0.0 and help.y + help.height <= 640.0
  expect not tab.overflows_horizontally(css(".help"))
}

test "a finger goes on pouring when a second one brushes the water" {
  set_time_limit(12m)
  tab = open_empty_pond()
  tab.finger_down(css("canvas"), 400.0, 300.0)
  tab.finger_down(css("canvas"), 800.0, 300.0, finger: 2)
  tab.finger_up(finger: 2)
  so_far = fish_counted(tab)
  expect fish_counted(tab) > so_far
}

type Means = finger(Int) | mouse | space_bar

fn put_down(tab: BrowserTab, means: Means, x: F64) {
  match means {
    :finger(finger) => tab.finger_down(css("canvas"), x, 300.0, finger: finger)
    :mouse => {
      tab.point_at(css("canvas"), x, 300.0)
      tab.pointer_down()
    }
    :space_bar => tab.key_down("space")
  }
}

// Moves 48 pixels to the right of `x`.
fn slide(tab: BrowserTab, means: Means, x: F64) {
  match means {
    :finger(finger) => tab.finger_move(css("canvas"), x + 48.0, 300.0, finger: finger)
    :mouse => tab.point_at(css("canvas"), x + 48.0, 300.0)
    :space_bar => for _ in 0..2 { tab.press("right") }
  }
}

fn lift(tab: BrowserTab, means: Means) {
  match means {
    :finger(finger) => tab.finger_up(finger: finger)
    :mouse => tab.pointer_up()
    :space_bar => tab.key_up("space")
  }
}

test "a touch lasts until whatever began it lets go, and no other pointer takes it over" {
  set_time_limit(12m)
  tab = open_empty_pond()
  tab.focus(css("canvas"))
  for holder in [Means.finger(1), :mouse, :space_bar] {
    for other in [Means.finger(2), :mouse, :space_bar].filter(means => means != holder) {
      put_down(tab, holder, 400.0)
      aim = tab.attribute(css(".aim"), "style")
      put_down(tab, other, 800.0)
      lift(tab, other)
      expect tab.attribute(css(".aim"), "style") == aim
      while_held = fish_counted(tab)
      expect fish_counted(tab) > while_held

      lift(tab, holder)
      once_lifted = fish_counted(tab)
      expect fish_counted(tab) == once_lifted
    }
  }
}

test "with every tool, a touch is moved by what began it and by nothing else" {
  set_time_limit(12m)
  tab = open_empty_pond()
  for tool in ["Pour", "Pike", "Feed", "Follow"] {
    tab.click(tool)
    tab.focus(css("canvas"))
    for holder in [Means.finger(1), :mouse, :space_bar] {
      tab.point_at(css("canvas"), 400.0, 300.0)
      put_down(tab, holder, 400.0)
      for other in [Means.finger(2), :mouse, :space_bar].filter(means => means != holder) {
        put_down(tab, other, 800.0)
        slide(tab, other, 800.0)
        lift(tab, other)
        expect aim_of(tab) == (400, 300)
      }

      slide(tab, holder, 400.0)
      expect aim_of(tab) == (448, 300)
      lift(tab, holder)
    }
  }
}

test "a touch is cancelled when the water loses the focus, whatever began it" {
  set_time_limit(12m)
  tab = open_empty_pond()
  for holder in [Means.finger(1), :mouse, :space_bar] {
    before = fish_counted(tab)
    tab.focus(css("canvas"))
    put_down(tab, holder, 400.0)
    tab.focus("Feed")
    once_cancelled = fish_counted(tab)
    expect fish_counted(tab) == once_cancelled == before + 4
    tab.focus(css("canvas"))
    lift(tab, holder)
  }
}

test "a tap picks the fish that it was on, though the pointer moves on before the next frame" {
  set_time_limit(12m)
  tab = open_empty_pond()
  tap_at(tab, vec2(20, -10))
  wait(100ms)
  tab.click("Follow")
  tap_at(tab, vec2(20, -10))
  tab.point_at(css("canvas"), 800.0, 300.0)
  wait(500ms)
  expect tab.count(css(".portrait")) == 1
}

test "a tap has the tool, the bucket and the place that it was made with" {
  set_time_limit(12m)
  tab = open_empty_pond()
  tab.click("Coral")
  tab.click("Large")
  tap_at(tab, vec2(20, -10))
  match each("Feed", "Gold", "Small", "elsewhere") {
    "elsewhere" => tab.point_at(css("canvas"), 800.0, 300.0)
    button => tab.click(button)
  }

  wait(100ms)
  tab.click("Follow")
  tap_at(tab, vec2(20, -10))
  expect fish_counted(tab) == 4 and tab.has_text(css(".portrait h2"), "a large coral")
}

test "holding P leaves the pond paused" {
  set_time_limit(12m)
  tab = open_empty_pond()
  tab.key_down("p")
  tab.key_repeat("p")
  expect tab.is_visible("Play")
}

test "no shortcut does more when its key is held" {
  set_time_limit(12m)
  tab = open_empty_pond()

  // This puts away the tooltip of the button that was clicked.
  tab.hover(css("canvas"))
  tab.focus(css("canvas"))
  wait(1s)
  for command in keys.commands {
    tab.key_down(command.keys)
    pressed_once = tab.screen()
    tab.key_repeat(command.keys)
    tab.key_up(command.keys)
    expect tab.screen() == pressed_once
  }
}

test "the pond outlives the loss of the GPU" {
  set_time_limit(12m)
  tab = open_pond()
  tab.click("Empty the pond")
  skip(tab, 100ms)
  tab.lose_gpu(missing_for: 1s)
  skip(tab, 3s)
  expect counts_shown(tab)[0] == "0 fish"
  expect is_olive(color_at(tab, page_pond(opening_time).hunt.pike.spine[1]))
}

const waiting = "Waiting for the graphics to come back."

test "when the GPU goes in mid-hunt, the page waits for it, and the same pond carries on" {
  set_time_limit(12m)

  // This pike catches at 11.7 and 18 seconds.
  tab = open_undrawn_pond(seed: 3)
  wait(13s)
  expect counts_shown(tab).has("1 eaten")

  tab.lose_gpu(missing_for: 10s)
  wait(5s)
  expect tab.texts(css(".no-gpu")) == [waiting]
  expect becomes_true(8s, () => tab.count(css(".no-gpu")) == 0)
  expect counts_shown(tab).has("1 eaten")
  wait(6s)
  expect counts_shown(tab).has("2 eaten")
}

test "however often and however long the GPU is away, the page says only that it's waiting" {
  set_time_limit(12m)
  tab = open_empty_pond()
  for seconds in [1, 2, 3, 60, 5] {
    tab.lose_gpu(missing_for: 1s * seconds)
    wait(100ms)
    always(() => tab.texts(css(".no-gpu")) == [waiting], () => wait(1s * seconds - 200ms))

    // The page asks for a GPU every two seconds.
    always(() => tab.texts(css(".no-gpu")).all(message => message == waiting), () => wait(2200ms))
    expect tab.count(css(".no-gpu")) == 0 and tab.is_visible("0 fish")
  }
}

test "on a phone, every button is in the window and clear of the panel" {
  set_time_limit(12m)
  tab = open_pond()
  tab.resize(360, 640)
  panel = tab.bounding_box(css(".panel"))
  for box in tab.bounding_boxes(css(".toolbar button")) {
    expect box.x >= 0.0 and box.x + box.width <= 360.0 and not box.overlaps(panel)
  }
}

test "a browser without WebGPU is told so" {
  expect open_tab("/").is_visible("This pond needs a browser that has WebGPU.")
}

test "a browser that has never given the page a GPU goes on being told so" {
  tab = open_tab("/")
  wait(1m)
  expect tab.texts(css(".no-gpu")) == ["This pond needs a browser that has WebGPU."]
}
