// What the picture shows, pixel by pixel.
import shading { Vec2, vec2 }
import test_tabs { wait }
import ../helpers/colors {
  brightness, coat_of, color_at, colors_around, is_clear, is_glint, is_lime, is_olive,
  places_around,
}
import ../helpers/tabs { open_pond, open_undrawn_pond, opening_time, pause_after, skip }
import ../helpers/touching { press_at }
import ../pond/trials { page_pond, page_step, run_as_page }
import ../rules/looks { Coat, Look }
import ./ripples { scales_in }

with test_tabs

test "fish of every coat are drawn where they swim, in their own colors" {
  set_time_limit(12m)
  (tab, fishes) = (open_pond(), page_pond(opening_time).fishes)
  for coat in Coat.all {
    large = fishes.roster.members.filter(member => member.look == Look { coat, build: :large })
    seen = large[..10].count(member => {
      // No coat has a marking on this part of the head.
      body = fishes.swimmers[member.number - 1]
      side: F32 = if coat == :azure { 0.08 } else { 0 }
      along: F32 = if coat == :azure { 0.2 } else { 0.36 }
      coat_of(color_at(tab, body.at + vec2(along, side).rotate(body.heading) * body.length)) == coat
    })

    // Some are hidden under other fish.
    expect seen >= 5
  }

  expect coat_of(color_at(tab, vec2(65, -30))) is none
}

test "the pike lies at its lair, olive from its head to its tail" {
  set_time_limit(12m)
  (tab, spine) = (open_pond(), page_pond(opening_time).hunt.pike.spine)
  for joint in [1, 4, 8] { expect is_olive(color_at(tab, spine[joint])) }
  expect not is_olive(color_at(tab, spine[1] + vec2(3, 4)))
}

test "the water is darker where it's deep, and darkens as the fish take fright" {
  set_time_limit(12m)
  tab = open_pond()
  (shallow, deep) = (color_at(tab, vec2(76, -46)), color_at(tab, vec2(0, 0)))
  expect shallow.g > deep.g + 20 and deep.b > deep.r + 40
  skip(tab, 20s)
  expect brightness(color_at(tab, vec2(76, -46))) < brightness(shallow) * 2 / 3
}

test "lilies have pink flowers and green pads" {
  set_time_limit(12m)
  tab = open_pond()
  (petal, pad) = (color_at(tab, vec2(76.1, 40)), color_at(tab, vec2(13, -43)))
  expect petal.r > 200 and petal.r > petal.b > petal.g
  expect is_olive(pad)
}

test "the bed has weeds and pebbles, and the pike's shadow falls on it" {
  set_time_limit(12m)
  (tab, spine) = (open_pond(), page_pond(opening_time).hunt.pike.spine)
  expect colors_around(tab, vec2(75, -10), 2.5, 16).count(color => color.g > color.b + 35) >= 3
  expect brightness(color_at(tab, vec2(46.7, -38.8)))
    > brightness(color_at(tab, vec2(47.2, -36.8))) + 60

  (sunny, shaded) = (spine[2] - vec2(1.6, 2.2), spine[2] + vec2(1.6, 2.2))
  expect brightness(color_at(tab, shaded)) + 30 < brightness(color_at(tab, sunny))
}

test "a hunt shows the pike's reach, the scales of its catch and the wakes of those that fled" {
  set_time_limit(12m)
  var pond = page_pond(opening_time)
  opened_at = pond.time
  while not pond.splashes.any(ring => ring.caught is not none and ring.age > 1) {
    pond.step(page_step)
  }

  // A wake builds up over several frames, so the last second is drawn.
  tab = open_pond()
  skip(tab, Duration.from_ms(((pond.time - opened_at) * 1000.0).to_int_clamped(0, 60_000)) - 1200ms)
  wait(1s)

  scales = scales_in(pond.splashes)[..12]
  expect scales.count(scale => brightness(color_at(tab, scale.at)) > 330) >= 9

  // Open water has hardly any red in it. Half of the ring is the gaps between its dashes.
  ring = places_around(pond.hunt.pike.reach_center(), 9, 47).filter(at => is_clear(pond, at))
  expect ring.count(at => color_at(tab, at).r > 110) * 4 >= ring.size > 12

  var behind_corals = List<Vec2>()
  for fish, body in pond.fishes.swimmers {
    at = body.at - body.heading * 4
    is_coral = pond.fishes.roster.members[fish].look.coat == :coral
    if is_coral and body.fear > 0.6 and is_clear(pond, at) { behind_corals.push(at) }
  }

  expect behind_corals.count(at => color_at(tab, at).r > 70) * 2 > behind_corals.size > 2
}

test "a pause holds the mark's ring still, in either view, and the look-alikes flash as it goes" {
  set_time_limit(12m)

  // This pike starts a stalk at 9 seconds, and loses track of a small pearl at 10.5.
  tab = open_undrawn_pond(seed: 10)
  pause_after(tab, 10s)
  var pond = page_pond(10s, seed: 10)
  :stalking(mark, left) = pond.hunt.jaws else panic("the pike is stalking")
  (at, radius) = (pond.fishes.swimmers[mark].at, 4 + 5 * left / 1.5)
  skip(tab, 100ms)
  expect colors_around(tab, at, radius, 8).all(is_lime)
  expect not colors_around(tab, at, radius + 1.5, 8).any(is_lime)

  // The mark is the one bright fish inside the sights.
  expect brightness(color_at(tab, at)) > 450
  expect colors_around(tab, at, 2.6, 8).all(color => brightness(color) < 270)

  tab.click("See as the pike does")
  skip(tab, 2s)
  expect colors_around(tab, at, radius, 8).all(is_lime)

  tab.click("Play")
  skip(tab, 400ms)
  run_as_page(edit pond, 600ms)
  :confused(look_alikes, _) = pond.hunt.jaws else panic("the pike has lost track")
  expect not colors_around(tab, pond.fishes.swimmers[mark].at, 4, 8).any(is_lime)
  for fish in look_alikes {
    expect colors_around(tab, pond.fishes.swimmers[fish].at, 2.6, 6)
      .all(color => color.b > 230 and color.g > 200 and color.r < 180)
  }
}

test "pouring puts the chosen fish under the pointer, with a splash" {
  set_time_limit(12m)
  (tab, place) = (open_pond(), vec2(20, -10))
  tab.click("Empty the pond")
  tab.click("Coral")
  tab.click("Large")
  skip(tab, 100ms)
  expect not colors_around(tab, place, 4, 32).any(is_glint)
  press_at(tab, place)
  skip(tab, 600ms)
  colors = colors_around(tab, place, 4, 32)
  coats = colors.filter_map(coat_of)
  expect coats.count(coat => coat == :coral) >= 6 and not coats.has(:gold)
  expect colors.any(is_glint)
}

test "the pike leaves its lair to circle the pointer" {
  set_time_limit(12m)
  (tab, place) = (open_pond(), vec2(20, -10))
  tab.click("Empty the pond")
  tab.click("Pike")
  press_at(tab, place)
  skip(tab, 8s)
  expect colors_around(tab, place, 11, 24).count(is_olive) >= 2
  expect not is_olive(color_at(tab, page_pond(opening_time).hunt.pike.spine[1]))
}

test "food floats where it's scattered" {
  set_time_limit(12m)
  (tab, place) = (open_pond(), vec2(20, -10))
  tab.click("Empty the pond")
  tab.click("Feed")
  press_at(tab, place)
  skip(tab, 6s)
  expect colors_around(tab, place, 4, 16).count(color => color.r > color.g > color.b) >= 4
  expect colors_around(tab, place, 13, 8).all(color => color.r < color.g)
}

test "pausing holds the picture still" {
  set_time_limit(12m)
  (tab, shoal) = (open_pond(), vec2(22, 0))
  tab.click("Pause")
  skip(tab, 100ms)
  paused = colors_around(tab, shoal, 5, 8)
  skip(tab, 1s)
  expect colors_around(tab, shoal, 5, 8) == paused
  tab.click("Play")
  skip(tab, 1s)
  expect colors_around(tab, shoal, 5, 8) != paused
}
