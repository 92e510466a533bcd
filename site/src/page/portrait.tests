import shading { vec2 }
import test_tabs { BrowserTab, becomes_true, css, wait }
import ../helpers/colors { brightness, colors_around }
import ../helpers/tabs { open_pond, open_undrawn_pond, opening_time, pause_after, skip }
import ../helpers/touching { press_at, tap_at }
import ../pond/trials {
  frighten_all, gold_among_azures, landscape, meet, page_pond, page_step, run_as_page,
}
import ../rules/samples { small_azure, small_coral }

test "the portrait stays with its fish when another is eaten, and ends when it is" {
  var pond = Pond.empty(landscape, 1)
  pond.add_shoal([small_coral, small_coral, small_azure, small_azure], vec2(0, 0), vec2(1, 0))
  frighten_all(edit pond, 0.25)
  expect followed_in(pond) == :nobody

  following.press(edit pond, copy pond.fishes.swimmers[3].at)
  expect followed_in(pond) is :swimming(Portrait { companions: 3, oddness: 50, fear: 25, .. })
  pond.fishes.remove_eaten(2)
  expect followed_in(pond) is :swimming(Portrait { companions: 2, oddness: 75, .. })
  pond.fishes.remove_eaten(2)
  expect followed_in(pond) == :eaten(4)

  following.press(edit pond, vec2(60, 40))
  expect followed_in(pond) == :nobody
}

const with_azures = Risk { too_few: 200, standing_out: 3000 }
const with_golds = Risk { too_few: 400, standing_out: 0 }

fn portrait_in(pond: Pond) -> Portrait {
  :swimming(portrait) = followed_in(pond) else panic("no fish is being followed")
  portrait
}

test "a fish that changes sides, and stays half a second later, is shown to have stayed" {
  var pond = gold_among_azures()
  meet(edit pond, :gold)
  expect portrait_in(pond).verdict == Verdict { stay: with_azures, go: with_golds }

  run_as_page(edit pond, 500ms)
  meet(edit pond, :azure)
  expect portrait_in(pond).verdict == Verdict { stay: with_golds, go: with_azures }
}

test "a change of sides is kept beside a later choice to stay, until the fish changes again" {
  var pond = gold_among_azures()
  meet(edit pond, :gold)
  expect portrait_in(pond).earlier_change is none

  run_as_page(edit pond, 500ms)
  meet(edit pond, :azure)
  run_as_page(edit pond, 6s)
  expect portrait_in(pond).verdict == Verdict { stay: with_golds, go: with_azures }
  expect portrait_in(pond).earlier_change is some(change)
    and change.verdict == Verdict { stay: with_azures, go: with_golds }
    and change.whole_age() == 6

  // Once it's calm, it goes back to the larger shoal, and then stays there.
  (golds, azures) = (pond.fishes.shoal_of(0), pond.fishes.shoal_of(1))
  frighten_all(edit pond, 0)
  pond.fishes.consider(0, azures)
  expect portrait_in(pond).earlier_change is none
  pond.fishes.consider(0, golds)
  expect portrait_in(pond).earlier_change
    == Choice { verdict: Verdict { stay: with_golds, go: Risk { too_few: 200, standing_out: 0 } } }
}

test "a fish that has only ever stayed has no change to show" {
  var pond = gold_among_azures()
  for _ in 0..2 { pond.fishes.consider(0, pond.fishes.shoal_of(20)) }
  expect portrait_in(pond) is Portrait { verdict: some(_), earlier_change: none, .. }
}

test "the age of a change keeps to the pond's time for an hour, rounded down" {
  var pond = gold_among_azures()
  meet(edit pond, :gold)
  edit body = pond.fishes.body(0)
  for steps in 1..=60 * 60 * 60 {
    body.pass_time(page_step)
    expect body.change?.whole_age() == steps / 60
  }
}

test "a followed fish is ringed, and its card shows why it changed sides" with test_tabs {
  set_time_limit(12m)
  tab = open_pond()
  tab.click("Pause")
  tab.click("Follow")
  fishes = page_pond(opening_time).fishes
  press_at(tab, fishes.swimmers[0].at)
  tab.pointer_up()
  skip(tab, 300ms)
  look = fishes.roster.members[0].look
  expect tab.texts(css(".portrait h2")) == ["No. 1, a {look.build.name} {look.coat.name}"]
  (size, oddness) = (fishes.summaries()[fishes.shoal_of(0)].size, fishes.roster.oddness_of(0) / 10)
  expect tab.texts(css(".portrait .figures span"))
    == ["One of {size}", "Oddness {oddness}%", "Fear 0%"]
  expect colors_around(tab, fishes.swimmers[0].at, 3, 8).all(color => brightness(color) > 600)

  tab.click("Play")
  tab.set_gpu_drawing(false)
  expect becomes_true(60s, () => tab.is_visible("At its last meeting, it changed sides."))
  expect tab.texts(css(".risk b")).filter_map(risk => risk.to_int()) is [stay, go] and go < stay
  tab.click("Empty the pond")
  skip(tab, 300ms)
  expect tab.count(css(".portrait")) == 0
}

test "once its fish is eaten, the card says only that, until a new pond starts" with test_tabs {
  set_time_limit(12m)
  tab = open_undrawn_pond(seed: 3)
  pause_after(tab, 11s)
  tab.click("Follow")
  tab.point_at(css("canvas"), 314.0, 315.0)
  tab.pointer_down()
  tab.pointer_up()
  wait(300ms)
  expect tab.texts(css(".portrait h2")) == ["No. 151, a large coral"]
  expect tab.texts(css(".portrait .figures span")) == ["One of 31", "Oddness 89%", "Fear 100%"]

  tab.click("Play")
  wait(2s)
  expect tab.texts(css(".portrait")) == ["The pike got no. 151."]
  tab.click("Start again")
  wait(300ms)
  expect tab.count(css(".portrait")) == 0
}

type Past = no_meeting | only_stayed | just_changed | stayed_since(seconds: Int)

fn past_of(body: Swimmer) -> Past {
  latest = body.choice else return :no_meeting
  change = body.change else return :only_stayed
  if change == latest { :just_changed } else { :stayed_since(change.whole_age()) }
}

// Taps a fish with this past, away from the toolbar. `pond` is the one that's paused in the tab.
fn follow_one(tab: BrowserTab, pond: Pond, past: Past) -> Swimmer {
  body = pond.fishes.swimmers.first_where(other => past_of(other) == past and other.at.y < 30)
    else panic("no fish has that past")
  tab.click("Follow")
  tap_at(tab, body.at)
  wait(300ms)
  body
}

// The card's lines, from below the figures to above the legend.
fn choices_shown(tab: BrowserTab) -> List<Text> {
  tab.texts(css(".portrait p:not(.figures):not(.legend)"))
}

fn lines_for(sentence: Str, choice: Choice?) -> List<Text> {
  verdict = choice?.verdict else panic("the fish made no such choice")
  [sentence, "Stay {verdict.stay.total()}", "Go {verdict.go.total()}"]
}

test "the card gives a fish's last meeting, and any change of sides before it" with test_tabs {
  set_time_limit(12m)
  tab = open_undrawn_pond()
  pause_after(tab, 18s)
  pond = page_pond(18s)

  _ = follow_one(tab, pond, :no_meeting)
  expect choices_shown(tab) == ["It hasn't weighed up another shoal yet."]
  stayer = follow_one(tab, pond, :only_stayed)
  expect choices_shown(tab) == lines_for("At its last meeting, it stayed.", stayer.choice)
  mover = follow_one(tab, pond, :just_changed)
  expect choices_shown(tab) == lines_for("At its last meeting, it changed sides.", mover.choice)

  for (seconds, in_words) in [(0, "0 seconds"), (1, "1 second"), (6, "6 seconds")] {
    body = follow_one(tab, pond, :stayed_since(seconds))
    lines = lines_for("At its last meeting, it stayed.", body.choice)
      + lines_for("It changed sides {in_words} ago.", body.change)
    expect choices_shown(tab) == lines

    // The count stands still, since the pond is paused.
    wait(2s)
    expect choices_shown(tab) == lines
  }
}

test "each part of a risk bar has the color that the legend gives its cause" with test_tabs {
  set_time_limit(12m)
  tab = open_undrawn_pond()
  pause_after(tab, 20s)
  body = follow_one(tab, page_pond(20s), :stayed_since(6))
  expect tab.texts(css(".legend .too-few")) == ["being few"]
  expect tab.texts(css(".legend .standing-out")) == ["standing out"]

  // In each pair, the greater risk fills its bar.
  var too_few = List<Int>(), standing_out = List<Int>()
  for verdict in [body.choice, body.change].filter_map(choice => choice?.verdict) {
    greater = max(verdict.stay.total(), verdict.go.total())
    for weighed in [verdict.stay, verdict.go] {
      too_few.push(weighed.too_few * 100 / greater)
      standing_out.push(weighed.standing_out * 100 / greater)
    }
  }

  expect percents_filled(tab, css(".bar .too-few")) == too_few
  expect percents_filled(tab, css(".bar .standing-out")) == standing_out
}

fn percents_filled(tab: BrowserTab, parts: Str) -> List<Int> {
  full = tab.bounding_boxes(css(".bar"))[0].width
  tab.bounding_boxes(parts).map(part => (part.width / full * 100.0).round().to_int_clamped())
}

test "on a phone, the longest card, the panel and the tools are whole and apart" with test_tabs {
  set_time_limit(12m)

  // A touch screen has larger buttons.
  tab = open_undrawn_pond(has_touch_screen: each(false, true))
  pause_after(tab, 20s)
  _ = follow_one(tab, page_pond(20s), :stayed_since(6))

  // These make the toolbar as tall as it gets.
  tab.click("Pour")
  tab.click("See as the pike does")
  for (width, height) in [(360, 640), (640, 360), (844, 390)] {
    tab.resize(width, height)
    card = tab.bounding_box(css(".portrait"))
    expect choices_shown(tab).size == 6 and not tab.overflows_horizontally(css(".glass"))
    expect card.x >= 0.0 and card.x + card.width <= F64(width)
    expect card.y >= 0.0 and card.y + card.height <= F64(height)
    expect tab.bounding_boxes(css(".portrait p"))
      .all(line => line.y + line.height <= card.y + card.height)
    expect not tab.bounding_boxes(css(".panel, .hint, .toolbar button"))
      .any(box => box.overlaps(card))

    // So is the panel, with its record.
    panel = tab.bounding_box(css(".panel"))
    expect panel.x >= 0.0 and panel.y >= 0.0 and panel.x + panel.width <= F64(width)
    expect tab.is_visible(css(".latest")) and tab.count(css(".outcomes")) == 2
    expect not tab.bounding_boxes(css(".hint, .tray"))
      .any(box => box.overlaps(panel) or box.overlaps(card))
  }
}
