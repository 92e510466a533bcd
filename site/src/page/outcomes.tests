import test_tabs { BrowserTab, css, wait }
import ../helpers/tabs { counts_shown, open_undrawn_pond }
import ../pond/trials { finish_stalk, hunt_until, pike_among }
import ../rules/looks { Look }
import ../rules/record { Ending }
import ../rules/samples { large_azure, large_gold, medium_gold, small_coral, small_gold }

fn line_for(oddness: Int, ending: Ending) -> Text {
  sentence_for(Outcome { mark: Mark { number: 12, look: large_azure, oddness }, ending })
}

expect line_for(879, :eaten) == "Ate no. 12, a large azure, at oddness 87%."
expect line_for(870, :got_away) == "Missed no. 12, a large azure, at oddness 87%."
expect line_for(870, :lost_track(3)) == "Lost no. 12, a large azure, among 3 just like it."

fn line_after_stalking(shoal: List<Look>) -> Text {
  var pond = pike_among([shoal])
  _ = finish_stalk(edit pond)
  _ = hunt_until(edit pond, jaws => jaws is not :striking(_, _, _))
  sentence_for(pond.hunt.record.latest else panic("the stalk has ended"))
}

test "the line tells of the fish that was stalked" {
  expect line_after_stalking([large_azure] + List.filled(9, small_coral))
    == "Ate no. 1, a large azure, at oddness 100%."
  expect line_after_stalking(List.filled(3, medium_gold))
    == "Lost no. 1, a medium gold, among 2 just like it."
  for (larges, percent) in [(4, 20), (3, 18)] {
    expect line_after_stalking([small_gold, small_gold] + List.filled(larges, large_gold))
      .ends_with("no. 1, a small gold, at oddness {percent}%.")
  }
}

const stood_out = "[aria-label='Stood out']"
const blended_in = "[aria-label='Blended in']"

// `row` is one of the two above. The bar has to show the same shares as the figures.
fn expect_row(tab: BrowserTab, row: Str, eaten: Int, got_away: Int, lost_track: Int) {
  expect tab.texts(css("{row} span"))
    == ["{eaten} eaten", "{got_away} got away", "{lost_track} lost track"]

  total = eaten + got_away + lost_track
  expect tab.count(css("{row} .shares")) == min(total, 1)
  if total == 0 { return }
  full = tab.bounding_box(css("{row} .shares")).width
  for (part, count) in [("eaten", eaten), ("got-away", got_away), ("lost-track", lost_track)] {
    width = tab.bounding_boxes(css("{row} .shares .{part}")).sum(box => box.width)
    expect full > 100.0 and (width - full * F64(count) / F64(total)).abs() < 1.0
    expect tab.texts(css("{row} span.{part} b")) == ["{count}"]
  }
}

fn expect_no_record(tab: BrowserTab) {
  for row in [stood_out, blended_in] { expect_row(tab, row, 0, 0, 0) }
  expect tab.count(css(".latest")) == 0
}

test "the panel has the record of this pond's stalks, and a new pond has none" with test_tabs {
  set_time_limit(12m)

  // This pike's first stalk ends at 11.7 seconds, and its seventh at 41.1.
  tab = open_undrawn_pond(seed: 3)
  expect tab.texts(css(".outcomes > b")) == ["Stood out", "Blended in"]
  wait(11s)
  expect_no_record(tab)

  wait(2s)
  expect_row(tab, stood_out, 1, 0, 0)
  expect_row(tab, blended_in, 0, 0, 0)
  expect tab.texts(css(".latest")) == ["Ate no. 151, a large coral, at oddness 86%."]

  wait(29s)
  expect_row(tab, stood_out, 2, 1, 0)
  expect_row(tab, blended_in, 0, 0, 4)
  expect counts_shown(tab) is [_, _, "2 eaten", "1 got away"]
  expect tab.texts(css(".latest")) == ["Lost no. 4, a large gold, among 5 just like it."]

  tab.click("Start again")
  wait(300ms)
  expect_no_record(tab)

  wait(13s)
  expect_row(tab, stood_out, 1, 0, 0)
  tab.click("Empty the pond")
  wait(300ms)
  expect_no_record(tab)
}
