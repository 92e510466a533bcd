import shading { vec2 }
import test_tabs { BrowserTab, css, wait }
import ../helpers/tabs { fish_counted, open_undrawn_pond }
import ../helpers/touching { tap_at }

with test_tabs

// Four fish have been poured into an empty pond, which is now paused with one of them followed.
// It's a medium violet, which is the longest kind to name. Pour is chosen.
fn following_a_fish(has_touch_screen: Bool) -> BrowserTab {
  tab = open_undrawn_pond(has_touch_screen: has_touch_screen)
  tab.click("Empty the pond")
  tab.click("Violet")
  tab.click("Medium")
  wait(300ms)
  tap_at(tab, vec2(0, 0))
  wait(100ms)
  tab.click("Pause")
  tab.click("Follow")
  tap_at(tab, vec2(0, 0))
  wait(300ms)
  tab.click("Pour")
  tab
}

fn parts_open(tab: BrowserTab) -> List<Part> {
  Part.all.filter(part => {
    inside = match part {
      :panel => ".panel .story, .panel .figures, .panel svg.shoals"
      :card => ".portrait p"
      :pickers => "[aria-label=Coat], [aria-label=Size]"
    }

    tab.count(css(inside)) > 0
  })
}

test "each part starts open, and folds and unfolds by touch or key without stirring the pond" {
  set_time_limit(12m)
  tab = following_a_fish(true)
  tab.resize(360, 640)
  expect parts_open(tab) == [:panel, :card, :pickers]
  cards = tab.texts(css(".glass"))
  for part in Part.all {
    others = Part.all.filter(other => other != part)
    tab.tap("Fold {part.label}")
    expect parts_open(tab) == others
    tab.tap("Unfold {part.label}")
    expect parts_open(tab).size == 3

    tab.press_in("Fold {part.label}", "space")
    expect parts_open(tab) == others and tab.is_focused("Unfold {part.label}")
    tab.press("enter")
    expect parts_open(tab).size == 3
  }

  // A touch on the water would have set the pond going, and poured in more fish.
  expect fish_counted(tab) == 4 and tab.is_visible("Play") and tab.texts(css(".glass")) == cards

  // The rest of a card still lets a touch through.
  tab.finger_down(css("canvas"), 100.0, 60.0)
  tab.finger_up()
  expect fish_counted(tab) == 8
}

test "folded pickers show what will be poured, and a part stays folded when it comes back" {
  set_time_limit(12m)
  tab = following_a_fish(false)
  for part in Part.all { tab.click("Fold {part.label}") }
  expect tab.texts(css(".chosen")) == ["Violet, medium"]
  expect tab.count(css(".chosen .coat-violet")) == 1

  tab.click("Empty the pond")
  wait(300ms)
  expect tab.count(css(".portrait")) == 0
  tap_at(tab, vec2(0, 0))
  wait(100ms)
  tab.click("Follow")
  tap_at(tab, vec2(0, 0))
  wait(300ms)
  tab.click("Pour")
  expect parts_open(tab).is_empty() and tab.has_text(css(".portrait h2"), "a medium violet")

  for (choice, shown) in [("Any coat", "Any coat, medium"), ("Any size", "Any coat, any size")] {
    tab.click("Unfold the coat and size pickers")
    tab.click(choice)
    tab.click("Fold the coat and size pickers")
    expect tab.texts(css(".chosen")) == [shown] and tab.count(css(".chosen .swatch")) == 0
  }
}

test "on a phone, each part folds to one line, and two thirds of the window is then clear" {
  set_time_limit(12m)
  tab = following_a_fish(each(false, true))
  tab.resize(360, 640)
  for part in Part.all { tab.click("Fold {part.label}") }
  cards = tab.bounding_boxes(css(".glass"))
  expect cards.size == 2 and cards.all(card => card.height < 40.0)
  expect tab.bounding_box(css(".chosen")).height < 40.0
  expect tab.bounding_box(css(".toolbar")).y - (cards[1].y + cards[1].height) >= 640.0 * 2.0 / 3.0

  // This is the narrowest that the card gets.
  tab.resize(1100, 700)
  (title, button) =
    (tab.bounding_box(css(".portrait h2")), tab.bounding_box("Unfold the fish's card"))
  card = tab.bounding_box(css(".portrait"))
  expect title.height < 30.0 and not title.overlaps(button)
  expect button.x + button.width <= card.x + card.width
}
