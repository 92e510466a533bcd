import test_tabs { css }
import ../helpers/tabs { open_undrawn_pond }

with test_tabs

test "the help explains the stalk, the record and each kind of ring, and fits a phone" {
  set_time_limit(12m)
  tab = open_undrawn_pond()
  tab.resize(360, 640)
  tab.click("How it works")
  for words in ["stalks it for a second and a half", "loses track", "stood out", "blended in"] {
    expect tab.has_text(css(".help"), words)
  }

  rings = tab.texts(css(".rings li"))
  for k, words in ["reach", "mark", "look-alikes", "changes sides", "follow", "leading"] {
    expect rings[k].contains(words)
  }

  help = tab.bounding_box(css(".help"))
  expect help.y >= 0.0 and help.y + help.height <= 640.0
  expect not tab.overflows_horizontally(css(".help"))
}
