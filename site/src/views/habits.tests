import test_tabs { BrowserTab, css }
import ../player { dough_reaches, open_page, open_with, roll }
import ../rules/hand { Hand, wavy }

with test_tabs

fn title_of(tab: BrowserTab) -> Text { tab.texts(css("#habit-title")).join("") }

test "the habit is named only once the stack is full" {
  expect title_of(open_page()) == "Roll 8 to meet your habit"
  upright = wavy(2, 0.08, toward: 90.0)
  tab = open_with(List.filled(6, upright) + [wavy(3, 0.05)])
  expect title_of(tab) == "Roll 1 more to meet your habit" and tab.count(css(".habit")) == 0
  roll(tab, wavy(2, 0.08), steps: 24)
  expect title_of(tab) == "Your hand has a habit"
  expect tab.texts(css(".tally"))
    == ["6 of 8 alike", "1 of 8 alike", "0 of 8 alike", "0 of 8 alike"]
  expect tab.count(css(".agrees")) == 7 and tab.texts(css(".habit b")) == ["Oval"]
  expect tab.texts(css(".how")) == ["stretches 8.0% toward 6 and 12 o’clock"]

  // At twice its size, the habit reaches 1.16 radii down and 0.84 across.
  expect dough_reaches(tab, css("#portrait"), 90.0, 1.1)
  expect not dough_reaches(tab, css("#portrait"), 0.0, 0.92)
}

test "a habit is dropped when too few of the latest rotis have it" {
  tab = open_with(List.filled(6, Hand { drift: 0.1 }) + List.filled(2, Hand { drift: -0.1 }))
  expect tab.texts(css(".how")) == ["winds outward by 10.0%"]
  roll(tab, Hand {}, steps: 12)
  expect title_of(tab) == "No habit, only luck" and tab.count(css(".how")) == 0
}
