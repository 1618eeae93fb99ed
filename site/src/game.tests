import test_tabs { BrowserTab, css }
import ./player { board, open_page, pixel_scale, score }
import ./rules/hand { Hand }

with test_tabs

const thumb = 2

// A finger slides in straight lines, and a circle needs this many of them to score 100.
fn roll_with_finger(tab: BrowserTab) {
  scale = pixel_scale(tab)
  points = Hand { steps: 48 }.points().map(point => point * scale)
  tab.finger_down(board, points[0].x, points[0].y)
  for point in points[1..] { tab.finger_move(board, point.x, point.y) }

  tab.finger_up()
}

test "a finger draws while a thumb rests in a corner, and lifting the thumb says nothing" {
  set_time_limit(120s)
  tab = open_page()
  tab.finger_down(board, 30.0, 30.0, finger: thumb)
  roll_with_finger(tab)
  expect score(tab) == "100"
  roll_with_finger(tab)
  tab.finger_up(finger: thumb)
  expect tab.texts(css(".roti")) == ["100", "100"] and score(tab) == "100"
  expect not tab.is_visible(css(".refusal"))
}
