import test_tabs { BoundingBox, BrowserTab, css }
import ../player { board, open_with, pixel_scale, roll, score }
import ../rules/hand { Hand, lumpy }

with test_tabs

// Scrolls to the bottom and draws a true circle, and expects the board to stay put at every spot.
// Returns where that is. Pointing scrolls the board into view until the press, so it comes first.
fn roll_at_bottom(tab: BrowserTab) -> BoundingBox {
  scale = pixel_scale(tab)
  tab.point_at(board, 50_000.0 * scale, 20_000.0 * scale)
  pointed = tab.bounding_box(board)
  tab.scroll_by(board, 0.0, 5000.0)
  place = tab.bounding_box(board)
  tab.pointer_down()
  for point in Hand { steps: 12 }.points() {
    tab.point_at(board, point.x * scale, point.y * scale + pointed.y - place.y)
    expect tab.bounding_box(board) == place
  }

  tab.pointer_up()
  expect score(tab) == "100"
  place
}

test "in a short window that's scrolled to the bottom, the board stays still for a stroke" {
  set_time_limit(120s)
  is_guided = each(false, true)
  tab = open_with(List.filled(if is_guided { 8 } else { 0 }, lumpy(0.06)))
  if is_guided { tab.click("Try the bent guide") }
  roll(tab, Hand {}, steps: 12)
  for (width, height) in [(1093, 500), (1093, 520), (1366, 480)] {
    tab.resize(width, height)
    place = roll_at_bottom(tab)
    expect tab.bounding_box(board) == place and tab.bounding_box(css("h1")).y < 0.0
  }
}
