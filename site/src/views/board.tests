import json
import test_tabs { BoundingBox, BrowserTab, css }
import ../player { board, drag_along, open_kitchen, open_with, pixel_scale, roll, score }
import ../rules/cook { add_guided, kitchen_of }
import ../rules/hand { Hand, clumsy, lumpy }
import ../rules/kitchen { Kitchen }

with test_tabs

// Scrolls to the bottom and draws a true circle, and expects the board to stay put at every spot.
// Returns where that is. Pointing scrolls the board into view until the press, so it comes first.
fn roll_at_bottom(tab: BrowserTab, halfway: fn()) -> BoundingBox {
  scale = pixel_scale(tab)
  tab.point_at(board, 50_000.0 * scale, 20_000.0 * scale)
  pointed = tab.bounding_box(board)
  tab.scroll_by(board, 0.0, 5000.0)
  place = tab.bounding_box(board)
  tab.pointer_down()
  for i, point in Hand { steps: 12 }.points() {
    tab.point_at(board, point.x * scale, point.y * scale + pointed.y - place.y)
    if i == 6 { halfway() }
    expect tab.bounding_box(board) == place
  }

  tab.pointer_up()
  expect score(tab) == "100"
  place
}

test "in a short window that's scrolled to the bottom, the board stays still for a stroke" {
  set_time_limit(120s)
  is_guided = each(false, true)
  tab = open_with(List.filled(if is_guided { 8 } else { 0 }, lumpy(0.06)))
  if is_guided { tab.click("Try the bent guide") }
  roll(tab, Hand {}, steps: 12)
  for (width, height) in [(1093, 500), (1093, 520), (1366, 480)] {
    tab.resize(width, height)
    place = roll_at_bottom(tab, () => {})
    expect tab.bounding_box(board) == place and tab.bounding_box(css("h1")).y < 0.0
  }
}

// The page is at its longest with four habits and a report, and at its shortest with no rotis.
// These windows are wide and narrow, and each leaves most of the board in view at the bottom of the
// page.
test "the board stays still for a stroke, however the page around it grows or shrinks" {
  set_time_limit(120s)
  (width, height) = each((1093, 500), (1366, 768), (1920, 1080), (800, 1700), (390, 1900))
  var longest = kitchen_of(clumsy())
  add_guided(edit longest, 8, clumsy())
  tab = open_kitchen(longest)
  tab.resize(width, height)
  for (before, after) in [(longest, Kitchen()), (Kitchen(), longest)] {
    tab.store(:local, "kitchen", json.encode(before))
    tab.click(css(".bread", showing: "Spiral"))
    _ = roll_at_bottom(tab, () => tab.store(:local, "kitchen", json.encode(after)))
  }
}

test "the board scrolls with the page again once a stroke has ended, however it ends" {
  tab = open_with([])
  tab.resize(390, 700)
  place = tab.bounding_box(board)
  drag_along(tab, Hand { steps: 12 }.points())
  if each(true, false) { tab.pointer_up() } else { tab.press("escape") }
  tab.scroll_by(board, 0.0, 50.0)
  expect tab.bounding_box(board).y == place.y - 50.0
}
