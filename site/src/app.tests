import test_tabs { css, open_tab, wait }
import ./player { board, caption, color_on_board, drag_along, pixel_scale, roll }
import ./rules/hand { Hand, wavy }
import ./rules/point { Point }

with test_tabs

test "a loop is scored" {
  tab = open_tab("/")
  roll(tab, wavy(2, 0.1))
  expect caption(tab) == "65 out of 100"
}

test "a stroke that doesn't count says why" {
  tab = open_tab("/")
  roll(tab, Hand { radius: 9_000.0 })
  expect caption(tab).starts_with("That’s too small.")
  roll(tab, Hand { sweep: 300.0 })
  expect caption(tab).starts_with("That didn’t get all the way around.")
  roll(tab, Hand { sweep: 720.0 })
  expect caption(tab).starts_with("That went around more than once.")
  roll(tab, Hand {}, steps: 5)
  expect caption(tab).starts_with("That jumped too far")
  drag_along(tab, Hand { steps: 18 }.points() + Hand { sweep: -90.0, steps: 6 }.points())
  tab.pointer_up()
  expect caption(tab).starts_with("That doubled back.")
  tab.click(board)
  expect caption(tab).starts_with("That’s too small.")
}

test "the line is drawn under the pointer" {
  tab = open_tab("/")
  drag_along(tab, Hand { start: 0.0, sweep: 90.0, steps: 9 }.points())
  wait(50ms)
  expect color_on_board(tab, Point { x: 71_213.0, y: 71_213.0 }).a == 255
  expect color_on_board(tab, Point { x: 28_787.0, y: 71_213.0 }).a == 0
}

test "Escape throws a stroke away" {
  tab = open_tab("/")
  drag_along(tab, Hand { steps: 18 }.points())
  expect not tab.is_visible(css(".invitation"))
  tab.press("escape")
  tab.pointer_up()
  expect tab.is_visible(css(".invitation"))
}

test "a second finger neither joins a stroke nor ends it" {
  tab = open_tab("/")
  points = Hand { steps: 24 }.points().map(point => point * pixel_scale(tab))
  tab.finger_down(board, points[0].x, points[0].y)
  for i, point in points[1..] {
    tab.finger_move(board, point.x, point.y)
    if i == 10 {
      tab.finger_down(board, 30.0, 30.0, finger: 2)
      tab.finger_move(board, 90.0, 40.0, finger: 2)
      tab.finger_up(finger: 2)
    }
  }

  tab.finger_up()

  // The finger slides in straight lines, and a polygon of 24 sides strays by 0.26%.
  expect caption(tab) == "99 out of 100"
}

test "a touch that's interrupted isn't judged, and the next stroke is" {
  tab = open_tab("/")
  tab.finger_down(board, 100.0, 100.0)
  tab.finger_move(board, 300.0, 100.0)
  tab.cancel_touch()
  expect tab.is_visible(css(".invitation"))
  roll(tab, Hand {})
  expect caption(tab) == "100 out of 100"
}

test "the other mouse button draws nothing" {
  tab = open_tab("/")
  tab.right_click(board)
  expect tab.is_visible(css(".invitation"))
}
