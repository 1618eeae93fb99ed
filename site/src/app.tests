import test_tabs { BrowserTab, css, open_tab, wait }
import ./player {
  board, board_reaches, caption, color_on_board, drag_along, open_page, open_with, pixel_scale,
  roll, score, scores,
}
import ./rules/hand { Hand, clumsy, wavy }
import ./rules/point { Point }

with test_tabs

test "a loop is scored" {
  tab = open_page()
  roll(tab, wavy(2, 0.1))
  expect score(tab) == "65" and tab.is_visible("Fold it, and nobody will know.")
  expect tab.has_text(css(".scorecard"), "by 7.1% of the radius")
}

test "the roti is baked where it was drawn, and marked where it misses its circle" {
  tab = open_page()

  // This reaches 24,000 to each side of its center, and 16,000 up and down.
  roll(tab, Hand { ..wavy(2, 0.2), center: Point { x: 35_000.0, y: 60_000.0 }, radius: 20_000.0 })
  dough = color_on_board(tab, Point { x: 35_000.0, y: 60_000.0 })
  expect dough.a == 255 and dough.r > dough.g > dough.b
  too_much = color_on_board(tab, Point { x: 57_000.0, y: 60_000.0 })
  expect too_much.a == 255 and too_much.r > too_much.g + 80
  too_little = color_on_board(tab, Point { x: 35_000.0, y: 42_000.0 })
  expect too_little.g > too_little.r + 80
  expect color_on_board(tab, Point { x: 35_000.0, y: 39_000.0 }).a == 0
  expect color_on_board(tab, Point { x: 60_000.0, y: 60_000.0 }).a == 0
}

test "the same shape scores the same anywhere, at any size and at any rate" {
  set_time_limit(120s)
  tab = open_page()
  roll(
    tab,
    Hand { ..wavy(3, 0.04), center: Point { x: 20_000.0, y: 80_000.0 }, radius: 12_000.0 },
    steps: 24,
  )
  expect score(tab) == "86"
  roll(tab, Hand {})
  expect score(tab) == "100"

  // This one strays off the board.
  roll(tab, Hand { ..wavy(3, 0.04), radius: 49_000.0 }, steps: 90)
  expect score(tab) == "86"
}

test "a stroke that doesn't count says why" {
  tab = open_page()
  roll(tab, Hand { radius: 9_000.0 })
  expect caption(tab).starts_with("That’s too small.")
  roll(tab, Hand { sweep: 300.0 })
  expect caption(tab).starts_with("That didn’t get all the way around.")
  roll(tab, Hand { sweep: 720.0 })
  expect caption(tab).starts_with("That went around more than once.")
  roll(tab, Hand {}, steps: 5)
  expect caption(tab).starts_with("That jumped too far")
  drag_along(tab, Hand { steps: 18 }.points() + Hand { sweep: -90.0, steps: 6 }.points())
  tab.pointer_up()
  expect caption(tab).starts_with("That doubled back.")
  tab.click(board)
  expect caption(tab).starts_with("That’s too small.")
}

// All that the page says of the roti that's being looked at, and whatever it marks.
fn appraisal(tab: BrowserTab) -> List<Text> {
  tab.texts(
    css(".scorecard, .bread, .diagnosis, .costliest, [aria-pressed=true], [aria-current=true]")
  )
}

type Showing = new_roti | old_roti | one_fault | example | guided_roti

test "whatever was being shown, a refusal leaves the score and the breads as they were at first" {
  set_time_limit(120s)
  tab = open_with(List.filled(8, clumsy()))
  at_first = appraisal(tab)
  for showing in Showing.all {
    match showing {
      :new_roti => roll(tab, wavy(3, 0.05), steps: 12)
      :old_roti => tab.click(css(".roti:first-child"))
      :one_fault => {
        tab.click(css(".roti:first-child"))
        tab.click(css(".bread", showing: "Spiral"))
      }
      :example => tab.click(css(".bread", showing: "Oval"))
      :guided_roti => {
        tab.click("Try the bent guide")
        roll(tab, Hand {}, steps: 12)
      }
    }

    expect appraisal(tab) != at_first
    (saved, kept) = (tab.stored(:local, "kitchen"), tab.texts(css(".rotis, .figures, .habits")))
    roll(tab, Hand { sweep: 270.0 }, steps: 3)
    expect tab.is_visible(css(".refusal")) and appraisal(tab) == at_first
    expect tab.stored(:local, "kitchen") == saved
    expect tab.texts(css(".rotis, .figures, .habits")) == kept
    expect tab.is_visible(css("#guide")) == (showing == :guided_roti)
  }
}

test "a detour is refused, and changes nothing that's saved" {
  tab = open_with([wavy(2, 0.1)])
  saved = tab.stored(:local, "kitchen")
  lap = Hand { steps: 18 }.points()
  drag_along(tab, lap[..6] + [Point { x: 95_000.0, y: 50_000.0 }] + lap[4..])
  tab.pointer_up()
  expect caption(tab) == "That took a detour. Keep to the edge of your loop."
  expect scores(tab) == ["65"] and tab.stored(:local, "kitchen") == saved
}

test "the line is drawn under the pointer" {
  tab = open_page()
  drag_along(tab, Hand { start: 0.0, sweep: 90.0, steps: 9 }.points())
  wait(50ms)
  expect color_on_board(tab, Point { x: 71_213.0, y: 71_213.0 }).a == 255
  expect color_on_board(tab, Point { x: 28_787.0, y: 71_213.0 }).a == 0
}

test "Escape throws a stroke away" {
  tab = open_page()
  drag_along(tab, Hand { steps: 18 }.points())
  expect not tab.is_visible(css(".invitation"))
  tab.press("escape")
  tab.pointer_up()
  expect tab.is_visible(css(".invitation"))
}

test "a stroke is dropped each time that the window loses focus, and the next one counts" {
  tab = open_page()
  for _ in 0..2 {
    drag_along(tab, Hand { steps: 12 }.points())
    expect not tab.is_visible(css(".invitation"))
    tab.hide()
    tab.show()
    tab.pointer_up()
    expect tab.is_visible(css(".invitation")) and scores(tab) == []
  }

  roll(tab, Hand {}, steps: 12)
  expect scores(tab) == ["100"]

  // With no stroke under way, there's nothing to drop.
  tab.hide()
  tab.show()
  expect score(tab) == "100" and not tab.is_visible(css(".invitation"))
}

test "a second finger neither joins a stroke nor ends it" {
  tab = open_page()
  points = Hand { steps: 24 }.points().map(point => point * pixel_scale(tab))
  tab.finger_down(board, points[0].x, points[0].y)
  for i, point in points[1..] {
    tab.finger_move(board, point.x, point.y)
    if i == 10 {
      tab.finger_down(board, 30.0, 30.0, finger: 2)
      tab.finger_move(board, 90.0, 40.0, finger: 2)
      tab.finger_up(finger: 2)
    }
  }

  tab.finger_up()

  // The finger slides in straight lines, and a polygon of 24 sides strays by 0.26%.
  expect score(tab) == "99"
}

test "a touch that's interrupted isn't judged, and the next stroke is" {
  tab = open_page()
  tab.finger_down(board, 100.0, 100.0)
  tab.finger_move(board, 300.0, 100.0)
  tab.cancel_touch()
  expect tab.is_visible(css(".invitation"))
  roll(tab, Hand {})
  expect score(tab) == "100"
}

test "another pointer's being interrupted doesn't drop a stroke" {
  tab = open_page()
  drag_along(tab, Hand { steps: 12 }.points())
  tab.finger_down(board, 30.0, 30.0)
  tab.cancel_touch()
  tab.pointer_up()
  expect scores(tab) == ["100"]
}

test "the other mouse button draws nothing" {
  tab = open_page()
  tab.right_click(board)
  expect tab.is_visible(css(".invitation"))
}

test "the dough is raw at first, and browns within a second" {
  tab = open_tab("/")
  roll(tab, Hand {}, steps: 12)
  raw = color_on_board(tab, Point { x: 50_000.0, y: 76_000.0 })
  wait(1s)
  expect color_on_board(tab, Point { x: 50_000.0, y: 76_000.0 }).b < raw.b - 30
}

test "the example is scored, but isn't stacked" {
  tab = open_page()
  tab.click(each("Show me", css(".bread", showing: "Oval")))
  expect tab.is_visible("That’s an example. Your turn.") and board_reaches(tab, 0.8)
  expect tab.texts(css(".costliest b")) == ["Oval"] and scores(tab) == []
}

test "drawing takes over from the example" {
  set_time_limit(120s)
  tab = open_tab("/")
  tab.set_frame_rate(10)
  tab.click("Show me")
  wait(500ms)
  roll(tab, Hand {}, steps: 12)
  wait(2s)
  expect score(tab) == "100" and scores(tab) == ["100"]
}

test "the page fits a phone, and a finger's circle is as round there" {
  tab = open_with(List.filled(8, clumsy()))
  tab.resize(each(320, 390), 700, pixel_ratio: 3.0)
  tab.click("Try the bent guide")
  frame = tab.bounding_box(board)
  expect frame.y >= -1.0 and frame.y + frame.height <= 701.0
  roll(tab, Hand {}, steps: 12)
  expect score(tab) == "100" and not tab.overflows_horizontally(css("html"))
  expect not tab.overflows_horizontally(css(".bread"))
}

test "nothing that a person presses breaks the page" {
  set_time_limit(120s)
  open_with(List.filled(8, clumsy())).run_random_steps(40)
}
