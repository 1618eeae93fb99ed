import test_tabs { BrowserTab, css }
import ./player { board, board_reaches, caption, open_page, pixel_scale, roll, score, scores }
import ./rules/hand { Hand, wavy }

with test_tabs

const thumb = 2

// A finger slides in straight lines, and a circle needs this many of them to score 100.
fn roll_with_finger(tab: BrowserTab) {
  scale = pixel_scale(tab)
  points = Hand { steps: 48 }.points().map(point => point * scale)
  tab.finger_down(board, points[0].x, points[0].y)
  for point in points[1..] { tab.finger_move(board, point.x, point.y) }

  tab.finger_up()
}

test "a finger draws while a thumb rests in a corner, and lifting the thumb says nothing" {
  set_time_limit(120s)
  tab = open_page()
  tab.finger_down(board, 30.0, 30.0, finger: thumb)
  roll_with_finger(tab)
  expect score(tab) == "100"
  roll_with_finger(tab)
  tab.finger_up(finger: thumb)
  expect scores(tab) == ["100", "100"] and score(tab) == "100"
  expect not tab.is_visible(css(".refusal"))
}

// The moments in a stroke: before the pen lands, before it moves, halfway, and once it has lifted.
const moments = 4

test "whenever a thumb lands, shifts and lifts, the pen's stroke is scored as if it were alone" {
  set_time_limit(120s)
  tab = open_page()
  scale = pixel_scale(tab)
  points = Hand { ..wavy(2, 0.1), steps: 16 }.points().map(point => point * scale)
  var rolled = 0
  for lands in 0..moments - 1 {
    for lifts in max(lands, 1)..moments {
      for moment in 0..moments {
        if moment == lands { tab.finger_down(board, 10.0, 10.0, finger: thumb) }
        if moment == lifts {
          // Until the pen has the stroke, the thumb stays just short of taking it.
          slide = scale * if moment < 2 { 4_900.0 } else { 20_000.0 }
          tab.finger_move(board, 10.0 + slide, 10.0, finger: thumb)
          tab.finger_up(finger: thumb)
          expect not tab.is_visible(css(".refusal"))
        }

        match moment {
          0 => {
            tab.point_at(board, points[0].x, points[0].y)
            tab.pointer_down()
          }
          1 => for point in points[1..8] { tab.point_at(board, point.x, point.y) }
          2 => {
            for point in points[8..] { tab.point_at(board, point.x, point.y) }
            tab.pointer_up()
          }
          else => {}
        }
      }

      rolled += 1
      expect scores(tab) == List<Text>.filled(rolled, "65")
      expect score(tab) == "65" and board_reaches(tab, 1.05)
    }
  }
}

test "a tap is too small only with no other pointer down, and until then the roti stays" {
  tab = open_page()
  roll(tab, Hand {}, steps: 12)
  tab.finger_down(board, 30.0, 30.0, finger: thumb)
  tab.click(board)
  expect score(tab) == "100" and board_reaches(tab, 0.9) and not tab.is_visible(css(".refusal"))
  tab.finger_up(finger: thumb)
  expect caption(tab).starts_with("That’s too small.") and score(tab) == "?"
}

test "a palm that slides a twentieth of the board first does take it" {
  tab = open_page()
  tab.finger_down(board, 30.0, 30.0, finger: thumb)
  tab.finger_move(board, 30.0, 30.0 + 5_100.0 * pixel_scale(tab), finger: thumb)
  roll(tab, Hand {}, steps: 12)
  expect tab.count(css(".roti, .refusal")) == 0
  tab.finger_up(finger: thumb)
  expect caption(tab).starts_with("That’s too small.")
}

test "Escape drops a pointer that has yet to move, so it neither draws nor taps" {
  tab = open_page()
  tab.finger_down(board, 30.0, 30.0)
  tab.press("escape")
  tab.finger_move(board, 300.0, 30.0)
  tab.finger_up()
  expect tab.is_visible(css(".invitation")) and not tab.is_visible(css(".refusal"))
}

test "a thumb that's interrupted, or was down as the window lost focus, doesn't silence a tap" {
  tab = open_page()
  tab.finger_down(board, 30.0, 30.0, finger: thumb)
  if each(true, false) {
    tab.cancel_touch()
  } else {
    tab.hide()
    tab.show()
  }

  tab.click(board)
  expect caption(tab).starts_with("That’s too small.")
}
