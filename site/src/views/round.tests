import test_tabs { css }
import ../player {
  drag_along, figures, has_guide_at, open_kitchen, open_page, open_saved, open_with,
  open_with_guide_after, roll, round_line, scores,
}
import ../rules/cook { add_guided, kitchen_of, saved_before_rounds }
import ../rules/hand { Hand, lumpy, wavy }

with test_tabs

test "there's no round until there's a guide, and no count of 0 unless that's on" {
  tab = open_with(List.filled(7, lumpy(0.06)))
  expect round_line(tab) == "" and tab.count(css(".strength")) == 0
  roll(tab, lumpy(0.06), steps: 24)
  expect round_line(tab) == "" and tab.texts(css(".strength")) == ["Strength 100%"]
  tab.click("Try the bent guide")
  expect round_line(tab) == "Round 1 is at 0 of 8."
}

test "with the guide off, a round that's over is announced without the next one's count" {
  tab = open_with_guide_after(8)
  tab.click("Back to freehand")
  expect round_line(tab) == "Round 1 is over. Read its report."
}

test "the eighth roti ends the round, and the next starts at once with the new guide" {
  tab = open_with_guide_after(7)
  expect round_line(tab) == "Round 1 is at 7 of 8."
  expect has_guide_at(tab, 30.0, 0.94) and not has_guide_at(tab, 30.0, 0.91)
  roll(tab, lumpy(0.03))
  expect round_line(tab) == "Round 1 is over. Read its report. Round 2 is at 0 of 8."
  expect tab.texts(css(".strength")) == ["Strength 150%"] and scores(tab).size == 8
  expect has_guide_at(tab, 30.0, 0.91) and not has_guide_at(tab, 30.0, 0.94)
  roll(tab, Hand {}, steps: 12)
  expect round_line(tab) == "Round 2 is at 1 of 8." and scores(tab) == ["100"]
}

test "a round survives a refusal, a reload and the guide's being off, but not a freehand roti" {
  warning = "Round 1 is at 3 of 8. A freehand roti will end it, with no report."
  tab = open_with_guide_after(3)
  roll(tab, Hand { sweep: 270.0 }, steps: 9)
  tab.click("Back to freehand")
  roll(tab, Hand { sweep: 270.0 }, steps: 9)
  tab.reload()
  expect round_line(tab) == warning
  tab.click("Try the bent guide")
  expect round_line(tab) == "Round 1 is at 3 of 8."
  tab.click("Back to freehand")
  expect round_line(tab) == warning
  roll(tab, lumpy(0.06), steps: 24)
  expect round_line(tab) == ""
  tab.click("Try the bent guide")
  expect round_line(tab) == "Round 1 is at 0 of 8."
  roll(tab, Hand {}, steps: 12)
  expect round_line(tab) == "Round 1 is at 1 of 8." and scores(tab) == ["100"]
}

test "two tabs that are drawn on at once share a round, and no stroke has two guides" {
  set_time_limit(120s)
  (count, line) = each(
    (5, "Round 1 is at 7 of 8."),
    (6, "Round 1 is over. Read its report. Round 2 is at 0 of 8."),
    // Here the other tab ends the round, and bends the guide under this one's stroke.
    (7, "Round 1 is over. Read its report. Round 2 is at 0 of 8."),
  )
  (first, second) = (open_with_guide_after(count), open_page())
  second.click("Try the bent guide")
  drag_along(first, Hand { steps: 12 }.points())
  roll(second, lumpy(0.03), steps: 24)
  first.pointer_up()
  expect round_line(first) == line and round_line(second) == line
  expect scores(second).has("100") == (count < 7)
}

test "the strongest guide is wholly on the board, and clear of the words in its middle" {
  var kitchen = kitchen_of(Hand { stretch: 1.6 })
  add_guided(edit kitchen, 8, Hand { stretch: 1.6 })
  tab = open_kitchen(kitchen)
  tab.click("Try the bent guide")
  expect tab.texts(css(".strength")) == ["Strength 200%"]
  expect has_guide_at(tab, 0.0, 0.5) and has_guide_at(tab, 180.0, 0.5)
  expect has_guide_at(tab, 90.0, 1.35) and has_guide_at(tab, -90.0, 1.35)
  expect tab.bounding_box(css(".invitation")).width < 0.28 * tab.bounding_box(css(".board")).width
}

test "what was saved before there were rounds still opens, and its guided rotis are in none" {
  tab = open_saved(saved_before_rounds())
  expect scores(tab) == List<Text>.filled(8, "79")
  expect round_line(tab) == "" and tab.texts(css(".strength")) == ["Strength 100%"]
  tab.click("Try the bent guide")
  expect round_line(tab) == "Round 1 is at 0 of 8."
  expect scores(tab) == List<Text>.filled(5, "89")
  expect figures(tab) == ["Average 89", "Freehand 79", "Best ever 89"]
}

test "the board, the round, the score and the breads fit a laptop's window" {
  tab = open_with_guide_after(each(7, 8))
  tab.resize(1366, 768)
  tab.click("Back to freehand")
  tab.reload()
  for part in [".board", ".caption", "#round", ".scorecard", ".breads"] {
    box = tab.bounding_box(css(part))
    expect box.y >= 0.0 and box.y + box.height <= 768.0
  }
}

test "on a phone, the end of a round and the warning are in sight with the board" {
  tab = open_with_guide_after(each(7, 8))
  (width, height) = each((320, 568), (844, 390))
  tab.resize(width, height)
  tab.click("Back to freehand")
  for part in [".board", "#round"] {
    box = tab.bounding_box(css(part))
    expect box.y >= -1.0 and box.y + box.height <= F64(height)
  }
}

test "a counterclockwise hand with all four habits starts a round after a reload" {
  set_time_limit(120s)
  waves = wavy(2, 0.06).waves + lumpy(0.04).waves + wavy(4, 0.02).waves
  hand = Hand { waves, drift: 0.08, start: 180.0, sweep: -360.0 }
  tab = open_with(List.filled(7, hand))
  roll(tab, hand, steps: 60)
  expect scores(tab) == List<Text>.filled(8, "74")
  expect tab.texts(css(".habit .tally")) == List<Text>.filled(4, "8 of 8 alike")
  tab.reload()
  tab.click("Try the bent guide")
  roll(tab, Hand {}, steps: 12)
  expect scores(tab) == ["100"] and round_line(tab) == "Round 1 is at 1 of 8."
}
