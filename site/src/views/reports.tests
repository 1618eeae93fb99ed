import test_tabs { BrowserTab, css, role }
import ../player { open_kitchen, open_page, report_in, roll, round_line }
import ../rules/cook { add_freehand, add_guided, kitchen_of }
import ../rules/hand { Hand, lumpy }
import ../rules/kitchen { Kitchen }
import ../rules/point { mix }

with test_tabs

// A player with lumps of 6%, who has then played a whole round with each of these hands.
fn after_rounds(hands: [Hand]) -> Kitchen {
  var kitchen = kitchen_of(lumpy(0.06))
  for hand in hands { add_guided(edit kitchen, 8, hand) }
  kitchen
}

const first_report: List<Text> = [
  "Round 1 averaged 89, beside 79 freehand",
  "Triangle: Still there",
  "Strength 100% to 150%",
]

test "the game in README.md goes from a first roti to a first report" {
  set_time_limit(120s)
  tab = open_page()
  for _ in 0..8 { roll(tab, lumpy(0.06)) }
  expect tab.is_visible("Your hand has a habit")
  tab.click("Try the bent guide")
  for _ in 0..8 { roll(tab, lumpy(0.03)) }
  tab.click("Read its report")
  expect report_in(tab) == first_report
}

test "a report comes with the eighth roti, and has a verdict for each freehand habit" {
  var kitchen = kitchen_of(Hand { ..lumpy(0.06), drift: 0.1 })
  guided = Hand { ..lumpy(0.03), drift: -0.04 }
  add_guided(edit kitchen, 7, guided)
  tab = open_kitchen(kitchen)
  tab.click("Try the bent guide")
  expect tab.count(css("#reports")) == 0
  roll(tab, guided)
  expect report_in(tab) == [
    "Round 1 averaged 89, beside 77 freehand",
    "Triangle: Still there",
    "Strength 100% to 150%",
    "Spiral: Overdone",
    "Strength 100% to 60%",
  ]
  expect tab.texts(css(".strength")) == ["Strength 150%", "Strength 60%"]
}

test "each report can be read by keyboard, and each verdict has its own advice" {
  tab = open_kitchen(after_rounds([
    lumpy(0.03),
    lumpy(0.06, hour: 6),
    lumpy(0.06, hour: 1),
    Hand {},
  ]))
  tab.press_in("Try the bent guide", "tab")
  for (key, heading, change, advice) in [
    ("home", "Triangle: Still there", "Strength 100% to 150%", "Aim right at the guide’s bends"),
    ("right", "Triangle: Overdone", "Strength 150% to 50%", "Ease off"),
    ("right", "Triangle: Turned", "Strength stays at 50%", "Start at the dot"),
    ("end", "Triangle: No habit left", "Strength stays at 50%", "Keep aiming"),
  ] {
    tab.press(key)
    expect report_in(tab)[1..] == [heading, change] and tab.has_text(css(".report p"), advice)
  }
}

test "a new report is shown in place of the one that was being read" {
  var kitchen = after_rounds([lumpy(0.03), Hand {}])
  add_guided(edit kitchen, 6, Hand {})
  tab = open_kitchen(kitchen)
  tab.click("Try the bent guide")
  tab.click(css("[role=tab]:first-child"))
  roll(tab, Hand {}, steps: 12)
  expect report_in(tab) == first_report
  roll(tab, Hand {}, steps: 12)
  expect report_in(tab)[0] == "Round 3 averaged 100, beside 79 freehand"
}

test "on a phone, a press under the board goes to the report of the round that's over" {
  tab = open_kitchen(after_rounds([lumpy(0.03), Hand {}]))
  tab.resize(390, 700)
  tab.click(css("[role=tab]:first-child"))
  tab.click("Try the bent guide")
  expect tab.bounding_box(css(".report")).y > 700.0
  tab.click("Read its report")
  box = tab.bounding_box(css(".report"))
  expect box.y >= 0.0 and box.y + box.height <= 700.0 and tab.is_focused(css("#reports"))
  expect report_in(tab)[0] == "Round 2 averaged 100, beside 79 freehand"
}

test "a report stays as it was when the habit goes" {
  var kitchen = after_rounds([lumpy(0.03)])
  add_freehand(edit kitchen, 2, Hand {})
  tab = open_kitchen(kitchen)
  expect tab.texts(css(".habit .tally, .strength")) == ["6 of 8 alike", "Strength 150%"]
  expect report_in(tab) == first_report
  roll(tab, Hand {}, steps: 12)
  expect tab.count(css(".habit, .habits button")) == 0 and round_line(tab) == ""
  expect report_in(tab) == first_report
}

test "the last ten reports are kept, until the player starts over" {
  set_time_limit(120s)
  tab = open_kitchen(after_rounds([lumpy(0.03)] + List.filled(10, Hand {})))
  expect tab.texts(role(:tab))
    == List.filled_by(10, i => "Round {i + 2} averaged 100 with the guide, 79 freehand")
  tab.click("Start over")
  expect tab.has_text(css("dialog"), "your rounds, strengths and reports will be gone.")
  tab.click("Eat them all")
  expect tab.count(css("#reports")) == 0
  for _ in 0..8 { roll(tab, lumpy(0.06), steps: 12) }
  tab.click("Try the bent guide")
  expect round_line(tab) == "Round 1 is at 0 of 8." and tab.count(css("#reports")) == 0
  expect tab.texts(css(".strength")) == ["Strength 100%"]
}

// The scores that one series' dots stand for, by their height between the chart's two levels.
fn charted(tab: BrowserTab, series: Str) -> List<Int> {
  [top, bottom] = tab.bounding_boxes(css("#chart .level")).map(box => box.y + box.height / 2.0)
    else panic("there are two levels")
  floor = tab.texts(css("#chart text"))[1].to_float() else panic("a level is a number")
  tab.bounding_boxes(css("#chart .{series} circle")).map(box => {
    share = (box.y + box.height / 2.0 - top) / (bottom - top)
    mix(100.0, floor, share).round().to_int_clamped()
  })
}

test "the chart has both averages of each round, oldest first, over a tab with the figures" {
  var kitchen = after_rounds([lumpy(0.03), lumpy(0.015)])
  add_freehand(edit kitchen, 8, lumpy(0.1))
  add_guided(edit kitchen, 8, Hand {})
  tab = open_kitchen(kitchen)
  expect charted(tab, "guided") == [89, 95, 100] and charted(tab, "freehand") == [79, 79, 65]
  expect tab.texts(role(:tab)) == [
    "Round 1 averaged 89 with the guide, 79 freehand",
    "Round 2 averaged 95 with the guide, 79 freehand",
    "Round 3 averaged 100 with the guide, 65 freehand",
  ]
  columns = tab.bounding_boxes(role(:tab))
  for i, dot in tab.bounding_boxes(css("#chart .guided circle")) {
    expect (dot.x + dot.width / 2.0).is_near(columns[i].x + columns[i].width / 2.0, 1.0)
  }
}

test "a lone round is charted, at either end of the scale" {
  (freehand, guided, scores) = each((0.008, 0.0, [97, 100]), (0.06, 0.3, [79, 0]))
  var kitchen = kitchen_of(lumpy(freehand))
  add_guided(edit kitchen, 8, lumpy(guided))
  tab = open_kitchen(kitchen)
  expect charted(tab, "freehand") + charted(tab, "guided") == scores
}

test "ten rounds fit a small phone, and nothing that a person presses there breaks the page" {
  set_time_limit(120s)
  tab = open_kitchen(after_rounds(List.filled(11, Hand {})))
  tab.resize(320, 568)
  expect not tab.overflows_horizontally(css("html, [role=tablist], [role=tab]"))
  tab.run_random_steps(25)
}
