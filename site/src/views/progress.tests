import test_tabs { BrowserTab, css, role }
import ../player { open_kitchen, roll, round_line }
import ../rules/hand { Hand, lumpy }
import ../rules/kitchen { Kitchen, kitchen_of, roll_freehand, roll_guided }

with test_tabs

// A player with lumps of 6%, who has then played a whole round with each of these hands.
fn after_rounds(hands: [Hand]) -> Kitchen {
  var kitchen = kitchen_of(lumpy(0.06))
  for hand in hands { roll_guided(edit kitchen, 8, hand) }
  kitchen
}

fn report_in(tab: BrowserTab) -> List<Text> { tab.texts(css(".report :is(h3, b, .change)")) }

const first_report: List<Text> = [
  "Round 1 averaged 89, beside 79 freehand",
  "Triangle: Still there",
  "Strength 100% to 150%",
]

test "a report comes with the eighth roti, and has a verdict for each freehand habit" {
  var kitchen = kitchen_of(Hand { ..lumpy(0.06), drift: 0.1 })
  guided = Hand { ..lumpy(0.03), drift: -0.04 }
  roll_guided(edit kitchen, 7, guided)
  tab = open_kitchen(kitchen)
  tab.click("Try the bent guide")
  expect tab.count(css("#progress")) == 0
  roll(tab, guided)
  expect report_in(tab) == [
    "Round 1 averaged 89, beside 77 freehand",
    "Triangle: Still there",
    "Strength 100% to 150%",
    "Spiral: Overdone",
    "Strength 100% to 60%",
  ]
  expect tab.texts(css(".strength")) == ["Strength 150%", "Strength 60%"]
}

test "each report can be read by keyboard, and each verdict has its own advice" {
  tab = open_kitchen(after_rounds([
    lumpy(0.03),
    lumpy(0.06, hour: 6),
    lumpy(0.06, hour: 1),
    Hand {},
  ]))
  tab.press_in("Try the bent guide", "tab")
  for (key, heading, change, advice) in [
    ("home", "Triangle: Still there", "Strength 100% to 150%", "follow the guide’s bend further"),
    ("right", "Triangle: Overdone", "Strength 150% to 50%", "Ease off"),
    ("right", "Triangle: Turned", "Strength stays at 50%", "Start at the dot"),
    ("end", "Triangle: No habit left", "Strength stays at 50%", "Keep aiming"),
  ] {
    tab.press(key)
    expect report_in(tab)[1..] == [heading, change] and tab.has_text(css(".report p"), advice)
  }
}

test "a new report is shown in place of the one that was being read" {
  var kitchen = after_rounds([lumpy(0.03), Hand {}])
  roll_guided(edit kitchen, 6, Hand {})
  tab = open_kitchen(kitchen)
  tab.click("Try the bent guide")
  tab.click(css("[role=tab]:first-child"))
  roll(tab, Hand {}, steps: 12)
  expect report_in(tab) == first_report
  roll(tab, Hand {}, steps: 12)
  expect report_in(tab)[0] == "Round 3 averaged 100, beside 79 freehand"
}

test "on a phone, a press under the board goes to the report of the round that's over" {
  tab = open_kitchen(after_rounds([lumpy(0.03), Hand {}]))
  tab.resize(390, 700)
  tab.click(css("[role=tab]:first-child"))
  tab.click("Try the bent guide")
  expect tab.bounding_box(css(".report")).y > 700.0
  tab.click("Read its report")
  box = tab.bounding_box(css(".report"))
  expect box.y >= 0.0 and box.y + box.height <= 700.0 and tab.is_focused(css("#progress"))
  expect report_in(tab)[0] == "Round 2 averaged 100, beside 79 freehand"
}

test "a report stays as it was when the habit goes" {
  var kitchen = after_rounds([lumpy(0.03)])
  roll_freehand(edit kitchen, 2, Hand {})
  tab = open_kitchen(kitchen)
  expect tab.texts(css(".habit .tally, .strength")) == ["6 of 8 alike", "Strength 150%"]
  expect report_in(tab) == first_report
  roll(tab, Hand {}, steps: 12)
  expect tab.count(css(".habit, .habits button")) == 0 and round_line(tab) == ""
  expect report_in(tab) == first_report
}

test "the last ten reports are kept, until the player starts over" {
  set_time_limit(120s)
  tab = open_kitchen(after_rounds([lumpy(0.03)] + List.filled(10, Hand {})))
  expect tab.texts(role(:tab)) == List.filled_by(10, i => "Round {i + 2}")
  tab.click("Start over")
  expect tab.has_text(css("dialog"), "your rounds, strengths and reports will be gone.")
  tab.click("Eat them all")
  expect tab.count(css("#progress")) == 0
  for _ in 0..8 { roll(tab, lumpy(0.06), steps: 12) }
  expect round_line(tab) == "Round 1 is at 0 of 8." and tab.count(css("#progress")) == 0
  expect tab.texts(css(".strength")) == ["Strength 100%"]
}
