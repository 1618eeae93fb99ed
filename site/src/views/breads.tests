import test_tabs { BrowserTab, css, open_tab, wait }
import ../player {
  board_reaches, caption, dough_reaches, drag_along, open_page, ringed, roll, score, scores,
}
import ../rules/hand { Hand, Wave, lumpy }

with test_tabs

fn diagnosis(tab: BrowserTab) -> Text { tab.texts(css(".diagnosis span")).join("") }

fn reaches(tab: BrowserTab, griddle: Int, degrees: F64, radii: F64) -> Bool {
  dough_reaches(tab, css(".bread:nth-child({griddle}) canvas"), degrees, radii)
}

test "before any roti, the breads are samples that name their faults" {
  tab = open_page()
  expect tab.texts(css(".bread b")) == ["Oval", "Triangle", "Square", "Spiral", "Tremor"]
  expect tab.texts(css(".bread i")) == ["Naan", "Tikona", "Mughlai", "Lachha", "Papad"]
  expect tab.texts(css(".cost"))[1] == "three lumps"
  expect diagnosis(tab) == "These are samples, until you roll your own."
}

test "each bread has its own fault's cost, and its shape" {
  tab = open_page()
  waves: List<Wave> = [
    Wave { crests: 2, height: 0.04, toward: 90.0 },
    Wave { crests: 3, height: 0.08, toward: 60.0 },
  ]
  roll(tab, Hand { waves }, steps: 60)
  expect score(tab) == "68"
  expect tab.texts(css(".cost")) == ["−6 points", "−26 points", "no cost", "no cost", "no cost"]
  expect tab.texts(css(".costliest b")) == ["Triangle"]
  expect diagnosis(tab) == "Triangle: bulges 8.0% at 1, 5 and 9 o’clock."
  expect reaches(tab, 1, 90.0, 1.12) and not reaches(tab, 1, 0.0, 0.88)
  expect reaches(tab, 2, 60.0, 1.09) and not reaches(tab, 2, 0.0, 0.92)
  expect [0.0, 45.0, 90.0].all(at => reaches(tab, 3, at, 0.94) and not reaches(tab, 3, at, 1.07))
}

// A flat oval with a triangle on it, which reaches 1.3 radii at three o'clock. The oval alone
// reaches 1.2, and the triangle 1.1.
fn roll_lopsided(tab: BrowserTab) {
  waves: List<Wave> = [Wave { crests: 2, height: 0.2 }, Wave { crests: 3, height: 0.1 }]
  roll(tab, Hand { waves }, steps: 24)
}

test "pressing a bread shows that fault alone on the board, until it's pressed again" {
  tab = open_page()
  roll_lopsided(tab)
  tab.click(css(".bread", showing: "Triangle"))
  expect board_reaches(tab, 1.06) and not board_reaches(tab, 1.15)
  expect caption(tab).starts_with("Triangle alone") and diagnosis(tab).starts_with("Triangle:")
  tab.click(css(".bread", showing: "Triangle"))
  expect board_reaches(tab, 1.25) and diagnosis(tab).starts_with("Oval:")
}

test "a new roti is shown whole, and after a spoiled stroke a bread is the example's" {
  tab = open_page()
  roll(tab, Hand {}, steps: 12)
  tab.click(css(".bread", showing: "Square"))
  roll_lopsided(tab)
  expect tab.count(css("[aria-pressed=true]")) == 0 and board_reaches(tab, 1.25)
  roll(tab, Hand { sweep: 90.0 }, steps: 4)
  expect not board_reaches(tab, 1.15)
  tab.click(css(".bread", showing: "Oval"))
  expect tab.is_visible("That’s an example. Your turn.") and caption(tab).starts_with("Oval alone")
  expect board_reaches(tab, 1.0) and not board_reaches(tab, 1.18)
}

test "pressing breads in quick succession ends on the last" {
  set_time_limit(120s)
  tab = open_tab("/")
  roll_lopsided(tab)
  tab.click(css(".bread", showing: "Tremor"))
  tab.click(css(".bread", showing: "Oval"))
  wait(500ms)
  expect board_reaches(tab, 1.15) and not board_reaches(tab, 1.25)
}

test "the example's 31 lost points are shared among all five faults, and each can be read" {
  tab = open_page()
  tab.click("Show me")
  expect score(tab) == "69" and scores(tab) == []
  expect tab.texts(css(".cost"))
    == ["−18 points", "−7 points", "−2 points", "−3 points", "−1 point"]
  expect diagnosis(tab) == "Oval: stretches 6.1% toward 2 and 8 o’clock."
  tab.click(css(".bread", showing: "Spiral"))
  expect diagnosis(tab) == "Spiral: winds outward by 9.2%."
}

test "a loop that stops short is told by how much, and of any spiral that it has" {
  set_time_limit(120s)
  tab = open_page()
  roll(tab, Hand { sweep: 340.0 })
  expect score(tab) == "99" and diagnosis(tab) == "Spiral: stops 20° short."
  roll(tab, Hand { sweep: 340.0, drift: -0.1 })
  expect score(tab) == "92"
  expect diagnosis(tab) == "Spiral: winds inward by 9.4%, and stops 20° short."
}

test "after Escape, the last roti keeps its score and its offer, and a bread shows its fault" {
  tab = open_page()
  roll(tab, lumpy(0.06))
  drag_along(tab, Hand { sweep: 180.0, steps: 9 }.points())
  tab.press("escape")
  tab.pointer_up()
  expect tab.has_text(css(".invitation"), "Draw a circle") and not board_reaches(tab, 0.9)
  expect score(tab) == "79" and ringed(tab) == ["79"]
  expect tab.is_visible("Take back my last roti")
  tab.click(css(".bread", showing: "Triangle"))
  expect diagnosis(tab) == "Triangle: bulges 6.0% at 4, 8 and 12 o’clock."
  expect caption(tab).starts_with("Triangle alone") and board_reaches(tab, 0.9)
}
