import test_tabs { BrowserTab, css }
import ../player { open_page, roll, score }
import ../rules/hand { Hand, Wave }
import ../rules/point { polar }

with test_tabs

fn diagnosis(tab: BrowserTab) -> Text { tab.texts(css(".diagnosis span")).join("") }

// Whether the bread on a griddle reaches this many radii, so many degrees past three o'clock.
fn reaches(tab: BrowserTab, griddle: Int, degrees: F64, radii: F64) -> Bool {
  target = css(".bread:nth-child({griddle}) canvas")
  middle = tab.bounding_box(target).width / 2.0
  point = polar(degrees.to_radians(), radii * middle / 1.36) + middle
  color = tab.color_at(target, point.x, point.y)
  color.r > color.b + 25
}

test "before any roti, the breads are samples that name their faults" {
  tab = open_page()
  expect tab.texts(css(".bread b")) == ["Oval", "Triangle", "Square", "Spiral", "Tremor"]
  expect tab.texts(css(".bread i")) == ["Naan", "Tikona", "Mughlai", "Lachha", "Papad"]
  expect tab.texts(css(".cost"))[1] == "three lumps"
  expect diagnosis(tab) == "These are samples, until you roll your own."
}

test "each bread has its own fault's cost, and its shape" {
  tab = open_page()
  waves: List<Wave> = [
    Wave { crests: 2, height: 0.04, toward: 90.0 },
    Wave { crests: 3, height: 0.08, toward: 60.0 },
  ]
  roll(tab, Hand { waves }, steps: 60)
  expect score(tab) == "68"
  expect tab.texts(css(".cost")) == ["−6 points", "−26 points", "no cost", "no cost", "no cost"]
  expect tab.texts(css(".costliest b")) == ["Triangle"]
  expect diagnosis(tab) == "Triangle: bulges 8.0% at 1, 5 and 9 o’clock."
  expect reaches(tab, 1, 90.0, 1.12) and not reaches(tab, 1, 0.0, 0.88)
  expect reaches(tab, 2, 60.0, 1.09) and not reaches(tab, 2, 0.0, 0.92)
  expect [0.0, 45.0, 90.0].all(at => reaches(tab, 3, at, 0.94) and not reaches(tab, 3, at, 1.07))
}
