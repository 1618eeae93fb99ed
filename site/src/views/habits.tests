import test_tabs { BrowserTab, TestColor, css }
import ../player {
  color_on_griddle, color_on_guide, dough_reaches, drag_along, figures, has_guide_at, open_page,
  open_saved, open_with, roll, scores,
}
import ../rules/cook { saved_before_shakes }
import ../rules/hand { Hand, Wave, lumpy, wavy }

with test_tabs

fn habit_title(tab: BrowserTab) -> Text { tab.texts(css("#habit-title")).join("") }

test "the habit is named only once the stack is full" {
  expect habit_title(open_page()) == "Roll 8 to meet your habit"
  upright = wavy(2, 0.08, toward: 90.0)
  tab = open_with(List.filled(6, upright) + [wavy(3, 0.05)])
  expect habit_title(tab) == "Roll 1 more to meet your habit" and tab.count(css(".habit")) == 0
  roll(tab, wavy(2, 0.08), steps: 24)
  expect habit_title(tab) == "Your hand has a habit"
  expect tab.texts(css(".tally"))
    == ["6 of 8 alike", "1 of 8 alike", "0 of 8 alike", "0 of 8 alike"]
  expect tab.count(css(".agrees")) == 7 and tab.texts(css(".habit b")) == ["Oval"]
  expect tab.texts(css(".how")) == ["stretches 8.0% toward 6 and 12 o’clock"]

  // At twice its size, the habit reaches 1.16 radii down and 0.84 across.
  expect dough_reaches(tab, css("#portrait"), 90.0, 1.1)
  expect not dough_reaches(tab, css("#portrait"), 0.0, 0.92)
}

test "six spirals of eight are no habit, and the page says how many it takes" {
  tab = open_with(List.filled(6, Hand { drift: 0.1 }) + List.filled(2, Hand { drift: -0.1 }))
  expect tab.texts(css(".tally"))[3] == "6 of 8 alike" and tab.count(css(".habit")) == 0
  expect habit_title(tab) == "No habit so far. Keep rolling."
    and tab.count(css(".habits button")) == 0
  expect tab.has_text(css(".advice"), "in 6 of your last 8 freehand rotis, or 7 for a spiral.")
}

test "a habit is dropped when too few of the latest rotis have it" {
  tab = open_with(List.filled(7, Hand { drift: 0.1 }) + [Hand { drift: -0.1 }])
  expect tab.texts(css(".how")) == ["winds outward by 10.0%"]
  roll(tab, Hand {}, steps: 12)
  expect habit_title(tab) == "No habit so far. Keep rolling." and tab.count(css(".how")) == 0
}

test "the guide is bent against the habit, and starts where the player does" {
  tab = open_with(List.filled(8, Hand { ..wavy(2, 0.1), start: 180.0 }))
  expect tab.count(css("#guide")) == 0
  tab.click("Try the bent guide")
  expect has_guide_at(tab, 0.0, 0.9) and has_guide_at(tab, 90.0, 1.1)
  expect not has_guide_at(tab, 0.0, 1.1) and not has_guide_at(tab, 0.0, 1.0)

  // Only the dot is this wide.
  expect has_guide_at(tab, 181.0, 0.935) and not has_guide_at(tab, 1.0, 0.935)
  expect color_on_griddle(tab, css("#antidote"), 90.0, 1.2).b > 200
}

test "over a roti, the guide's line, dot and arrows are solid chalk with a solid dark border" {
  tab = open_with(List.filled(8, wavy(2, 0.1)))
  tab.click("Try the bent guide")
  roll(tab, Hand { radius: 40_000.0 }, steps: 12)
  (chalk, slate) =
    (TestColor { r: 155, g: 232, b: 255, a: 255 }, TestColor { r: 6, g: 30, b: 44, a: 255 })

  // Each of these goes outward across one mark: the line, the dot, and the second arrow's barb.
  for (degrees, from) in [(0.0, 0.9), (-89.0, 1.13), (-47.0, 1.037)] {
    colors = List.filled_by(25, i => color_on_guide(tab, degrees, from + 0.003 * F64(i)))
    expect colors[0] == chalk and colors.has(slate) and colors[24].a == 0
  }
}

test "the portrait and the guide have every habit, and not a larger fault that isn't one" {
  tab = open_with(List.filled_by(8, i => Hand {
    waves: [
      Wave { crests: 2, height: 0.06, toward: if i < 5 { 0.0 } else { 90.0 } },
      Wave { crests: 3, height: 0.04 },
      Wave { crests: 4, height: 0.04 },
    ],
  }))

  expect tab.texts(css(".habit b")) == ["Triangle", "Square"]

  // Together the habits reach 1.08 radii at three o'clock, and cancel at nine. The portrait doubles
  // that.
  picture = css("#portrait")
  expect dough_reaches(tab, picture, 0.0, 1.11) and not dough_reaches(tab, picture, 0.0, 1.22)
  expect dough_reaches(tab, picture, 180.0, 0.94) and not dough_reaches(tab, picture, 180.0, 1.07)
  tab.click("Try the bent guide")
  expect has_guide_at(tab, 0.0, 0.92) and has_guide_at(tab, 180.0, 1.0)
}

test "guided rotis are scored against a circle, and leave the habit as it was" {
  tab = open_with(List.filled(6, wavy(2, 0.1)) + List.filled(2, Hand {}))
  tab.click("Try the bent guide")
  expect scores(tab) == []
  roll(tab, wavy(2, -0.1), steps: 24)
  roll(tab, wavy(2, 0.02), steps: 24)
  expect scores(tab) == ["65", "93"]
  expect figures(tab) == ["Average 79", "Freehand 74", "Best ever 100"]
  expect tab.texts(css(".tally"))[0] == "6 of 8 alike"
  tab.click("Back to freehand")
  expect scores(tab).size == 8 and tab.count(css("#guide")) == 0
}

test "the guide goes when the habit does, even in another tab" {
  tab = open_with(List.filled(6, wavy(2, 0.1)) + List.filled(2, Hand {}))
  tab.click("Try the bent guide")
  roll(open_page(), Hand {}, steps: 12)
  expect tab.count(css("#guide")) == 0 and tab.count(css(".habits button")) == 0
  expect tab.texts(css("#stack-title")) == ["Your stack"]
}

test "a stroke that began with the guide isn't stacked as freehand when the guide goes" {
  tab = open_with(List.filled(6, wavy(2, 0.1)) + List.filled(2, Hand {}))
  tab.click("Try the bent guide")
  drag_along(tab, Hand { ..wavy(2, 0.02), steps: 24 }.points())
  roll(open_page(), Hand {}, steps: 12)
  tab.pointer_up()
  expect scores(tab) == ["65", "65", "65", "65", "65", "100", "100", "100"]
}

test "a guided stroke is dropped if another tab bends the guide under it, and the next one counts" {
  tab = open_with(List.filled(8, wavy(2, 0.1)))
  tab.click("Try the bent guide")
  drag_along(tab, Hand { steps: 12 }.points())
  roll(open_page(), wavy(2, 0.04), steps: 12)
  tab.pointer_up()
  expect scores(tab) == [] and tab.is_visible(css(".invitation"))
  roll(tab, Hand {}, steps: 12)
  expect scores(tab) == ["100"]
}

test "a tab that hasn't heard of a new guide drops its stroke, and then shows that guide" {
  saved = open_with(List.filled(8, wavy(2, 0.04))).stored(:local, "kitchen")
  tab = open_with(List.filled(8, wavy(2, 0.1)))
  tab.click("Try the bent guide")
  tab.store(:local, "kitchen", saved, is_heard: false)
  roll(tab, Hand {}, steps: 12)
  expect scores(tab) == [] and tab.stored(:local, "kitchen") == saved
  expect has_guide_at(tab, 0.0, 0.96) and not has_guide_at(tab, 0.0, 0.9)
  roll(tab, Hand {}, steps: 12)
  expect scores(tab) == ["100"]
}

test "until there's a habit, the tries are laid over each other with their wobbles doubled" {
  tab = open_with(List.filled(5, wavy(2, 0.1)))
  expect color_on_griddle(tab, css("#portrait"), 0.0, 1.2).r > 100
  expect color_on_griddle(tab, css("#portrait"), 0.0, 0.8).r < 40
}

test "each strength is on a line with its own habit's description, however long that is" {
  waves = wavy(2, 0.08, toward: -30.0).waves + lumpy(0.06).waves
  tab = open_with(List.filled(8, Hand { waves }))
  expect tab.texts(css(".how"))
    == ["stretches 8.0% toward 2 and 8 o’clock", "bulges 6.0% at 4, 8 and 12 o’clock"]
  for (width, height) in [(1366, 768), (390, 844), (320, 568)] {
    tab.resize(width, height)
    descriptions = tab.bounding_boxes(css(".how"))
    for i, strength in tab.bounding_boxes(css(".strength")) {
      expect strength.y.is_near(descriptions[i].y, 1.0) and strength.height < 20.0
    }

    expect not tab.overflows_horizontally(css("html, .habit"))
  }
}

test "rotis that were saved before a shake was allowed for keep their habits until they're replaced" {
  set_time_limit(120s)
  shaky = Hand { ..wavy(5, 0.04, toward: -90.0), sweep: 340.0 }
  tab = open_saved(saved_before_shakes(shaky))
  expect scores(tab) == List<Text>.filled(8, "86")
  expect tab.count(css(".habit")) == 4 and tab.texts(css(".how"))[3] == "winds inward by 13.1%"
  roll(tab, shaky, steps: 60)
  expect tab.texts(css(".habit b")) == ["Oval", "Triangle", "Square", "Spiral"]
  roll(tab, shaky, steps: 60)
  expect tab.texts(css(".habit b")) == ["Oval", "Triangle", "Square"]
  roll(tab, shaky, steps: 60)
  expect tab.count(css(".habit")) == 0
}
