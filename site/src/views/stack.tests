import test_tabs { css }
import ../player {
  board_reaches, drag_along, figures, open_page, open_with, ringed, roll, score, scores,
}
import ../rules/hand { Hand, lumpy, wavy }

with test_tabs

test "rotis that count are stacked, and are still there after a reload" {
  tab = open_page()
  expect scores(tab) == [] and tab.count(css(".vacant")) == 8
  roll(tab, wavy(2, 0.02), steps: 24)
  roll(tab, Hand { sweep: 200.0 }, steps: 8)
  roll(tab, wavy(2, 0.1), steps: 24)
  tab.reload()
  expect scores(tab) == ["93", "65"] and tab.count(css(".vacant")) == 6
  expect figures(tab) == ["Average 79", "Best ever 93"]
}

test "a ninth roti pushes out the first" {
  tab = open_with([wavy(2, 0.02)] + List.filled(7, wavy(2, 0.1)))
  roll(tab, wavy(2, 0.04), steps: 24)
  expect scores(tab) == ["65", "65", "65", "65", "65", "65", "65", "86"]
  expect figures(tab) == ["Average 68", "Best ever 93"]
}

test "pressing a roti brings it back, and doesn't stack it again" {
  tab = open_with([wavy(2, 0.2), wavy(3, 0.04)])
  tab.click("Roti 1, which scored 29")
  expect score(tab) == "29" and tab.texts(css(".costliest b")) == ["Oval"]
  expect board_reaches(tab, 1.15) and not board_reaches(tab, 1.25)
  tab.click("Roti 2, which scored 86")
  expect tab.texts(css(".costliest b")) == ["Triangle"]
  expect ringed(tab) == ["86"] and scores(tab) == ["29", "86"]
}

test "choosing a roti or a bread by keyboard drops the stroke that's under way" {
  tab = open_with([wavy(2, 0.1)])
  drag_along(tab, Hand { steps: 12 }.points())
  tab.press_in(each("Roti 1, which scored 65", css(".bread", showing: "Oval")), "enter")
  tab.pointer_up()
  expect scores(tab) == ["65"] and not tab.is_visible(css(".invitation"))
}

test "starting over asks first" {
  tab = open_with([wavy(2, 0.1)])
  tab.click("Roti 1, which scored 65")
  tab.click("Start over")
  tab.click("Keep them")
  expect scores(tab) == ["65"]
  tab.click("Start over")
  tab.press("escape")
  expect scores(tab) == ["65"]
  tab.click("Start over")
  tab.click("Eat them all")
  expect scores(tab) == [] and score(tab) == "?" and tab.is_visible(css(".invitation"))
  tab.reload()
  expect scores(tab) == [] and tab.is_visible("Show me") and not tab.is_visible("Start over")
}

test "two tabs that are drawn on at once share one stack" {
  (first, second) = (open_page(), open_page())
  drag_along(first, Hand { ..wavy(2, 0.1), steps: 24 }.points())
  roll(second, Hand {}, steps: 12)
  first.pointer_up()
  expect scores(first) == ["100", "65"] and scores(second) == ["100", "65"]
  expect ringed(first) == ["65"]
  expect ringed(second) == ["100"]
}

test "the game goes on if what was saved is damaged, or nothing can be saved" {
  tab = open_page()
  tab.store(:local, "kitchen", `{"freehand":[{"number":1,"edge":{}}]}`)
  tab.reload()
  tab.set_storage_full(true)
  roll(tab, Hand {}, steps: 12)
  roll(tab, wavy(2, 0.1), steps: 24)
  expect scores(tab) == ["100", "65"]
}

test "a roti in the stack has its own shape" {
  tab = open_with([wavy(2, 0.2)])
  picture = css(".roti canvas")
  width = tab.bounding_box(picture).width
  expect tab.color_at(picture, width * 0.94, width * 0.5).a == 255
  expect tab.color_at(picture, width * 0.5, width * 0.1).a == 0
}

type Elsewhere = rolls_one | rolls_it_off | starts_over

test "whatever another tab does, the roti on the board is marked while it's stacked, and no other" {
  set_time_limit(120s)
  elsewhere = each(Elsewhere.all)
  tab = open_with(
    [wavy(2, 0.1)] + List.filled(if elsewhere == :rolls_it_off { 7 } else { 1 }, Hand {})
  )
  tab.click("Roti 1, which scored 65")
  other = open_page()
  if elsewhere == :starts_over {
    other.click("Start over")
    other.click("Eat them all")
  }

  roll(other, Hand {}, steps: 12)

  // Starting over looks just like taking every roti back.
  expect score(tab) == if elsewhere == :starts_over { "?" } else { "65" }
  expect scores(tab).has("65") == (elsewhere == :rolls_one)
  expect ringed(tab) == scores(tab).filter(shown => shown == "65")
}

test "a refused stroke shows no score, and leaves the stack, the habit and the guide" {
  ellipse = Hand { stretch: 1.25 }
  tab = open_with(List.filled(7, ellipse))
  roll(tab, ellipse)
  expect tab.texts(css(".tally"))
    == ["8 of 8 alike", "0 of 8 alike", "0 of 8 alike", "0 of 8 alike"]
  expect score(tab) == "61" and tab.texts(css(".cost"))[0] == "−39 points"
  roll(tab, Hand { sweep: 270.0 }, steps: 9)
  expect tab.is_visible(css(".refusal")) and score(tab) == "?"
  expect tab.texts(css(".cost"))[0] == "a stretch" and ringed(tab) == []
  expect scores(tab) == List<Text>.filled(7, "60") + ["61"] and tab.is_visible("Try the bent guide")
  tab.click("Roti 1, which scored 60")
  expect score(tab) == "60" and not tab.is_visible(css(".refusal"))
}

test "a roti that's pushed off the stack stays on another tab's board, until the player starts over" {
  set_time_limit(120s)
  (first, second) = (open_with([lumpy(0.12)] + List.filled(7, Hand {})), open_page())
  second.click("Roti 1, which scored 58")
  roll(first, Hand {}, steps: 12)
  expect score(second) == "58" and board_reaches(second, 0.8)
  expect scores(second) == List<Text>.filled(8, "100")
  expect ringed(second) == []
  second.click("Roti 9, which scored 100")
  first.click("Start over")
  first.click("Eat them all")
  expect scores(second) == [] and score(second) == "?"
}
