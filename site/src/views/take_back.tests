import json
import test_tabs { BrowserTab, css, open_tab }
import ../player {
  board_reaches, caption, drag_along, figures, open_after, open_kitchen, open_page, open_with,
  report_in, roll, round_line, score, scores,
}
import ../rules/cook { add_freehand, add_guided, kitchen_of }
import ../rules/hand { Hand, lumpy, wavy }
import ../rules/kitchen { Kitchen }

with test_tabs

const button = "Take back my last roti"

fn triangle(tab: BrowserTab) -> List<Text> { tab.texts(css(".habit :is(b, .tally, .strength)")) }

test "the first roti is taken back by keyboard, and the page is as new" {
  tab = open_page()
  at_first = tab.texts(css("header, .board, .counter"))
  expect not tab.is_visible(button)
  tab.click("Show me")
  expect not tab.is_visible(button)
  roll(tab, Hand {})
  expect board_reaches(tab, 0.9)
  tab.press_in(button, each("enter", "space"))
  expect scores(tab) == [] and score(tab) == "?" and figures(tab) == []
  expect tab.texts(css("header, .board, .counter")) == at_first and not board_reaches(tab, 0.9)
  expect caption(tab) == "Taken back." and tab.is_focused(css(".below"))
  tab.reload()
  expect scores(tab) == []
}

test "what a roti pushed out comes back, with the average, the best score and the habit" {
  tab = open_after(0)
  saved = tab.stored(:local, "kitchen")
  roll(tab, Hand {})
  expect figures(tab) == ["Average 82", "Best ever 100"] and triangle(tab)[1] == "7 of 8 alike"
  tab.click(button)
  for _ in 0..2 {
    expect scores(tab) == List<Text>.filled(8, "79") and not tab.is_visible(button)
    expect figures(tab) == ["Average 79", "Best ever 79"] and triangle(tab)[1] == "8 of 8 alike"
    tab.reload()
  }

  expect tab.stored(:local, "kitchen") == saved and tab.stored(:local, "kitchen.replaced") is none
}

test "the guide goes with the roti that earned it" {
  tab = open_with(List.filled(7, lumpy(0.06)))
  roll(tab, lumpy(0.06))
  tab.click("Try the bent guide")
  expect round_line(tab) == "Round 1 is at 0 of 8." and tab.is_visible(css("#guide"))
  tab.click(button)
  expect scores(tab).size == 7 and not tab.is_visible(css("#guide")) and round_line(tab) == ""
  expect tab.is_visible("Roll 1 more to meet your habit") and caption(tab) == "Taken back."
}

test "a guided roti is taken back after a refusal and a look at another, and the round goes on" {
  set_time_limit(120s)
  tab = open_after(3)
  tab.click("Try the bent guide")
  roll(tab, lumpy(0.12))
  expect round_line(tab) == "Round 1 is at 4 of 8." and figures(tab)[0] == "Average 81"
  roll(tab, Hand { sweep: 270.0 }, steps: 9)
  tab.click(css(".roti:first-child"))
  tab.click(button)
  expect round_line(tab) == "Round 1 is at 3 of 8." and scores(tab) == ["89", "89", "89"]
  expect tab.is_visible(css("#guide")) and score(tab) == "?"
  for _ in 0..5 { roll(tab, lumpy(0.03)) }
  expect report_in(tab)
    == ["Round 1 averaged 89, beside 79 freehand", "Triangle: Still there", "Strength 100% to 150%"]
}

test "a round that a freehand roti ended goes on" {
  tab = open_after(3)
  roll(tab, Hand {})
  expect round_line(tab) == ""
  tab.click(button)
  expect round_line(tab) == "Round 1 is at 3 of 8. A freehand roti will end it, with no report."
  expect figures(tab) == ["Average 79", "Best ever 89"]
}

test "a habit comes back at the strength that it had" {
  var kitchen = kitchen_of(lumpy(0.06))
  add_guided(edit kitchen, 8, lumpy(0.03))
  add_freehand(edit kitchen, 2, Hand {})
  tab = open_kitchen(kitchen)
  roll(tab, Hand {})
  expect triangle(tab) == []
  tab.click(button)
  expect triangle(tab) == ["Triangle", "6 of 8 alike", "Strength 150%"]
  expect figures(tab) == ["Average 84", "Best ever 100"]
}

test "a roti that ends a round stays, and the next round's first gives back the stack it cleared" {
  set_time_limit(120s)
  reason = "Your last roti is in a report, so it stays."
  tab = open_after(6)
  tab.click("Try the bent guide")
  roll(tab, lumpy(0.03))
  expect tab.is_visible(button) and not tab.is_visible(reason)
  roll(tab, lumpy(0.03))
  expect not tab.is_visible(button) and tab.is_visible(reason)
  before = tab.texts(css("#round, .rotis, .figures, .habits, #reports"))
  roll(tab, Hand {}, steps: 12)
  expect scores(tab) == ["100"]
  tab.click(button)
  expect tab.texts(css("#round, .rotis, .figures, .habits, #reports")) == before
  expect round_line(tab).ends_with("Round 2 is at 0 of 8.")

  // The reason would seem to be about the roti that has just gone, so it waits.
  expect caption(tab) == "Taken back." and not tab.is_visible(reason)
  tab.click(css(".roti:first-child"))
  expect caption(tab) != "Taken back." and tab.is_visible(reason)
}

test "taking back drops the stroke that's under way" {
  tab = open_page()
  roll(tab, Hand {}, steps: 12)
  drag_along(tab, Hand { steps: 12 }.points())
  tab.press_in(button, "enter")
  tab.pointer_up()
  expect scores(tab) == [] and caption(tab) == "Taken back."
}

test "starting over ends the offer, but thinking better of it doesn't" {
  tab = open_page()
  roll(tab, Hand {}, steps: 12)
  for (answer, is_offered) in [("Keep them", true), ("Eat them all", false)] {
    tab.click("Start over")
    tab.click(answer)
    expect tab.is_visible(button) == is_offered
  }
}

test "the button is in view with the board, which doesn't move for it" {
  set_time_limit(120s)
  hand = Hand { waves: wavy(2, 0.08, toward: -30.0).waves + lumpy(0.06).waves }
  tab = open_with(List.filled(8, hand))
  for (width, height) in [(1366, 768), (390, 844), (320, 568), (844, 390), (568, 320)] {
    tab.resize(width, height)
    tab.click("Try the bent guide")
    board = tab.bounding_box(css(".board"))
    roll(tab, hand, steps: 12)
    expect tab.bounding_box(css(".board")) == board and not tab.bounding_box(button).overlaps(board)
    for box in [board, tab.bounding_box(button)] {
      expect box.y >= -1.0 and box.y + box.height <= F64(height) and box.x + box.width <= F64(width)
    }

    tab.click(button)
    expect tab.bounding_box(css(".board")) == board and not tab.overflows_horizontally(css("html"))
    tab.click("Back to freehand")
  }
}

test "only the tab that drew the latest roti can take it back, and the other's offer stays over" {
  (first, second) = (open_page(), open_page())
  roll(first, lumpy(0.06))
  first.focus(button)
  roll(second, lumpy(0.03))
  expect not first.is_visible(button) and first.is_focused(css(".below"))
  second.click(button)
  for tab in [first, second] {
    expect scores(tab) == ["79"]
      and figures(tab)[1] == "Best ever 79"
      and not tab.is_visible(button)
  }

  expect score(first) == "79"
}

test "a tab that hasn't heard of another's roti takes nothing back" {
  theirs = open_with(each([Hand {}, lumpy(0.03)], [lumpy(0.03)])).stored(:local, "kitchen")
  tab = open_with([])
  roll(tab, Hand {})
  tab.store(:local, "kitchen", theirs, is_heard: false)
  tab.click(button)
  expect tab.stored(:local, "kitchen") == theirs and scores(tab).last() == "89"
  expect not tab.is_visible(button) and caption(tab) != "Taken back."
}

test "a roti that's stacked on another tab's unheard one is taken back alone" {
  theirs = open_with([lumpy(0.03)]).stored(:local, "kitchen")
  tab = open_with([])
  tab.store(:local, "kitchen", theirs, is_heard: false)
  roll(tab, Hand {}, steps: 12)
  tab.click(button)
  expect tab.stored(:local, "kitchen") == theirs and scores(tab) == ["89"]
}

test "a stroke that's under way in another tab is stacked on what's left" {
  (first, second) = (open_page(), open_page())
  roll(first, Hand {}, steps: 12)
  second.click(css(".roti"))
  drag_along(second, Hand { ..lumpy(0.06), steps: 36 }.points())
  first.click(button)
  second.pointer_up()
  expect scores(first) == ["79"] and figures(first)[1] == "Best ever 79"
  expect second.is_visible(button) and not first.is_visible(button)
}

test "a roti that's taken back leaves the board of another tab that's looking at it" {
  (first, second) = (open_with(List.filled(each(0, 8), lumpy(0.06))), open_page())
  roll(first, Hand {}, steps: 12)
  second.click(css(".roti", showing: "100"))
  expect score(second) == "100" and board_reaches(second, 0.9)
  first.click(button)
  expect score(second) == "?" and not board_reaches(second, 0.9)
  expect second.is_visible(css(".invitation"))
}

// A tab that was frozen, or at another address, finds only what was saved last. So the two tabs
// here are in different browsers.
test "a roti that's taken back and replaced leaves a tab that was away" {
  first = open_page()
  roll(first, lumpy(0.12))
  second = open_tab("/", browser: "away")
  second.store(:local, "kitchen", first.stored(:local, "kitchen"))
  second.click("Roti 1, which scored 58")
  expect score(second) == "58" and board_reaches(second, 0.8)
  first.click(button)
  roll(first, Hand {}, steps: 12)
  second.store(:local, "kitchen", first.stored(:local, "kitchen"))
  expect scores(second) == ["100"] and score(second) == "?" and not board_reaches(second, 0.8)
}

test "whatever is done after a roti is taken back, it's gone from a tab that was away" {
  set_time_limit(120s)
  (before, is_guided) =
    each((Kitchen(), false), (kitchen_of(lumpy(0.06)), false), (kitchen_of(lumpy(0.06)), true))
  var slipped = copy before
  if is_guided {
    add_guided(edit slipped, 1, lumpy(0.12))
  } else {
    add_freehand(edit slipped, 1, lumpy(0.12))
  }

  tab = open_kitchen(slipped)
  for starts_over in [false, true] {
    for count in [0, 1, 2, 9, 20] {
      tab.store(:local, "kitchen", json.encode(slipped))
      if is_guided and tab.is_visible("Try the bent guide") { tab.click("Try the bent guide") }
      tab.click(css(".roti", showing: "58"))
      expect score(tab) == "58"
      var after = if starts_over { Kitchen() } else { copy before }
      add_freehand(edit after, count, lumpy(0.03))
      tab.store(:local, "kitchen", json.encode(after))
      expect score(tab) == "?" and tab.is_visible(css(".invitation"))
    }
  }
}

test "a roti that couldn't be saved can still be taken back" {
  tab = open_with([lumpy(0.06)])
  tab.set_storage_full(true)
  roll(tab, Hand {}, steps: 12)
  tab.click(button)
  expect scores(tab) == ["79"]
  tab.reload()
  expect scores(tab) == ["79"]
}
