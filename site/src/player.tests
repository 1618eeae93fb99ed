// What a player does, for page tests.
import json
import test_tabs { BrowserTab, TestColor, css, open_blank_tab }
import ./rules/attempt { Attempt }
import ./rules/cook { add_guided, kitchen_of }
import ./rules/hand { Hand, lumpy }
import ./rules/kitchen { Kitchen }
import ./rules/point { Point, polar }
import ./rules/stroke { board_width }

pub const board = css("#dough")

// Without motion every picture is finished at once, which makes a test much quicker.
pub fn open_page() -> BrowserTab {
  tab = open_blank_tab()
  tab.set_reduced_motion(true)
  tab.visit("/")
  tab
}

// Opens the page for a player who has already rolled these.
pub fn open_with(hands: [Hand]) -> BrowserTab {
  var saved = Kitchen()
  for hand in hands { _ = saved.add(Attempt.by(hand).edge, none) }

  open_kitchen(saved)
}

// Opens it for a player with lumps of 6%, who has then rolled this many of 3% with the guide. The
// guide is off, as it is whenever the page opens.
pub fn open_after(count: Int) -> BrowserTab {
  var kitchen = kitchen_of(lumpy(0.06))
  add_guided(edit kitchen, count, lumpy(0.03))
  open_kitchen(kitchen)
}

pub fn open_with_guide_after(count: Int) -> BrowserTab {
  tab = open_after(count)
  tab.click("Try the bent guide")
  tab
}

pub fn open_kitchen(kitchen: Kitchen) -> BrowserTab { open_saved(json.encode(kitchen)) }

pub fn open_saved(saved: Str) -> BrowserTab {
  tab = open_page()
  tab.store(:local, "kitchen", saved)
  tab.reload()
  tab
}

// How many of the screen's pixels there are to each of the board's units.
pub fn pixel_scale(tab: BrowserTab) -> F64 { tab.bounding_box(board).width / F64(board_width) }

// Presses and drags, and doesn't let go.
pub fn drag_along(tab: BrowserTab, points: [Point]) {
  scale = pixel_scale(tab)
  for i, point in points {
    tab.point_at(board, point.x * scale, point.y * scale)
    if i == 0 { tab.pointer_down() }
  }
}

pub fn roll(tab: BrowserTab, hand: Hand, steps: Int = 36) {
  drag_along(tab, Hand { ..hand, steps }.points())
  tab.pointer_up()
}

pub fn caption(tab: BrowserTab) -> Text { tab.texts(css(".caption")).join("") }

pub fn round_line(tab: BrowserTab) -> Text { tab.texts(css("#round")).join("") }

// The heading of the report that's showing, and each verdict with its change of strength.
pub fn report_in(tab: BrowserTab) -> List<Text> { tab.texts(css(".report :is(h3, b, .change)")) }

pub fn color_on_board(tab: BrowserTab, point: Point) -> TestColor {
  scale = pixel_scale(tab)
  tab.color_at(board, point.x * scale, point.y * scale)
}

// The score of the roti that's being looked at, or "?".
pub fn score(tab: BrowserTab) -> Text { tab.texts(css(".score b")).join("") }

// The scores in the stack that's showing, oldest first.
pub fn scores(tab: BrowserTab) -> List<Text> { tab.texts(css(".roti")) }

// The scores of any rotis that are marked in the stack as being looked at.
pub fn ringed(tab: BrowserTab) -> List<Text> { tab.texts(css("[aria-current=true]")) }

// The averages and the best score, which are over the stack.
pub fn figures(tab: BrowserTab) -> List<Text> { tab.texts(css(".figures span")) }

// Whether a roti of the usual size and place covers the board this far toward three o'clock.
pub fn board_reaches(tab: BrowserTab, radii: F64) -> Bool {
  color_on_board(tab, Point { x: 50_000.0 + 30_000.0 * radii, y: 50_000.0 }).a == 255
}

// The color this many radii from the middle of a griddle, so many degrees past three o'clock.
pub fn color_on_griddle(tab: BrowserTab, griddle: Str, degrees: F64, radii: F64) -> TestColor {
  middle = tab.bounding_box(griddle).width / 2.0
  point = polar(degrees.to_radians(), radii * middle / 1.36) + middle
  tab.color_at(griddle, point.x, point.y)
}

pub fn dough_reaches(tab: BrowserTab, griddle: Str, degrees: F64, radii: F64) -> Bool {
  color = color_on_griddle(tab, griddle, degrees, radii)
  color.r > color.b + 25
}

pub fn color_on_guide(tab: BrowserTab, degrees: F64, radii: F64) -> TestColor {
  point = (polar(degrees.to_radians(), 30_000.0 * radii) + 50_000.0) * pixel_scale(tab)
  tab.color_at(css("#guide"), point.x, point.y)
}

pub fn has_guide_at(tab: BrowserTab, degrees: F64, radii: F64) -> Bool {
  color_on_guide(tab, degrees, radii).a == 255
}
