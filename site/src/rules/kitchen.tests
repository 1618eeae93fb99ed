import ./attempt { Attempt }
import ./cook { add_freehand, add_guided, kitchen_of, saved_before_rounds, saved_before_shakes }
import ./habit { tendency_of }
import ./hand { Hand, Wave, lumpy, wavy }
import ./report { Outcome, Verdict }

// Ovals of 2%, 4% and 10% score 93, 86 and 65.
fn oval(height: F64) -> Edge { Attempt.by(wavy(2, height)).edge }

test "a full stack drops its oldest roti, but not the best score" {
  var kitchen = Kitchen()
  _ = kitchen.add(oval(0.02), none)
  for _ in 0..8 { _ = kitchen.add(oval(0.1), none) }

  expect kitchen.freehand.map(roti => roti.number) == [2, 3, 4, 5, 6, 7, 8, 9]
  expect kitchen.best == 93 and average_score(kitchen.freehand) == 65
}

test "each stack has its own average" {
  var kitchen = Kitchen()
  expect average_score(kitchen.guided) is none
  for _ in 0..8 { _ = kitchen.add(oval(0.1), none) }
  _ = kitchen.add(oval(0.02), kitchen.guide())
  _ = kitchen.add(oval(0.04), kitchen.guide())
  expect average_score(kitchen.guided) == 90 and average_score(kitchen.freehand) == 65
}

test "a roti isn't stacked if its guide has changed, or gone" {
  var kitchen = Kitchen()
  for _ in 0..8 { _ = kitchen.add(oval(0.1), none) }
  seen = kitchen.guide()
  (height, has_guide) = each((0.04, true), (0.0, false))
  for _ in 0..3 { _ = kitchen.add(oval(height), none) }

  before = copy kitchen
  expect (kitchen.guide() is not none) == has_guide
  expect kitchen.add(oval(0.02), seen) fails GuideHasChanged {}
  expect kitchen == before
}

test "a kitchen reads back as it was saved" {
  var kitchen = Kitchen()
  _ = kitchen.add(oval(0.04), none)
  expect json.decode<Kitchen>(json.encode(kitchen)) == kitchen
}

test "a saved stack of nine isn't read, and nor is a guided roti in the freehand stack" {
  (count, is_guided, is_read) = each((8, false, true), (9, false, false), (1, true, false))
  rotis = List.filled_by(count, i => Roti { number: i + 1, edge: oval(0.04), is_guided })
  saved = `{"freehand":` + json.encode(rotis) + `,"guided":[],"made":9,"best":86}`
  expect (json.try_decode<Kitchen>(saved) is not none) == is_read
}

test "a saved roti with too few samples isn't read" {
  saved = `{"course":{"start":0,"is_clockwise":true},"errors":[0.1],"gap":0,"miss":0}`
  expect json.try_decode<Edge>(saved) is none
}

fn triangle(outcome: Outcome, before: Int, after: Int) -> List<Verdict> {
  [Verdict { part: :triangle, outcome, before, after }]
}

fn last_report(kitchen: Kitchen) -> (List<Verdict>, Int, Int) {
  report = kitchen.reports.last() else panic("there's no report")
  (report.verdicts, report.average, report.freehand_average)
}

// How many radii out the guide is, this many hours after its start at twelve o'clock.
fn guide_at(kitchen: Kitchen, hour: Int) -> F64 { 1.0 + bend_of(kitchen)[15 * hour] }

fn bend_of(kitchen: Kitchen) -> List<F64> { kitchen.guide()?.errors else panic("there's no guide") }

test "a habit that's still there stiffens the guide, until there's none left" {
  var kitchen = kitchen_of(lumpy(0.06))
  add_guided(edit kitchen, 7, lumpy(0.03))
  expect (kitchen.round(), kitchen.rolled) == (1, 7) and kitchen.reports.is_empty()
  expect guide_at(kitchen, 0).is_near(0.94, 0.001)

  add_guided(edit kitchen, 1, lumpy(0.03))
  expect last_report(kitchen) == (triangle(:still_there, 100, 150), 89, 79)
  expect (kitchen.round(), kitchen.rolled, kitchen.guided.size) == (2, 0, 8)
  expect guide_at(kitchen, 0).is_near(0.91, 0.001)

  add_guided(edit kitchen, 1, lumpy(0.015))
  expect kitchen.guided.size == 1
  add_guided(edit kitchen, 7, lumpy(0.015))
  expect last_report(kitchen) == (triangle(:still_there, 150, 175), 95, 79)

  add_guided(edit kitchen, 8, Hand {})
  expect last_report(kitchen) == (triangle(:no_habit_left, 175, 175), 100, 79)
  expect kitchen.reports.map(report => report.round) == [1, 2, 3]
}

test "a cure that's overdone eases the guide, as far as a true circle" {
  var kitchen = kitchen_of(lumpy(0.06))
  add_guided(edit kitchen, 8, lumpy(0.03, hour: 6))
  expect last_report(kitchen).0 == triangle(:overdone, 100, 50)
  add_guided(edit kitchen, 8, lumpy(0.06, hour: 6))
  expect last_report(kitchen).0 == triangle(:overdone, 50, 0)
  expect bend_of(kitchen).all(error => error == 0.0)
  expect tendency_of(parts_of(kitchen.freehand), :triangle).habit is some(pull)
    and pull.length().is_near(0.06, 0.0005)
}

test "lumps that have turned, or are in only five rotis, leave the strength alone" {
  var kitchen = kitchen_of(lumpy(0.06))
  add_guided(edit kitchen, 8, lumpy(0.06, hour: 1))
  expect last_report(kitchen).0 == triangle(:turned, 100, 100)
  add_guided(edit kitchen, 5, lumpy(0.03))
  add_guided(edit kitchen, 3, Hand {})
  expect last_report(kitchen).0 == triangle(:no_habit_left, 100, 100)
  add_guided(edit kitchen, 6, lumpy(0.03))
  add_guided(edit kitchen, 2, Hand {})
  expect last_report(kitchen).0 == triangle(:still_there, 100, 150)
  add_guided(edit kitchen, 8, lumpy(0.06))
  expect last_report(kitchen).0 == triangle(:still_there, 150, 200)
}

test "two habits are steered apart, and a fault that's new in the round isn't in the guide" {
  var kitchen = kitchen_of(Hand { ..lumpy(0.06), drift: 0.1 })
  waves = lumpy(0.03).waves + [Wave { crests: 4, height: 0.02, toward: -90.0 }]
  add_guided(edit kitchen, 8, Hand { waves, drift: -0.04 })
  spiral = Verdict { part: :spiral, outcome: :overdone, before: 100, after: 60 }
  expect last_report(kitchen) == (triangle(:still_there, 100, 150) + [spiral], 87, 77)
  expect kitchen.strengths == Strengths { triangle: 150, spiral: 60 }

  guide = kitchen.guide() else panic("there's no guide")
  bend = split(Edge { course: guide.course, errors: guide.errors, gap: 0.0, miss: -1.0 })
  expect bend.square.length() < 0.0005 and bend.drift.is_near(-0.06, 0.002)
}

test "a freehand roti ends a round with no report" {
  var kitchen = kitchen_of(lumpy(0.06))
  add_guided(edit kitchen, 3, lumpy(0.03))
  add_freehand(edit kitchen, 1, lumpy(0.06))
  add_guided(edit kitchen, 5, lumpy(0.03))
  expect (kitchen.round(), kitchen.rolled, kitchen.guided.size) == (1, 5, 5)
  expect kitchen.reports.is_empty()
}

test "a strength lasts as long as its habit, and a report outlasts both" {
  var kitchen = kitchen_of(lumpy(0.06))
  add_guided(edit kitchen, 8, lumpy(0.03))
  for (count, hand, has_guide, strength) in [
    (2, Hand {}, true, 150),
    (1, Hand {}, false, 100),
    (6, lumpy(0.06), true, 100),
  ] {
    add_freehand(edit kitchen, count, hand)
    expect (kitchen.guide() is not none, kitchen.strengths.triangle) == (has_guide, strength)
    expect last_report(kitchen) == (triangle(:still_there, 100, 150), 89, 79)
  }
}

test "the guide for a long ellipse dips to half the radius, and its strength is still 200%" {
  var kitchen = kitchen_of(Hand { stretch: 1.6 })
  add_guided(edit kitchen, 8, Hand { stretch: 1.6 })
  expect last_report(kitchen).0
    == [Verdict { part: :oval, outcome: :still_there, before: 100, after: 200 }]
  expect guide_at(kitchen, 3).is_near(0.5, 0.001) and guide_at(kitchen, 0).is_near(1.35, 0.01)
}

test "guided rotis from before rounds are in none, and only the last ten reports are kept" {
  var kitchen = json.decode<Kitchen>(saved_before_rounds())
  expect (kitchen.freehand.size, kitchen.guided.size, kitchen.best) == (8, 5, 89)
  expect (kitchen.round(), kitchen.rolled, kitchen.strengths.triangle) == (1, 0, 100)
  add_guided(edit kitchen, 3, Hand {})
  expect kitchen.guided.size == 3 and kitchen.reports.is_empty()
  add_guided(edit kitchen, 85, Hand {})
  expect kitchen.reports.map(report => report.round) == [2, 3, 4, 5, 6, 7, 8, 9, 10, 11]
  expect kitchen.round() == 12 and json.decode<Kitchen>(json.encode(kitchen)) == kitchen
}

test "rotis that were saved before a shake was allowed for keep their guide, and its round" {
  shaky = Hand { ..wavy(5, 0.04, toward: -90.0), sweep: 340.0 }
  var kitchen = json.decode<Kitchen>(saved_before_shakes(shaky))
  expect tendency_of(parts_of(kitchen.freehand), :spiral).habit is some(pull)
    and pull.x.is_near(-0.131, 0.002)
  add_guided(edit kitchen, 3, Hand {})
  expect json.decode<Kitchen>(json.encode(kitchen)).guide() == kitchen.guide()
}
