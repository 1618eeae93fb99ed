import ./hand { wavy }
import ./judge { judge }

// Ovals of 2%, 4% and 10% score 93, 86 and 65.
fn oval(height: F64) -> Edge { judge(wavy(2, height).stroke()).edge }

test "a full stack drops its oldest roti, but not the best score" {
  var kitchen = Kitchen()
  _ = kitchen.add(oval(0.02), none)
  for _ in 0..8 { _ = kitchen.add(oval(0.1), none) }

  expect kitchen.freehand.map(roti => roti.number) == [2, 3, 4, 5, 6, 7, 8, 9]
  expect kitchen.best == 93 and average_score(kitchen.freehand) == 65
}

test "each stack has its own average" {
  var kitchen = Kitchen()
  expect average_score(kitchen.guided) is none
  for _ in 0..8 { _ = kitchen.add(oval(0.1), none) }
  _ = kitchen.add(oval(0.02), kitchen.guide())
  _ = kitchen.add(oval(0.04), kitchen.guide())
  expect average_score(kitchen.guided) == 90 and average_score(kitchen.freehand) == 65
}

test "a roti isn't stacked if its guide has changed, or gone" {
  var kitchen = Kitchen()
  for _ in 0..8 { _ = kitchen.add(oval(0.1), none) }
  seen = kitchen.guide()
  (height, has_guide) = each((0.04, true), (0.0, false))
  for _ in 0..3 { _ = kitchen.add(oval(height), none) }

  before = copy kitchen
  expect (kitchen.guide() is not none) == has_guide
  expect kitchen.add(oval(0.02), seen) fails GuideHasChanged {}
  expect kitchen == before
}

test "a kitchen reads back as it was saved" {
  var kitchen = Kitchen()
  _ = kitchen.add(oval(0.04), none)
  expect json.decode<Kitchen>(json.encode(kitchen)) == kitchen
}

test "a saved stack of nine isn't read, and nor is a guided roti in the freehand stack" {
  (count, is_guided, is_read) = each((8, false, true), (9, false, false), (1, true, false))
  rotis = List.filled_by(count, i => Roti { number: i + 1, edge: oval(0.04), is_guided })
  saved = `{"freehand":` + json.encode(rotis) + `,"guided":[],"made":9,"best":86}`
  expect (json.try_decode<Kitchen>(saved) is not none) == is_read
}

test "a saved roti with too few samples isn't read" {
  saved = `{"course":{"start":0,"is_clockwise":true},"errors":[0.1],"gap":0,"miss":0}`
  expect json.try_decode<Edge>(saved) is none
}
