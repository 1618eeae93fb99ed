fn leans(headings: [Heading], stray: Stray = 300) -> List<Lean> {
  headings.map(heading => Lean { heading, stray })
}

fn most_votes(all: [Lean]) -> Int { votes_for(all, favorite_heading(all)) }

test "attempts agree if they fit in a quarter turn, even across zero" {
  expect most_votes(leans([315, 0, 45, 180])) == 3
  expect most_votes(leans([314, 0, 45, 180])) == 2
}

test "a faint distortion has no vote" {
  expect most_votes(leans([10, 10, 10], stray: 50)) == 3
  expect most_votes(leans([10, 10, 10], stray: 49)) == 0
  expect most_votes([]) == 0
}

test "a habit takes six votes from a full stack" {
  part = each(Part.oval, Part.triangle, Part.square)
  expect is_habit(part, 6, 8) and not is_habit(part, 5, 8) and not is_habit(part, 7, 7)
}

test "a spiral habit takes seven votes from a full stack" {
  expect is_habit(:spiral, 7, 8) and not is_habit(:spiral, 6, 8) and not is_habit(:spiral, 7, 7)
}
