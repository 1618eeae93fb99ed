import ./attempt { Attempt }
import ./hand { Hand, Quirks, Wave, clumsy, wavy }
import ./point { polar }

fn is_alone(parts: Parts, part: Part, others_under: F64) -> Bool {
  Part.all.all(other => other == part or size_of(parts.errors_of(other)) < others_under)
}

test "each lump is found at its height, and taken for nothing else" {
  (part, crests) = each((Part.oval, 2), (Part.triangle, 3), (Part.square, 4), (Part.tremor, 9))
  hand = Hand {
    ..wavy(crests, 0.05, toward: 20.0),
    start: each(0.0, 77.0),
    sweep: each(360.0, -390.0),
  }

  parts = Attempt.by(if part == :oval { hand.with_true_oval() } else { hand }).parts()
  expect size_of(parts.errors_of(part)).is_near(0.05 / 2.0.sqrt(), 0.0002)
  expect is_alone(parts, part, 0.0002)
}

test "a lump points the same way on the screen, wherever the stroke starts and whichever way it goes" {
  parts = Attempt.by(Hand {
    ..wavy(3, 0.05, toward: 20.0),
    start: each(0.0, 200.0),
    sweep: each(360.0, -360.0),
  }).parts()

  expect (parts.triangle - polar(60.0.to_radians(), 0.05)).length() < 0.0002
}

test "a spiral isn't taken for lumps" {
  drift = each(0.15, -0.15)
  parts = Attempt.by(Hand { drift, sweep: each(360.0, -360.0, 400.0) }).parts()
  expect parts.drift.is_near(drift, 0.005) and is_alone(parts, :spiral, 0.002)
}

test "a gap is a failure to close" {
  parts = Attempt.by(Hand { sweep: 334.0 }).parts()
  expect size_of(parts.spiral) > 0.004 and is_alone(parts, :spiral, 0.0005)
}

test "a spiral with a gap is a failure to close, and nothing else" {
  parts = Attempt.by(Hand { drift: each(0.15, -0.15), sweep: each(340.0, -340.0) }).parts()
  expect is_alone(parts, :spiral, 0.002)
}

test "an oval doesn't hide a spiral that stops short" {
  hand = Hand { ..wavy(2, 0.1, toward: 120.0), drift: 0.08, sweep: 340.0 }
  expect Attempt.by(hand).parts().drift.is_near(0.08 * 340.0 / 360.0, 0.005)
}

test "a shaky loop that closes has no spiral" {
  expect size_of(Attempt.by(wavy(5, 0.04, toward: F64(each(0..6)) * 12.0)).parts().spiral) < 0.0002
}

test "a mixture is taken apart" {
  parts = Attempt.by(clumsy()).parts()
  expect parts.oval.length().is_near(0.06, 0.004)
  expect parts.triangle.length().is_near(0.03, 0.003)
  expect parts.square.length().is_near(0.015, 0.003)
  expect parts.drift.is_near(0.08, 0.015)
  expect size_of(parts.tremor).is_near(0.008 / 2.0.sqrt(), 0.001)
}

test "each fault is found at its true size, whatever the others are and wherever the loop ends" (
  quirks: Quirks,
) {
  degrees = each(340.0, 350.0, 360.0, 400.0)
  waves = quirks.hand().waves[..3]
  hand = Hand {
    ..quirks.hand(),
    waves,
    sweep: if quirks.is_clockwise { degrees } else { -degrees },
  }

  parts = Attempt.by(hand.with_true_oval()).parts()

  // A spiral moves the center that it's measured from, and the cut takes the top off any lump
  // there.
  leeway = 0.02 + 0.001 * max(0.0, 360.0 - degrees)
  expect parts.drift.is_near(hand.drift * min(degrees, 360.0) / 360.0, leeway)
  for i, found in [parts.oval, parts.triangle, parts.square] {
    expect found.length().is_near(waves[i].height, 0.012)
  }
}

type Permille = Int where -60 <= it <= 60
type Overrun = Int where -15 <= it <= 45

test "the parts add up to the whole error" (
  heights: [Permille; 6],
  drift: Permille,
  overrun: Overrun,
) {
  waves = List.filled_by(6, i => Wave {
    crests: i + 2,
    height: F64(heights[i]) / 1000.0,
    toward: F64(i * i),
  })

  edge = Attempt.by(Hand { waves, drift: F64(drift) / 500.0, sweep: F64(360 + overrun) }).edge
  parts = split(edge)
  var rest = copy edge.errors
  for part in Part.all { rest = minus(rest, parts.errors_of(part)) }

  expect rest.all(error => error.abs() < 0.00001)
}
