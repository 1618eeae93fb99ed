import ./hand { Hand, Quirks, Wave, clumsy, spot_at, wavy }
import ./point { polar }
import ./stroke { Spot, shape_of }

fn fit_of(hand: Hand) -> Fit { fit_shape(shape_of(hand.stroke())) }

test "a circle fits itself, even from a dozen spots" {
  fit = fit_of(Hand { sweep: each(360.0, -360.0), steps: each(12, 120), start: 0.0 })
  expect (fit.circle.center - Point { x: 500_000.0, y: 500_000.0 }).length() < 20.0
  expect fit.circle.radius.is_near(500_000.0, 20.0)
  expect fit.edge.errors.all(error => error.abs() < 0.0001)
}

test "no other circle nearby fits the edge better" {
  edge = fit_of(each(clumsy(), wavy(3, 0.25), Hand { drift: 0.3, sweep: -340.0 })).edge
  points = List.filled_by(sample_count, i => polar(edge.course.angle_of(i), 1.0 + edge.errors[i]))
  nudge = polar(F64(each(0..8)) / 8.0 * tau, 0.002)
  radius = each(0.998, 1.0, 1.002)
  expect points.sum(point => ((point - nudge).length() - radius).powi(2))
    > points.sum(point => (point.length() - 1.0).powi(2))
}

fn squashed(hand: Hand) -> List<Spot> {
  hand.points().map(point => spot_at(Point { ..point, y: point.y * 0.3 }))
}

// Whether moving the circle by a ten-thousandth of its radius makes it fit worse, whichever way.
fn is_centered(stroke: [Spot]) -> Bool {
  edge = fit_shape(shape_of(stroke)).edge
  points = List.filled_by(sample_count, i => polar(edge.course.angle_of(i), 1.0 + edge.errors[i]))
  best = points.sum(point => (point.length() - 1.0).powi(2))
  nudges = List.filled_by(8, way => polar(F64(way) / 8.0 * tau, 0.0001))
  nudges.all(nudge => points.sum(point => ((point - nudge).length() - 1.0).powi(2)) > best)
}

test "no circle nearby fits any believable hand better, even squashed flat" (quirks: Quirks) {
  expect is_centered(quirks.hand().stroke())

  // Squashing would widen a gap or an overlap until the loop didn't count.
  expect is_centered(squashed(Hand { ..quirks.hand(), sweep: 360.0, drift: 0.0 }))
}

test "a flat, lumpy loop is given the many rounds that it takes to settle" {
  waves: List<Wave> = [
    Wave { crests: 2, height: 0.079 },
    Wave { crests: 3, height: 0.0504 },
    Wave { crests: 4, height: 0.0288, toward: 303.0 },
  ]

  expect is_centered(squashed(Hand { waves, start: 0.0 }))
}

test "an overlap is trimmed from both ends" {
  edge = fit_of(Hand { start: 40.0, sweep: -400.0 }).edge
  expect edge.course.start.to_degrees().is_near(20.0, 0.01) and not edge.course.is_clockwise
  expect edge.gap == 0.0
}

test "a gap is closed with a straight cut" {
  edge = fit_of(Hand { sweep: 336.0 }).edge
  expect edge.gap.to_degrees().is_near(24.0, 0.1)

  // A chord across 24 degrees dips by 1 - cos 12°, or 2.2%, and the circle moves to meet it.
  expect edge.errors[174].is_near(-0.019, 0.001)
}

test "a spiral's gap is cut from where it ends to where it began" {
  hand = Hand { drift: each(0.15, -0.15), sweep: each(340.0, -340.0) }
  edge = fit_of(hand).edge
  points = List.filled_by(sample_count, i => polar(edge.course.angle_of(i), 1.0 + edge.errors[i]))
  first_cut = sample_count - (edge.gap / tau * F64(sample_count)).to_int_clamped()
  (end, start) = (points[first_cut - 2], points[0])
  for point in points[first_cut..] {
    detour = (point - end).length() + (start - point).length() - (start - end).length()
    expect detour < 0.005
  }
}

test "the miss is how much farther out the stroke ends" {
  expect fit_of(Hand { drift: 0.1 }).edge.miss.is_near(0.1, 0.005)
  expect fit_of(Hand { drift: -0.1, sweep: -360.0 }).edge.miss.is_near(-0.1, 0.005)
}
