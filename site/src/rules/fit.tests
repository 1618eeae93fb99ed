import ./hand { Hand, clumsy, wavy }
import ./point { polar }
import ./stroke { shape_of }

fn fit_of(hand: Hand) -> Fit { fit_shape(shape_of(hand.stroke())) }

test "a circle fits itself, even from a dozen spots" {
  fit = fit_of(Hand { sweep: each(360.0, -360.0), steps: each(12, 120), start: 0.0 })
  expect (fit.circle.center - Point { x: 500_000.0, y: 500_000.0 }).length() < 20.0
  expect fit.circle.radius.is_near(500_000.0, 20.0)
  expect fit.edge.errors.all(error => error.abs() < 0.0001)
}

test "no other circle nearby fits the edge better" {
  edge = fit_of(each(clumsy(), wavy(3, 0.25), Hand { drift: 0.3, sweep: -340.0 })).edge
  points = List.filled_by(sample_count, i => polar(edge.course.angle_of(i), 1.0 + edge.errors[i]))
  nudge = polar(F64(each(0..8)) / 8.0 * tau, 0.002)
  radius = each(0.998, 1.0, 1.002)
  expect points.sum(point => ((point - nudge).length() - radius).powi(2))
    > points.sum(point => (point.length() - 1.0).powi(2))
}

test "an overlap is trimmed from both ends" {
  edge = fit_of(Hand { start: 40.0, sweep: -400.0 }).edge
  expect edge.course.start.to_degrees().is_near(20.0, 0.01) and not edge.course.is_clockwise
  expect edge.gap == 0.0
}

test "a gap is closed with a straight cut" {
  edge = fit_of(Hand { sweep: 336.0 }).edge
  expect edge.gap.to_degrees().is_near(24.0, 0.1)

  // A chord across 24 degrees dips by 1 - cos 12°, or 2.2%, and the circle moves to meet it.
  expect edge.errors[174].is_near(-0.019, 0.001)
}

test "the miss is how much farther out the stroke ends" {
  expect fit_of(Hand { drift: 0.1 }).edge.miss.is_near(0.1, 0.005)
  expect fit_of(Hand { drift: -0.1, sweep: -360.0 }).edge.miss.is_near(-0.1, 0.005)
}
