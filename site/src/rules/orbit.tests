import math { tau }
import ./habit { eight_like }
import ./hand { Hand, Tail }
import ./point { polar }

test "the curve through a deep notch doesn't overshoot the center" {
  points = List.filled_by(13, i => polar(F64(i) / 12.0 * tau, if i is 4 | 5 { 1.0 } else { 100.0 }))
  expect Orbit(points, Point {}).radius_at(4.5 / 12.0 * tau) == 0.0
}

test "a flick of half the radius beside a gap makes no habit" {
  flick = Tail { reach: 0.5, lean: each(2.5, 0.0) }
  (score, _, habits) = eight_like(Hand { sweep: 335.0, steps: 300 }.with_tails(flick))
  expect habits == [] and score >= 95
}

test "nor does a longer one, which is refused if it isn't forgiven" {
  stroke = Hand { sweep: 340.0, steps: 300 }.with_tails(Tail { reach: 0.2, lean: 2.5 })
  (score, _, habits) = eight_like(stroke) catch _ { return }
  expect habits == [] and score >= 96
}
