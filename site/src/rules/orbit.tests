import math { tau }
import ./point { polar }

test "the curve through a deep notch doesn't overshoot the center" {
  points = List.filled_by(13, i => polar(F64(i) / 12.0 * tau, if i is 4 | 5 { 1.0 } else { 100.0 }))
  expect Orbit(points, Point {}).radius_at(4.5 / 12.0 * tau) == 0.0
}
