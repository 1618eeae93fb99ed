import math { tau }

test "the curve through a deep notch doesn't overshoot the center" {
  sightings = List.filled_by(13, i => Sighting {
    angle: F64(i) / 12.0 * tau,
    radius: if i is 4 | 5 { 1.0 } else { 100.0 },
  })

  expect mean_near(sightings, 4.5 / 12.0 * tau) == 0.0
}
