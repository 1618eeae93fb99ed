import ./point { polar }

test "a landing that creeps around by less than the rounding isn't read as part of the edge" {
  landing = List.filled_by(11, i => polar(F64(i) * 0.3 * rounding, 200.0 - 10.0 * F64(i)))
  orbit = Orbit(landing + [polar(1.0, 100.0)], Point {})
  expect orbit.rearmost.place == 3
  expect orbit.advances().map(sighting => sighting.radius.round()) == [100.0, 100.0]
}
