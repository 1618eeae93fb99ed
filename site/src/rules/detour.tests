import ./attempt { Attempt }
import ./fit { fit_shape }
import ./hand { Degrees, Hand, Percent, Quirks, eared, spiked, spot_at }
import ./judge { judge }
import ./lap { Refusal }
import ./point { mix, polar }
import ./stroke { shape_of }

test "an ear that's drawn backward is refused, outward or inward, and so is a spike" {
  points = each(eared(100.0, 1.5, 80.0), eared(100.0, 0.5, 80.0), eared(90.0, 1.5, 90.0))
  expect Attempt.along(points) fails Refusal.detour
}

test "an ear that's drawn forward is scored" {
  expect 67 <= Attempt.along(eared(80.0, 1.5, 100.0)).score() <= 69
}

test "a slight ear, a retraced stretch and a tail cost nothing" {
  tailed = Hand {}.through([(0.0, 1.0), (360.0, 1.0), (360.0, 1.5)])
  points = each(eared(100.0, 1.05, 80.0), eared(100.0, 1.0, 80.0), tailed)
  expect Attempt.along(points).score() == 100
}

test "a detour begins a tenth of the radius from the edge, on either side of it" {
  side = each(1.0, -1.0)
  expect Attempt.along(eared(100.0, 1.0 + side * 0.098, 80.0)).score() == 100
  expect Attempt.along(eared(100.0, 1.0 + side * 0.102, 80.0)) fails Refusal.detour
}

test "any other refusal is shown before a detour" {
  expect Attempt.along(spiked(90.0, 1.5, 300.0, 1.0)) fails Refusal.unfinished
  expect Attempt.along(spiked(90.0, 1.5, 450.0, 1.0)) fails Refusal.overshot
  expect Attempt.along(eared(110.0, 1.5, 70.0)) fails Refusal.doubled_back
  ear = eared(100.0, 1.5, 80.0)
  expect Attempt.along(ear[..200] + ear[250..]) fails Refusal.skipped

  // The ear makes this wider than a fifth of the board, though its circle isn't.
  expect Attempt.along(ear.map(point => point * 0.3)) fails Refusal.too_small
}

// What follows measures a detour from the rule's words, and shares no geometry with the code.
fn cross(a: Point, b: Point) -> F64 { a.x * b.y - a.y * b.x }
fn dot(a: Point, b: Point) -> F64 { a.x * b.x + a.y * b.y }

fn distance_to_line(point: Point, from: Point, to: Point) -> F64 {
  if dot(point - from, to - from) <= 0.0 { return (point - from).length() }
  if dot(point - to, from - to) <= 0.0 { return (point - to).length() }
  cross(point - from, to - from).abs() / (to - from).length()
}

// How many radii from the roti's edge a shape gets, apart from its two ends.
fn worst_swerve(shape: [(Int, Int)], fitted: Fit) -> F64 {
  Fit { circle, edge } = fitted
  points = shape.map(((x, y)) => (Point { x: F64(x), y: F64(y) } - circle.center) / circle.radius)
  rim = List.filled_by(181, i => polar(edge.course.angle_of(i), 1.0 + edge.errors[i % 180]))
  var degrees: List<F64> = [0.0], rearmost = 0, farthest = 0
  for i in 1..points.size {
    turn = cross(points[i - 1], points[i]).atan2(dot(points[i - 1], points[i])).to_degrees()
    degrees.push(degrees[i - 1] + if edge.course.is_clockwise { turn } else { -turn })

    // In a tie, the ends take in as much as they can.
    if degrees[i] < degrees[rearmost] + 1e-7 { rearmost = i }
    if degrees[i] > degrees[farthest] + 1e-7 { farthest = i }
  }

  forgiven = max(3.0, (degrees[farthest] - degrees[rearmost] - 360.0) / 2.0)
  var worst = 0.0
  for i in rearmost..farthest {
    if min(degrees[i] - degrees[rearmost], degrees[farthest] - degrees[i]) <= forgiven { continue }
    distances = List.filled_by(180, side => distance_to_line(points[i], rim[side], rim[side + 1]))
    worst = max(worst, distances.min() else never)
  }

  worst
}

type Swerve = Int where -12 <= it <= 12
type Radius = Int where 12_000 <= it <= 90_000

test "any lap counts just when it keeps within a tenth of the radius of its roti, but for its ends" (
  quirks: Quirks,
  radius: Radius,
  place: Degrees,
  swerves: (Swerve, Swerve),
  reach: Percent,
) {
  // The excursion may be an ear, a spike or a loop, forward or backward, and anywhere on the lap.
  hand = Hand { ..quirks.hand(), radius: F64(radius) }
  end = hand.sweep.abs()
  leaves = each(F64(place) / 360.0 * end, F64(place) / 18.0, end - F64(place) / 18.0)
  peak = (leaves + F64(swerves.0), mix(0.6, 1.4, F64(reach) / 100.0))
  stops = [(0.0, 1.0), (leaves, 1.0), peak, (peak.0 + F64(swerves.1), 1.0), (end, 1.0)]
  stroke = hand.through(stops).map(spot_at)

  // A large lump can take a stroke past one of the limits of a lap.
  fitted = fit_shape(shape_of(stroke)) catch _ { return }
  if worst_swerve(shape_of(stroke), fitted) <= 0.1 {
    expect judge(stroke).edge == fitted.edge
  } else {
    expect judge(stroke) fails Refusal.detour
  }
}
