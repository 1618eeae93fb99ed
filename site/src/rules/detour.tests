import ./attempt { Attempt }
import ./fit { fit_shape }
import ./hand { Degrees, Hand, Percent, Quirks, Tail, eared, spot_at }
import ./judge { judge }
import ./lap { Refusal }
import ./orbit { AnyTail, TrueCircle, expect_forgiven }
import ./point { mix, polar }
import ./stroke { shape_of }

test "an ear that's drawn backward is refused, outward or inward, and so is a spike" {
  points = each(eared(100.0, 1.5, 80.0), eared(100.0, 0.5, 80.0), eared(90.0, 1.5, 90.0))
  expect Attempt.along(points) fails Refusal.detour
}

test "an ear that's drawn forward is scored" {
  expect 67 <= Attempt.along(eared(80.0, 1.5, 100.0)).score() <= 69
}

test "a slight ear, a retraced stretch and a tail cost nothing" {
  tailed = Hand {}.through([(0.0, 1.0), (360.0, 1.0), (360.0, 1.5)])
  points = each(eared(100.0, 1.05, 80.0), eared(100.0, 1.0, 80.0), tailed)
  expect Attempt.along(points).score() == 100
}

// A true circle through these stops, which go on from its start.
fn drawn(stops: [(F64, F64)], way: F64 = 1.0) -> List<Point> {
  Hand { sweep: way * 360.0 }.through(stops)
}

fn spiked(at: F64, reach: F64, end: F64, way: F64) -> List<Point> {
  drawn([(0.0, 1.0), (at, 1.0), (at, reach), (at, 1.0), (end, 1.0)], way: way)
}

test "the limit is a tenth of the radius, on either side of the edge" {
  side = each(1.0, -1.0)
  expect Attempt.along(eared(100.0, 1.0 + side * 0.098, 80.0)).score() == 100
  expect Attempt.along(eared(100.0, 1.0 + side * 0.102, 80.0)) fails Refusal.detour
}

test "a spike is forgiven in the 3 degrees at either end, and in the overlap that's trimmed" {
  way = each(1.0, -1.0)
  (end, forgiven, refused) =
    each((360.0, 2.8, 3.2), (360.0, 357.2, 356.8), (400.0, 19.8, 20.2), (400.0, 380.2, 379.8))
  expect Attempt.along(spiked(forgiven, 1.5, end, way)).score() == 100
  expect Attempt.along(spiked(refused, 1.5, end, way)) fails Refusal.detour
}

test "whatever comes before the rearmost spot or after the farthest is forgiven" {
  landing = drawn([(25.0, 1.8), (0.0, 1.0), (360.0, 1.0)])
  lifting = drawn([(0.0, 1.0), (360.0, 1.0), (335.0, 0.31)])
  expect Attempt.along(each(landing, lifting)).score() == 100
}

test "so is what comes between two visits to either of those spots" {
  stops = [(0.0, 1.0), (360.0, 1.0), (350.0, 1.5), (360.0, 1.0)]
  points = Hand { start: F64(each(0..24)) * 15.0 + 1.0 }.through(stops)
  expect Attempt.along(each(points, points.reversed())).score() == 100
}

test "a tail that runs to just past the center is refused" {
  center = Point { x: 50_000.0 + 20.0 * F64(each(0..6)), y: 50_000.0 }
  stroke = Hand { center, steps: 300, pixel: each(1.0, 167.0) }.with_tails(Tail { reach: -0.1 })
  expect judge(each(stroke, stroke.reversed())) fails _
}

test "a tail of half the radius inward, or a whole radius outward, costs nothing" {
  low = Hand { center: Point { x: 50_000.0, y: 75_000.0 }, radius: 15_000.0 }
  (hand, reach) = each((Hand {}, 0.5), (low, 2.0))
  stroke = Hand { ..hand, steps: 300 }.with_tails(Tail { reach })
  expect Attempt(each(stroke, stroke.reversed())).score() == 100
}

test "however far a true circle's tails run in or out, they're forgiven or it's refused" (
  circle: TrueCircle,
  lifting: AnyTail,
  landing: AnyTail,
) {
  hand = circle.hand()
  (low, high) = each((-0.3, 0.3), (-2.0, 8.0))
  other = each(none, some(landing.between(-0.5, 3.0, hand)))
  stroke = hand.with_tails(lifting.between(low, high, hand), landing: other)
  if judge(stroke) succeeds { expect_forgiven(stroke, hand) }
}

test "tails of half the radius inward and a whole radius outward are forgiven, even together" (
  circle: TrueCircle,
  lifting: AnyTail,
  landing: AnyTail,
) {
  hand = circle.hand()
  stroke =
    hand.with_tails(lifting.between(0.5, 2.0, hand), landing: landing.between(0.5, 2.0, hand))
  expect_forgiven(stroke, hand)
}

test "a tail may come to 0.3 of the radius from the center, or go 1.4 radii from the edge" {
  (forgiven, refused) = each((0.31, 0.29), (2.39, 2.41))
  hand = Hand { start: each(-90.0, 20.0, 45.0), sweep: each(335.0, -360.0, 410.0) }
  expect_forgiven(hand.with_tails(Tail { reach: forgiven }), hand)
  expect judge(hand.with_tails(Tail { reach: refused })) fails Refusal.detour
}

test "any other refusal is shown before a detour" {
  expect Attempt.along(spiked(90.0, 1.5, 300.0, 1.0)) fails Refusal.unfinished
  expect Attempt.along(spiked(90.0, 1.5, 450.0, 1.0)) fails Refusal.overshot
  expect Attempt.along(eared(110.0, 1.5, 70.0)) fails Refusal.doubled_back
  ear = eared(100.0, 1.5, 80.0)
  expect Attempt.along(ear[..200] + ear[250..]) fails Refusal.skipped

  // The ear makes this wider than a fifth of the board, though its circle isn't.
  expect Attempt.along(ear.map(point => point * 0.3)) fails Refusal.too_small
}

// What follows measures a detour from the rule's words, and shares no geometry with the code.
fn cross(a: Point, b: Point) -> F64 { a.x * b.y - a.y * b.x }
fn dot(a: Point, b: Point) -> F64 { a.x * b.x + a.y * b.y }

fn distance_to_line(point: Point, from: Point, to: Point) -> F64 {
  if dot(point - from, to - from) <= 0.0 { return (point - from).length() }
  if dot(point - to, from - to) <= 0.0 { return (point - to).length() }
  cross(point - from, to - from).abs() / (to - from).length()
}

// How many radii from the roti's edge a shape gets, apart from its two ends.
fn worst_stray(shape: [(Int, Int)], fitted: Fit) -> F64 {
  Fit { circle, edge } = fitted
  points = shape.map(((x, y)) => (Point { x: F64(x), y: F64(y) } - circle.center) / circle.radius)
  rim = List.filled_by(181, i => polar(edge.course.angle_of(i), 1.0 + edge.errors[i % 180]))
  var degrees: List<F64> = [0.0], rearmost = 0, farthest = 0
  for i in 1..points.size {
    turn = cross(points[i - 1], points[i]).atan2(dot(points[i - 1], points[i])).to_degrees()
    degrees.push(degrees[i - 1] + if edge.course.is_clockwise { turn } else { -turn })

    // In a tie, the ends take in as much as they can.
    if degrees[i] < degrees[rearmost] + 1e-7 { rearmost = i }
    if degrees[i] > degrees[farthest] + 1e-7 { farthest = i }
  }

  forgiven = max(3.0, (degrees[farthest] - degrees[rearmost] - 360.0) / 2.0)
  var worst = 0.0
  for i in rearmost..farthest {
    if min(degrees[i] - degrees[rearmost], degrees[farthest] - degrees[i]) <= forgiven { continue }
    distances = List.filled_by(180, side => distance_to_line(points[i], rim[side], rim[side + 1]))
    worst = max(worst, distances.min() else never)
  }

  worst
}

type Swerve = Int where -12 <= it <= 12
type Radius = Int where 12_000 <= it <= 90_000

test "any lap counts just when it keeps within a tenth of the radius of its roti, but for its ends" (
  quirks: Quirks,
  radius: Radius,
  place: Degrees,
  swerves: (Swerve, Swerve),
  reach: Percent,
) {
  // The excursion may be an ear, a spike or a loop, forward or backward, and anywhere on the lap.
  hand = Hand { ..quirks.hand(), radius: F64(radius) }
  end = hand.sweep.abs()
  leaves = each(F64(place) / 360.0 * end, F64(place) / 18.0, end - F64(place) / 18.0)
  tip = (leaves + F64(swerves.0), mix(0.6, 1.4, F64(reach) / 100.0))
  stops = [(0.0, 1.0), (leaves, 1.0), tip, (tip.0 + F64(swerves.1), 1.0), (end, 1.0)]
  stroke = hand.through(stops).map(spot_at)

  // A large lump can take a stroke past one of the limits of a lap.
  fitted = fit_shape(shape_of(stroke)) catch _ { return }
  if worst_stray(shape_of(stroke), fitted) <= 0.1 {
    expect judge(stroke).edge == fitted.edge
  } else {
    expect judge(stroke) fails Refusal.detour
  }
}

test "a straight tail may stop 0.32 or 2.35 radii from the center, but not 0.28 or 2.45" {
  (radius, forgiven, refused) = each((30_000.0, 0.32, 0.28), (15_000.0, 2.35, 2.45))
  hand = Hand { radius, steps: 300 }
  expect Attempt(hand.with_tails(Tail { reach: forgiven })).score() == 100
  expect judge(hand.with_tails(Tail { reach: refused })) fails Refusal.detour
}
