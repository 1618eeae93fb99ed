import ./attempt { Attempt }
import ./edge { Edge }
import ./fit { fit_shape }
import ./hand { Degrees, Hand, Percent, Tail, Wave, polygon, spiked }
import ./judge { judge }
import ./lap { Refusal }
import ./parts { split }
import ./point { Point, mix, polar }
import ./stroke { Spot, shape_of }

type Sweep = Int where 332 <= it <= 412
type TenthsOfLean = Int where -29 <= it <= 29
type TailSteps = Int where 1 <= it <= 40
type LoopSteps = Int where 24 <= it <= 400

// What a test generates to get any true circle that counts, in whole pixels of a laptop or in none.
data TrueCircle {
  start: Degrees,
  sweep: Sweep,
  is_clockwise: Bool,
  steps: LoopSteps,
  has_pixels: Bool,
}

fn TrueCircle.hand(self) -> Hand {
  Hand {
    start: F64(@start),
    sweep: F64(if @is_clockwise { @sweep } else { -@sweep }),
    steps: @steps,
    pixel: if @has_pixels { 167.0 } else { 1.0 },
  }
}

// And any flick or tail that keeps within 3° of its end.
data AnyTail { length: Percent, lean: TenthsOfLean, steps: TailSteps }

// Rounding to whole pixels can add half a degree, which would take the widest leans past the 3°.
fn AnyTail.between(self, low: F64, high: F64, hand: Hand) -> Tail {
  lean = F64(if hand.pixel > 1.0 { @lean.clamp(-25, 25) } else { @lean }) / 10.0
  Tail { reach: mix(low, high, F64(@length) / 100.0), lean, steps: @steps }
}

// The stroke has no habit, and scores as the hand's circle does alone. But its two flicks can lean
// up to 6° into a gap, which then costs less.
fn expect_forgiven(stroke: [Spot], hand: Hand) {
  flicked = Attempt(stroke)
  longer = Hand { ..hand, sweep: hand.sweep + if hand.sweep > 0.0 { 6.0 } else { -6.0 } }
  expect flicked.habits() == []
  expect Attempt.by(hand).score() - 1 <= flicked.score() <= Attempt.by(longer).score() + 1
}

// Which spots are the ends.

test "a spike is forgiven in the 3 degrees at either end, and in the overlap that's trimmed" {
  way = each(1.0, -1.0)
  (end, forgiven, refused) =
    each((360.0, 2.8, 3.2), (360.0, 357.2, 356.8), (400.0, 19.8, 20.2), (400.0, 380.2, 379.8))
  expect Attempt.along(spiked(forgiven, 1.5, end, way)).score() == 100
  expect Attempt.along(spiked(refused, 1.5, end, way)) fails Refusal.detour
}

test "whatever comes before the rearmost spot or after the farthest is forgiven" {
  landing = Hand {}.through([(25.0, 1.8), (0.0, 1.0), (360.0, 1.0)])
  lifting = Hand {}.through([(0.0, 1.0), (360.0, 1.0), (335.0, 0.31)])
  expect Attempt.along(each(landing, lifting)).score() == 100
}

test "whatever comes between two visits to the rearmost or the farthest spot is forgiven" {
  stops = [(0.0, 1.0), (360.0, 1.0), (350.0, 1.5), (360.0, 1.0)]
  points = Hand { start: F64(each(0..24)) * 15.0 + 1.0 }.through(stops)
  expect Attempt.along(each(points, points.reversed())).score() == 100
}

// Flicks, which are smoothed out.

test "whatever flicks a true circle has in the 3° at its ends, they cost nothing and make no habit" (
  circle: TrueCircle,
  lifting: AnyTail,
  landing: AnyTail,
) {
  (hand, longest) = (circle.hand(), each(0.05, 0.5))
  (low, high) = (1.0 - longest, 1.0 + longest)
  expect_forgiven(
    hand.with_tails(lifting.between(low, high, hand), landing: landing.between(low, high, hand)),
    hand,
  )
}

test "a slight flick at one end doesn't hide a longer one at the other" {
  hand = Hand { start: 0.0, sweep: -353.0, steps: 400, pixel: 167.0 }
  landing = Tail { reach: 0.95, lean: 2.4, steps: 7 }
  expect_forgiven(
    hand.with_tails(Tail { reach: 0.972, lean: 2.7, steps: 1 }, landing: landing),
    hand,
  )
}

test "a flick of half the radius beside a gap makes no habit" {
  flick = Tail { reach: 0.5, lean: each(2.5, 0.0) }
  flicked = Attempt(Hand { sweep: 335.0, steps: 300 }.with_tails(flick))
  expect flicked.habits() == [] and flicked.score() >= 95
}

test "a tail in the overlap makes no habit of a circle that has few samples" {
  hand = Hand { sweep: 382.0, steps: 24 }
  expect_forgiven(hand.with_tails(Tail { reach: 2.0, lean: 13.0, steps: 1 }), hand)
}

type WideLean = Int where -28 <= it <= 25

test "no tail makes a habit if it hooks backward, or leans only as far as the trimmed overlap" (
  circle: TrueCircle,
  tail: AnyTail,
  lean: WideLean,
) {
  sweep = F64(circle.sweep).clamp(F64(if lean > 0 { 360 + lean } else { 0 }), F64(418 - lean))
  hand = Hand { ..circle.hand(), sweep, steps: each(24, circle.steps) }
  stroke = hand.with_tails(Tail { ..tail.between(0.5, 2.0, hand), lean: F64(lean) })
  expect_forgiven(each(stroke, stroke.reversed()), hand)
}

test "a flick as the pen lifts isn't taken for a spiral all the way around" {
  var points = Hand {}.points()
  points[120] = Hand { radius: 36_000.0 }.point_at(1.0)
  edge = Attempt.along(points).edge
  expect split(edge).drift < 0.04

  // Nor would it be if the ends were read as missing by the whole flick.
  expect split(Edge { ..edge, miss: 0.2 }).drift < 0.04
}

// A flick from a true circle's end, which is this many radii long and slants so many degrees from
// straight outward. It takes a tenth as long as the loop did.
fn slanting_flick(hand: Hand, length: F64, slant: F64) -> Tail {
  last = Point { x: 1.0 } + polar(slant.to_radians(), length)
  Tail { reach: last.length(), lean: last.angle().to_degrees(), steps: hand.steps / 10 }
}

test "a loop that ends in a flick scores the same when it's moved by part of a pixel" {
  scores = List.filled_by(8, place => {
    center = Point { x: 20.0, y: 7.0 } * F64(place)
    hand = Hand { center, sweep: 340.0, pixel: 160.0 }
    Attempt(hand.with_tails(slanting_flick(hand, 0.2, 0.0))).score()
  })

  expect scores.all(other => (other - scores[0]).abs() <= 1)
}

type FlickPercent = Int where -20 <= it <= 20
type Slant = Int where -30 <= it <= 30
type ShortSweep = Int where 338 <= it <= 365

test "however a pen flicks as it lands or lifts, pixels and rates stay within their limits" (
  percent: FlickPercent,
  slant: Slant,
  sweep: ShortSweep,
  start: Degrees,
  is_landing: Bool,
) {
  hand = Hand { start: F64(start), sweep: F64(sweep), steps: 500 }
  coarse = Hand { ..hand, steps: each(60, 125, 500), pixel: 160.0 }
  scores = [hand, coarse].map(sampled => {
    stroke = sampled.with_tails(slanting_flick(sampled, F64(percent) / 100.0, F64(slant)))
    Attempt(if is_landing { stroke.reversed() } else { stroke }).exact_score()
  })

  expect scores[1].is_near(scores[0], 2.5)
}

// Ends that are steep, but are no flicks.

test "steep lumps at the ends of a spiral aren't taken for a flick" {
  waves: List<Wave> = [
    Wave { crests: 2, height: 0.092, toward: 40.0 },
    Wave { crests: 3, height: 0.0588, toward: 30.0 },
    Wave { crests: 4, height: 0.0392, toward: 23.0 },
  ]

  expect Attempt.by(Hand { waves, drift: 0.084, start: 0.0 }).parts().drift.is_near(0.084, 0.005)
}

test "a crest beside a gap is no flick at any rate" {
  waves: List<Wave> = [
    Wave { crests: 2, height: 0.043 },
    Wave { crests: 3, height: 0.0468, toward: 359.0 },
    Wave { crests: 4, height: 0.0392, toward: 89.0 },
    Wave { crests: 6, height: 0.0098, toward: 179.0 },
  ]

  hand = Hand { waves, drift: 0.123, start: 2.0, sweep: -345.0, steps: 500 }
  (dense, sparse) = (Attempt.by(hand), Attempt.by(Hand { ..hand, steps: 60 }))
  expect sparse.exact_score().is_near(dense.exact_score(), 0.05)
}

test "a corner that's near one end of a closed square is no flick, and adds nothing to its spiral" {
  (spots, start) = (polygon(4), each(3, 27))
  square = Attempt(spots[start..] + spots[..start + 1])
  expect square.parts().drift.abs().is_near(0.024, 0.001)
}

test "the center settles, though an end is on the very verge of being a flick" {
  heights = [0.004, 0.025, 0.0, 0.06, 0.06, 0.002]
  waves = List.filled_by(6, i => Wave { crests: i + 2, height: heights[i], toward: F64(i * i) })
  edge = fit_shape(shape_of(Hand { waves, drift: 0.046, sweep: 346.0 }.stroke())).edge
  expect edge.course.wave_in(edge.errors, 1).length() < 0.000001
}

// Tails, and how far they may go.

test "a tail of half the radius inward, or a whole radius outward, costs nothing" {
  low = Hand { center: Point { x: 50_000.0, y: 75_000.0 }, radius: 15_000.0 }
  (hand, reach) = each((Hand {}, 0.5), (low, 2.0))
  stroke = Hand { ..hand, steps: 300 }.with_tails(Tail { reach })
  expect Attempt(each(stroke, stroke.reversed())).score() == 100
}

test "tails of half the radius inward and a whole radius outward are forgiven, even together" (
  circle: TrueCircle,
  lifting: AnyTail,
  landing: AnyTail,
) {
  hand = circle.hand()
  stroke =
    hand.with_tails(lifting.between(0.5, 2.0, hand), landing: landing.between(0.5, 2.0, hand))
  expect_forgiven(stroke, hand)
}

test "a tail may come to 0.3 of the radius from the center, or go 1.4 radii from the edge" {
  (forgiven, refused) = each((0.31, 0.29), (2.39, 2.41))
  hand = Hand { start: each(-90.0, 20.0, 45.0), sweep: each(335.0, -360.0, 410.0) }
  expect_forgiven(hand.with_tails(Tail { reach: forgiven }), hand)
  expect judge(hand.with_tails(Tail { reach: refused })) fails Refusal.detour
}

test "a straight tail may stop 0.32 or 2.35 radii from the center, but not 0.28 or 2.45" {
  (radius, forgiven, refused) = each((30_000.0, 0.32, 0.28), (15_000.0, 2.35, 2.45))
  hand = Hand { radius, steps: 300 }
  expect Attempt(hand.with_tails(Tail { reach: forgiven })).score() == 100
  expect judge(hand.with_tails(Tail { reach: refused })) fails Refusal.detour
}

test "a flick beside a gap is refused if it comes to a fifth of the radius from the center" {
  stroke = Hand { sweep: 340.0, steps: 300 }.with_tails(Tail { reach: 0.2, lean: 2.5 })
  expect Attempt(stroke) fails Refusal.detour
}

test "a tail that runs to just past the center is refused" {
  center = Point { x: 50_000.0 + 20.0 * F64(each(0..6)), y: 50_000.0 }
  stroke = Hand { center, steps: 300, pixel: each(1.0, 167.0) }.with_tails(Tail { reach: -0.1 })
  expect judge(each(stroke, stroke.reversed())) fails _
}

test "however far a true circle's tails run in or out, they're forgiven or it's refused" (
  circle: TrueCircle,
  lifting: AnyTail,
  landing: AnyTail,
) {
  hand = circle.hand()
  (low, high) = each((-0.3, 0.3), (-2.0, 8.0))
  other = each(none, some(landing.between(-0.5, 3.0, hand)))
  stroke = hand.with_tails(lifting.between(low, high, hand), landing: other)
  if judge(stroke) succeeds { expect_forgiven(stroke, hand) }
}
