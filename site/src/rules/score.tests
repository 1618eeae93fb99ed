import math
import ./attempt { Attempt }
import ./fit { fit_shape }
import ./hand { Degrees, Hand, Quirks, Wave, clumsy, nearest_pixel, polygon, spot_at, wavy }
import ./point { Point, polar }
import ./stroke { Spot, shape_of }

test "a circle scores 100, and a wave costs five points for each 1% that it typically strays" {
  expect Attempt.by(Hand {}).score() == 100

  // A wave typically strays by its height over √2, which here is 7.07%.
  expect Attempt.by(wavy(2, 0.1)).score() == 65
  expect Attempt.by(wavy(3, 0.3)).score() == 0
}

expect stray_of(0.02504) == 250 and stray_of(0.02506) == 251

test "position and size don't affect the score" {
  center = each(Point { x: 12_345.0, y: 88_000.0 }, Point { x: -70_000.0, y: 300.0 })
  moved = Hand { ..clumsy(), center, radius: each(10_500.0, 23_456.0, 90_000.0) }
  expect Attempt.by(moved).exact_score().is_near(Attempt.by(clumsy()).exact_score(), 0.01)
}

test "the sampling rate doesn't affect the score" {
  hand = each(clumsy(), wavy(2, 0.1), wavy(4, 0.05), Hand { drift: 0.2, sweep: -345.0 })
  usual = Attempt.by(hand).exact_score()
  expect Attempt.by(Hand { ..hand, steps: each(60, 250, 4000) }).exact_score().is_near(usual, 0.1)
  expect Attempt.by(Hand { ..hand, steps: each(24, 30) }).exact_score().is_near(usual, 0.5)
}

test "a change of speed, or a rest on the way, doesn't affect the score" {
  hand = clumsy()
  speeding = List.filled_by(201, i => spot_at(hand.point_at((F64(i) / 200.0).powi(3))))
  expect Attempt(speeding).exact_score().is_near(Attempt.by(hand).exact_score(), 0.1)
  stroke = hand.stroke()
  resting = stroke[..40] + List.filled(500, stroke[40]) + stroke[40..]
  expect Attempt(resting).exact_score() == Attempt(stroke).exact_score()
}

test "a mouse's whole pixels hardly affect the score, even on a small roti" {
  hand = Hand { ..clumsy(), radius: each(11_000.0, 45_000.0), steps: each(60, 2000), pixel: 160.0 }
  expect Attempt.by(hand).exact_score().is_near(Attempt.by(clumsy()).exact_score(), 0.5)
}

// These are the limits that README.md gives, in points. They're for the worst hand, so the tests of
// single shapes are much tighter.
table leeway_at(steps: Int) -> F64 {
  15..=23 => 6.0
  24..=59 => 2.0
  else    => 0.2
}

fn pixel_leeway(hand: Hand) -> F64 { 200.0 * hand.pixel / hand.radius }

type FewSteps = Int where 15 <= it <= 80
type Radius = Int where 11_000 <= it <= 45_000
type BoardPixels = Int where 288 <= it <= 1000

test "few samples, a changing speed and whole pixels stay within their limits together" (
  quirks: Quirks,
  steps: FewSteps,
  radius: Radius,
  board_pixels: BoardPixels,
) {
  truth = Attempt.by(Hand { ..quirks.hand(), steps: 500, ease: 0.0 }).exact_score()
  sparse = Hand { ..quirks.hand(), steps, radius: F64(radius) }
  coarse = Hand { ..sparse, pixel: 100_000.0 / F64(board_pixels) }
  (unrounded, rounded) = (Attempt.by(sparse), Attempt.by(coarse)) catch why {
    // At full speed, so few samples can be more than 40 degrees apart.
    if why == :skipped and steps <= 16 { return }
    fail why
  }

  expect unrounded.exact_score().is_near(truth, leeway_at(steps))
  expect rounded.exact_score().is_near(unrounded.exact_score(), pixel_leeway(coarse))
}

test "a fast pointer's score stays within its limits, however often it repeats a pixel" (
  quirks: Quirks,
) {
  truth = Attempt.by(Hand { ..quirks.hand(), ease: 0.0 }).exact_score()
  dense = Hand { ..quirks.hand(), steps: 1000, radius: 11_000.0 }
  coarse = Hand { ..dense, pixel: phone_pixel }
  expect Attempt.by(dense).exact_score().is_near(truth, leeway_at(1000))
  expect Attempt.by(coarse).exact_score().is_near(truth, pixel_leeway(coarse))
}

const phone_pixel = 100_000.0 / 358.0

// This is 39 pixels in radius, and has been seen to score 74, 73 and 70 at three rates.
fn small_clumsy(steps: Int) -> Hand {
  Hand { ..clumsy(), radius: 11_000.0, steps, ease: 1.0, pixel: phone_pixel }
}

test "on a small roti, whole pixels scatter the score, but favor no rate" {
  (steps, typical, worst) = each((15, 1.0, 3.5), (30, 0.7, 2.5), (60, 0.5, 1.5), (500, 0.35, 1.0))
  truth = Attempt.by(clumsy()).exact_score()

  // The loop is drawn at 64 places within one pixel.
  misses = List.filled_by(64, place => {
    center = Point { x: F64(place % 8), y: F64(place / 8) } * phone_pixel / 8.0
    Attempt.by(Hand { ..small_clumsy(steps), center }).exact_score() - truth
  })

  expect (misses.sum() / 64.0).abs() < 0.35
  expect misses.sum(miss => miss.abs()) / 64.0 < typical and misses.all(miss => miss.abs() < worst)
}

// So no way of scoring could be rid of that scatter.
test "loops that are eight points apart can reach the page as the very same pixels" {
  hand = small_clumsy(15)
  pixels = hand.points().map(point => nearest_pixel(point, phone_pixel))
  nudges = pixels.map(pixel => {
    offset = pixel - hand.center
    polar(
      offset.angle(),
      (offset.length() - hand.radius).clamp(-0.49 * phone_pixel, 0.49 * phone_pixel),
    )
  })

  rounder = List.filled_by(pixels.size, i => pixels[i] - nudges[i])
  lumpier = List.filled_by(pixels.size, i => pixels[i] + nudges[i])
  expect rounder.map(point => nearest_pixel(point, phone_pixel)) == pixels
  expect lumpier.map(point => nearest_pixel(point, phone_pixel)) == pixels
  expect Attempt.along(rounder).score() - Attempt.along(lumpier).score() >= 8
}

test "whole pixels cost a large true circle up to a point, and a small one two to four" {
  hand = Hand { steps: each(15, 60, 500), ease: 1.0, pixel: phone_pixel }
  expect 96 <= Attempt.by(Hand { ..hand, radius: 11_000.0 }).score() <= 98
  expect Attempt.by(Hand { ..hand, radius: 45_000.0 }).score() >= 99
}

// A circle with a smaller one of this many radii riding on it, which curls the line if it's fast.
fn curled(hand: Hand, turns: Int, size: F64) -> List<Spot> {
  List.filled_by(hand.steps + 1, step => {
    share = F64(step) / F64(hand.steps)
    curl = polar(F64(turns) * share * math.tau, size * hand.radius)
    spot_at(nearest_pixel(hand.point_at(share) + curl, hand.pixel))
  })
}

// A large curl is a detour, but only its edge can show that. So this is the score that it would
// get.
fn fitted_score(stroke: [Spot]) -> F64 {
  Attempt { edge: fit_shape(shape_of(stroke)).edge }.exact_score()
}

test "a loop with curls in it scores the same at 120 samples as at 1000" {
  slow = fitted_score(curled(Hand { steps: 120 }, -12, 0.2))
  expect slow.is_near(fitted_score(curled(Hand { steps: 1000 }, -12, 0.2)), 3.0)
}

test "one pixel can't move a loop's curls into the score or out of it" {
  hand = Hand { start: 228.0, sweep: -375.0, steps: 1000 }
  coarse = fitted_score(curled(Hand { ..hand, steps: 250, pixel: 160.0 }, 10, 0.19))
  expect coarse.is_near(fitted_score(curled(hand, 10, 0.19)), 2.0)
}

type CurlTurns = Int where -12 <= it <= 12
type CurlPercent = Int where 0 <= it <= 20

test "however a loop curls back on itself, its score is steady and its center settles" (
  turns: CurlTurns,
  percent: CurlPercent,
  start: Degrees,
  is_clockwise: Bool,
) {
  hand = Hand { start: F64(start), sweep: if is_clockwise { 375.0 } else { -375.0 }, steps: 1000 }
  coarse = Hand { ..hand, steps: each(125, 250), pixel: 160.0 }
  size = F64(percent) / 100.0
  stroke = curled(coarse, turns, size)
  expect fitted_score(stroke).is_near(fitted_score(curled(hand, turns, size)), 2.0)

  // From any center but the best, the errors would rise and fall once around the loop.
  edge = fit_shape(shape_of(stroke)).edge
  expect edge.course.wave_in(edge.errors, 1).length() < 0.0001
}

test "the blame goes by the square of each fault" {
  // These stray by 5.66% and 2.83%, which is 6.32% together. That costs 32 points, shared 4 to 1.
  waves: List<Wave> = [
    Wave { crests: 2, height: 0.08 },
    Wave { crests: 4, height: 0.04, toward: 22.5 },
  ]
  attempt = Attempt.by(Hand { waves }.with_true_oval())
  expect attempt.score() == 68 and attempt.costs() == [26, 0, 6, 0, 0]
}

test "points are shared in proportion" {
  expect share_out(10, [50, 0, 30, 20]) == [5, 0, 3, 2]
  expect share_out(1, [1, 2, 1]) == [0, 1, 0]
  expect share_out(0, [0, 0]) == [0, 0]
}

test "a quick loop with a 10 Hz tremor scores the same at 60 samples a second as at 1000" {
  tremor = Wave { crests: 10, height: 0.02, toward: 5.0 }
  hand = Hand { ..clumsy(), waves: clumsy().waves + [tremor] }
  slow = Attempt.by(Hand { ..hand, steps: each(60, 125) }).exact_score()
  expect slow.is_near(Attempt.by(Hand { ..hand, steps: 1000 }).exact_score(), 0.1)
}

test "a real ellipse, triangle and square are blamed on their own faults" {
  ellipse = Hand {}.points().map(point => spot_at(Point { x: point.x, y: point.y * 0.7 }))
  (stroke, part) =
    each((ellipse, Part.oval), (polygon(3), Part.triangle), (polygon(4), Part.square))
  attempt = Attempt(stroke)
  expect attempt.score() < 50 and 10 * attempt.costs()[Int(part)] > 8 * (100 - attempt.score())
}
