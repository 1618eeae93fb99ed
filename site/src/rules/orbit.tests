import math { tau }
import ./attempt { Attempt }
import ./hand { Degrees, Hand, Percent, Tail }
import ./lap { Refusal }
import ./point { polar }
import ./stroke { Spot }

test "the curve through a deep notch doesn't overshoot the center" {
  points = List.filled_by(13, i => polar(F64(i) / 12.0 * tau, if i is 4 | 5 { 1.0 } else { 100.0 }))
  expect Orbit(points, Point {}).radius_at(4.5 / 12.0 * tau) == 0.0
}

type Sweep = Int where 332 <= it <= 412
type TenthsOfLean = Int where -29 <= it <= 29
type TailSteps = Int where 1 <= it <= 40
type LoopSteps = Int where 24 <= it <= 400

// What a test generates to get any true circle that counts, in whole pixels of a laptop or in none.
pub data TrueCircle {
  start: Degrees,
  sweep: Sweep,
  is_clockwise: Bool,
  steps: LoopSteps,
  has_pixels: Bool,
}

pub fn TrueCircle.hand(self) -> Hand {
  Hand {
    start: F64(@start),
    sweep: F64(if @is_clockwise { @sweep } else { -@sweep }),
    steps: @steps,
    pixel: if @has_pixels { 167.0 } else { 1.0 },
  }
}

// And any flick or tail that keeps within 3° of its end.
pub data AnyTail { length: Percent, lean: TenthsOfLean, steps: TailSteps }

// Rounding to whole pixels can add half a degree, which would take the widest leans past the 3°.
pub fn AnyTail.between(self, low: F64, high: F64, hand: Hand) -> Tail {
  lean = F64(if hand.pixel > 1.0 { @lean.clamp(-25, 25) } else { @lean }) / 10.0
  Tail { reach: mix(low, high, F64(@length) / 100.0), lean, steps: @steps }
}

// The stroke has no habit, and scores as the hand's circle does alone. But its two flicks can lean
// up to 6° into a gap, which then costs less.
pub fn expect_forgiven(stroke: [Spot], hand: Hand) {
  flicked = Attempt(stroke)
  longer = Hand { ..hand, sweep: hand.sweep + if hand.sweep > 0.0 { 6.0 } else { -6.0 } }
  expect flicked.habits() == []
  expect Attempt.by(hand).score() - 1 <= flicked.score() <= Attempt.by(longer).score() + 1
}

test "whatever flicks a true circle has in the 3° at its ends, they cost nothing and make no habit" (
  circle: TrueCircle,
  lifting: AnyTail,
  landing: AnyTail,
) {
  (hand, longest) = (circle.hand(), each(0.05, 0.5))
  (low, high) = (1.0 - longest, 1.0 + longest)
  expect_forgiven(
    hand.with_tails(lifting.between(low, high, hand), landing: landing.between(low, high, hand)),
    hand,
  )
}

test "a slight flick at one end doesn't hide a longer one at the other" {
  hand = Hand { start: 0.0, sweep: -353.0, steps: 400, pixel: 167.0 }
  landing = Tail { reach: 0.95, lean: 2.4, steps: 7 }
  expect_forgiven(
    hand.with_tails(Tail { reach: 0.972, lean: 2.7, steps: 1 }, landing: landing),
    hand,
  )
}

test "a flick of half the radius beside a gap makes no habit" {
  flick = Tail { reach: 0.5, lean: each(2.5, 0.0) }
  flicked = Attempt(Hand { sweep: 335.0, steps: 300 }.with_tails(flick))
  expect flicked.habits() == [] and flicked.score() >= 95
}

test "a longer one, to a fifth of the radius from the center, is refused" {
  stroke = Hand { sweep: 340.0, steps: 300 }.with_tails(Tail { reach: 0.2, lean: 2.5 })
  expect Attempt(stroke) fails Refusal.detour
}

test "a tail in the overlap makes no habit of a circle that has few samples" {
  hand = Hand { sweep: 382.0, steps: 24 }
  expect_forgiven(hand.with_tails(Tail { reach: 2.0, lean: 13.0, steps: 1 }), hand)
}

type WideLean = Int where -28 <= it <= 25

test "nor does any tail that hooks backward, or leans no farther than the overlap that's trimmed" (
  circle: TrueCircle,
  tail: AnyTail,
  lean: WideLean,
) {
  sweep = F64(circle.sweep).clamp(F64(if lean > 0 { 360 + lean } else { 0 }), F64(418 - lean))
  hand = Hand { ..circle.hand(), sweep, steps: each(24, circle.steps) }
  stroke = hand.with_tails(Tail { ..tail.between(0.5, 2.0, hand), lean: F64(lean) })
  expect_forgiven(each(stroke, stroke.reversed()), hand)
}
