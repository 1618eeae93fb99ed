import math
import ./attempt { Attempt, stack_of }
import ./edge { travel_to }
import ./habit { tendency_of }
import ./hand { Hand, Quirks, Stretching, Wave, clumsy, spot_at, wavy }
import ./parts { Part, size_of }
import ./point { polar }

test "the habitual shape of eight identical spirals is that spiral" {
  spiral = Attempt.by(Hand { drift: 0.15 })
  stack = spiral.stack()
  shape = habitual_errors([tendency_of(stack, :spiral)], usual_course(stack))
  for i, error in spiral.edge.errors { expect shape[i].is_near(error, 0.005) }
}

test "a hand that repeats itself is shown each fault that its rotis have, unless that's faint" (
  quirks: Quirks,
) {
  // This leaves no gap, which is never a habit.
  hand = Hand { ..quirks.hand(), sweep: if quirks.is_clockwise { 380.0 } else { -380.0 } }
  stack = Attempt.by(hand).stack()
  for part in [Part.oval, Part.triangle, Part.square, Part.spiral] {
    drawn = stack[0].errors_of(part)
    shown = habitual_errors([tendency_of(stack, part)], usual_course(stack))
    is_faint = size_of(drawn) < 0.00495
    for i, error in drawn {
      expect shown[i].is_near(if is_faint { 0.0 } else { error }, 1e-9)
    }
  }
}

test "large faults that keep changing direction leave no mark on the shape or the guide" {
  stack = stack_of(List.filled_by(8, i => Hand {
    waves: [
      Wave { crests: 2, height: 0.08, toward: if i < 5 { 0.0 } else { 90.0 } },
      Wave { crests: 3, height: 0.03, toward: 20.0 },
      Wave { crests: 4, height: 0.05, toward: F64(i) * 11.0 },
      Wave { crests: 8, height: 0.02 },
    ],
    drift: if i % 2 == 0 { 0.1 } else { -0.1 },
  }))

  (tendencies, course) = (Part.all.map(part => tendency_of(stack, part)), usual_course(stack))
  (shape, guide) =
    (habitual_errors(tendencies, course), guide_errors(tendencies, course, Strengths {}))
  for i in 0..sample_count {
    triangle = 0.03 * (3.0 * (course.angle_of(i) - 20.0.to_radians())).cos()
    expect shape[i].is_near(triangle, 0.002) and guide[i].is_near(-triangle, 0.002)
  }
}

// The score of a hand that has had eight tries, and now adds its habit to the guide.
fn guided_score(hand: Hand) -> Int {
  stack = Attempt.by(hand).stack()
  course = usual_course(stack)
  guide = guide_errors(Part.all.map(part => tendency_of(stack, part)), course, Strengths {})
  guided = List.filled_by(sample_count, i => {
    aim = polar(course.angle_of(i), hand.radius * guide[i])
    spot_at(hand.point_at(travel_to(i) / math.tau) + aim)
  })

  Attempt(guided).score()
}

test "a hand that aims for the guide, and keeps its habit, draws a circle" {
  hand = Hand { ..clumsy(), waves: clumsy().waves[..3], sweep: each(360.0, -360.0) }
  expect Attempt.by(hand).score() <= 80 and guided_score(hand) >= 98
}

test "the guide cancels any true ellipse" (stretching: Stretching) {
  way = each(1.0, -1.0)
  expect guided_score(Hand { ..stretching.hand(way), sweep: way * 360.0 }) >= 98
}

test "the guide cancels a spiral that winds either way" {
  hand = Hand { drift: each(0.15, -0.15), sweep: each(360.0, -360.0) }
  expect Attempt.by(hand).score() <= 87 and guided_score(hand) >= 98
}

test "the guide cancels any mixture of habits" (quirks: Quirks) {
  sweep = if quirks.is_clockwise { 360.0 } else { -360.0 }
  hand = Hand { ..quirks.hand(), waves: quirks.hand().waves[..3], sweep }

  // Three lumps that are too faint to vote can cost 4 points, and a faint spiral makes that 5.
  expect guided_score(Hand { ..hand, drift: 0.0 }) >= 96

  // A spiral shifts the center that the lumps are measured from, which turns them a little. So some
  // is left of them, in proportion to both the spiral and their steepness.
  steepness = hand.waves.sum(wave => F64(wave.crests) * wave.height)
  expect F64(100 - guided_score(hand)) <= 5.0 + 140.0 * hand.drift.abs() * steepness
}

fn guide_for(hand: Hand, strengths: Strengths) -> List<F64> {
  stack = Attempt.by(hand).stack()
  guide_errors(Part.all.map(part => tendency_of(stack, part)), usual_course(stack), strengths)
}

test "the guide bends against each habit by its own strength, and against no other fault" (
  strengths: Strengths,
) {
  hand = Hand { waves: [Wave { crests: 3, height: 0.06 }, Wave { crests: 4, height: 0.02 }] }
  for i, error in guide_for(hand, strengths) {
    angle = hand.start.to_radians() + travel_to(i)
    triangle = 0.0006 * F64(strengths.triangle) * (3.0 * angle).cos()
    square = 0.0002 * F64(strengths.square) * (4.0 * angle).cos()
    expect error.is_near(-triangle - square, 0.001)
  }
}

test "a guide at 0% is a true circle" {
  guide = guide_for(clumsy(), Strengths { oval: 0, triangle: 0, square: 0, spiral: 0 })
  expect guide.all(error => error == 0.0)
}

test "a guide that would stray more than half the radius is shrunk evenly to just that" {
  (hand, strength) = each(
    (Hand { stretch: 1.6 }, 200),
    (Hand { ..wavy(3, 0.05), stretch: 1.6, drift: 0.1 }, 200),
    (Hand { stretch: 2.6 }, 100),
  )
  all_at = [25, strength].map(at => Strengths { oval: at, triangle: at, square: at, spiral: at })
  (gentle, strong) = (guide_for(hand, all_at[0]), guide_for(hand, all_at[1]))
  peak = gentle.map(error => error.abs()).max() else 0.0
  expect strong.map(error => error.abs()).max() == 0.5
  for i, error in strong { expect error.is_near(gentle[i] * 0.5 / peak, 1e-9) }
}
