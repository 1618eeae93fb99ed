import math
import random
import ./edge { travel_to }
import ./hand { Hand, clumsy, spot_at, wavy }
import ./judge { judge }
import ./parts { split }
import ./score { score_of }

fn stack_of(hands: [Hand]) -> List<Parts> { hands.map(hand => split(judge(hand.stroke()).edge)) }

fn ovals(directions: [F64]) -> List<Parts> {
  stack_of(directions.map(toward => wavy(2, 0.06, toward: toward)))
}

fn habits_in(stack: [Parts]) -> List<Part> {
  Part.all.filter(part => tendency_of(stack, part).habit is not none)
}

test "an oval that keeps its direction is a habit, and the strays are left out of its shape" {
  stack = ovals([30.0, 210.0, 120.0, 30.0, 30.0, 100.0, 30.0, 210.0])
  tendency = tendency_of(stack, :oval)
  expect habits_in(stack) == [:oval] and tendency.votes == 6
  expect tendency.habit is some(pull) and (pull - polar(60.0.to_radians(), 0.06)).length() < 0.0005
}

test "an oval that keeps changing direction is no habit" {
  expect habits_in(ovals([0.0, 90.0, 45.0, 135.0, 20.0, 110.0, 65.0, 155.0])) == []
  expect habits_in(ovals([0.0, 0.0, 0.0, 0.0, 0.0, 90.0, 90.0, 90.0])) == []
}

test "one wild try doesn't make a habit, and nor does a short stack" {
  expect habits_in(stack_of(List.filled(7, Hand {}) + [wavy(2, 0.3)])) == []
  expect habits_in(stack_of(List.filled(7, clumsy()))) == []
}

test "a spiral is a habit only if it keeps winding the same way" {
  (outward, inward) = (Hand { drift: 0.1 }, Hand { drift: -0.1 })
  expect habits_in(stack_of(List.filled(6, inward) + List.filled(2, outward))) == [:spiral]
  expect habits_in(stack_of(List.filled(5, inward) + List.filled(3, outward))) == []
}

test "a tremor is never a habit" {
  expect habits_in(stack_of(List.filled(8, wavy(9, 0.04)))) == []
}

test "random ovals are seldom called a habit" {
  var rng = random.new(7), found = 0
  for _ in 0..60 {
    stack = ovals(List.filled_by(8, _ => rng.float() * 180.0))
    if tendency_of(stack, :oval).habit is not none { found += 1 }
  }

  expect found <= 9
}

test "the usual course averages the starts, across the top of the dial" {
  course = usual_course(stack_of([
    Hand { start: 170.0, sweep: -360.0 },
    Hand { start: -170.0, sweep: -360.0 },
    Hand { start: 180.0 },
  ]))
  expect course.start.to_degrees().abs().is_near(180.0, 0.1) and not course.is_clockwise
}

test "a hand that aims for the guide, and keeps its habit, draws a circle" {
  hand = Hand { ..clumsy(), waves: clumsy().waves[..3], sweep: each(360.0, -360.0) }
  stack = stack_of(List.filled(8, hand))
  course = usual_course(stack)
  guide = guide_errors(Part.all.map(part => tendency_of(stack, part)), course)
  guided = List.filled_by(sample_count, i => {
    aim = polar(course.angle_of(i), hand.radius * guide[i])
    spot_at(hand.point_at(travel_to(i) / math.tau) + aim)
  })

  expect score_of(judge(hand.stroke()).edge) <= 80 and score_of(judge(guided).edge) >= 98
}
