import random
import ./attempt { Attempt, habits_in, stack_of }
import ./fit { Fit }
import ./hand { Degrees, Hand, Percent, Stretching, Wave, clumsy, lumpy, wavy }
import ./judge { judge }
import ./parts { split }
import ./point { turn_between }

fn ovals(directions: [F64]) -> List<Parts> {
  stack_of(directions.map(toward => wavy(2, 0.06, toward: toward)))
}

test "an oval that keeps its direction is a habit, and the strays are left out of its shape" {
  stack = ovals([30.0, 210.0, 120.0, 30.0, 30.0, 100.0, 30.0, 210.0])
  tendency = tendency_of(stack, :oval)
  expect habits_in(stack) == [:oval] and tendency.votes == 6
  expect tendency.habit is some(pull) and (pull - polar(60.0.to_radians(), 0.06)).length() < 0.0005
}

test "an oval that keeps changing direction is no habit" {
  expect habits_in(ovals([0.0, 90.0, 45.0, 135.0, 20.0, 110.0, 65.0, 155.0])) == []
  expect habits_in(ovals([0.0, 0.0, 0.0, 0.0, 0.0, 90.0, 90.0, 90.0])) == []
}

fn tally(stack: [Parts]) -> List<Int> { Part.all.map(part => tendency_of(stack, part).votes) }

test "eight true ellipses are an oval habit, and vote for nothing else" {
  (stretch, tilt, least) = each((1.25, 0.0, 60), (1.6, 30.0, 16))
  ellipse = Attempt.by(Hand { stretch, tilt }.finely())
  expect tally(ellipse.stack()) == [8, 0, 0, 0, 0]
  score = ellipse.score()
  expect least <= score <= least + 1 and ellipse.costs() == [100 - score, 0, 0, 0, 0]
}

test "four lumps on an ellipse are a square habit of their own height, on its axes or between" {
  stack = Attempt.by(Hand { ..wavy(4, 0.03, toward: each(0.0, 45.0)), stretch: 1.25 }).stack()
  expect habits_in(stack) == [:oval, :square]
  expect tendency_of(stack, :square).habit is some(pull) and pull.length().is_near(0.03, 0.001)
}

test "six like ellipses and two circles are an oval habit" {
  expect habits_in(stack_of(List.filled(6, Hand { stretch: 1.1 }) + [Hand {}, Hand {}])) == [:oval]
}

test "any true ellipse loses all of its points to the oval, and gives no other fault a vote" (
  stretching: Stretching,
) {
  ellipse = Attempt.by(stretching.hand(each(1.0, -1.0)))
  parts = ellipse.parts()
  expect tally([parts])[1..] == [0, 0, 0, 0]
  expect ellipse.costs() == [100 - ellipse.score(), 0, 0, 0, 0]
  for i, error in parts.errors_of(:oval) { expect error.is_near(ellipse.edge.errors[i], 0.0005) }
}

test "four lumps on any ellipse are found as they were drawn" (
  stretching: Stretching,
  height: Percent,
  toward: Degrees,
) {
  lump = Wave { crests: 4, height: 0.0005 * F64(height), toward: F64(toward) }
  Fit { circle, edge } = judge(Hand { ..stretching.hand(1.0), waves: [lump] }.stroke())
  drawn = polar(4.0 * lump.toward.to_radians(), lump.height * Hand {}.radius / circle.radius)
  expect (split(edge).square - drawn).length() < 0.001
}

const lumps = [(Part.oval, 2), (Part.triangle, 3), (Part.square, 4)]

test "lumps agree within 22.5, 15 and 11 degrees of one direction, and no farther" {
  (part, crests, within) =
    each((Part.oval, 2, 22.5), (Part.triangle, 3, 15.0), (Part.square, 4, 11.0))
  (spread, votes) = each((within, 8), (within + 0.75, 4))
  middle = each(0.0, 50.0)
  hands =
    [-spread, spread].flat_map(off => List.filled(4, wavy(crests, 0.05, toward: middle + off)))
  expect tendency_of(stack_of(hands), part).votes == votes
}

test "a fault votes once it typically strays by 0.5%" {
  // A wave strays by its height over √2, and a spiral strays from its own best circle by 0.1807 of
  // its growth, which is √(1/12 − 1/2π²).
  (stray, votes) = each((0.0052, 1), (0.0048, 0))
  for (part, crests) in lumps {
    expect tendency_of(stack_of([wavy(crests, stray * 2.0.sqrt())]), part).votes == votes
  }

  expect tendency_of(stack_of([Hand { drift: stray / 0.1807 }]), :spiral).votes == votes
}

test "a spiral that strays by only 0.3% is no habit" {
  stack = Attempt.by(Hand { drift: 0.018 }).stack()
  expect size_of(stack[0].spiral) < 0.0035 and habits_in(stack) == []
}

type Lump = Int where 0 <= it < 3
type Place = Int where 0 <= it < 8

test "a habit points where its six voters do, whatever the other two tries are" (
  lump: Lump,
  aim: Degrees,
  tries: [(Percent, Percent, Degrees, Bool); 8],
  first_stray: Place,
) {
  (part, crests) = lumps[lump]

  // The voters are up to 40 degrees of heading from the aim, and the strays point away from it.
  hands = List.filled_by(8, i => {
    (height, scatter, start, is_clockwise) = tries[i]
    is_stray = i == first_stray or i == (first_stray + 3) % 8
    heading = F64(aim + if is_stray { 180 } else { 0 }) + 0.8 * F64(scatter - 50)
    Hand {
      ..wavy(
        crests,
        0.01 + F64(height) * if is_stray { 0.0015 } else { 0.0005 },
        toward: heading / F64(crests),
      ),
      start: F64(start),
      sweep: if is_clockwise { 360.0 } else { -360.0 },
    }
  })

  tendency = tendency_of(stack_of(hands), part)
  habit = tendency.habit else panic("six tries agree")
  expect tendency.votes == 6 and habit.length() < 0.0601
  expect turn_between(F64(aim).to_radians(), habit.angle()).abs().to_degrees() < 40.5
}

test "one wild try doesn't make a habit, and nor does a short stack" {
  expect habits_in(stack_of(List.filled(7, Hand {}) + [wavy(2, 0.3)])) == []
  expect habits_in(stack_of(List.filled(7, clumsy()))) == []
}

test "a spiral is a habit only if it keeps winding the same way" {
  (outward, inward) = (Hand { drift: 0.1 }, Hand { drift: -0.1 })
  expect habits_in(stack_of(List.filled(7, inward) + [outward])) == [:spiral]
  expect habits_in(stack_of(List.filled(6, inward) + List.filled(2, outward))) == []
}

test "a tremor is never a habit, and nor is a gap" {
  expect Attempt.by(each(wavy(9, 0.04), Hand { sweep: 334.0 })).habits() == []
}

fn stopping_short(hand: Hand) -> Attempt { Attempt.by(Hand { ..hand, sweep: 340.0 }.finely()) }

test "five lumps that stop short are a tremor, and no habit" {
  shaky = stopping_short(wavy(5, 0.04, toward: each(-90.0, -81.0)))
  expect shaky.habits() == [] and shaky.score() == 86 and shaky.costs()[Int(Part.tremor)] >= 11
}

test "a true spiral or triangle that stops short is that habit, and no other" {
  (spiral, triangle) = (stopping_short(Hand { drift: 0.1 }), stopping_short(lumpy(0.06)))
  expect spiral.score() == 92 and spiral.costs() == [0, 0, 0, 8, 0] and spiral.habits() == [:spiral]
  expect 0.08 <= spiral.parts().drift <= 0.11
  expect triangle.score() == 79 and triangle.costs() == [0, 21, 0, 0, 0]
  expect triangle.habits() == [:triangle]
}

type Shakes = Int where 5 <= it <= 8
type Gap = Int where 0 <= it <= 24

test "wherever a shaky loop stops, it's mostly a tremor, and no fault gets a vote" (
  crests: Shakes,
  height: Percent,
  toward: Degrees,
  gap: Gap,
  is_clockwise: Bool,
) {
  shake = wavy(crests, 0.02 + 0.0002 * F64(height), toward: F64(toward))
  sweep = F64(360 - gap) * if is_clockwise { 1.0 } else { -1.0 }
  shaky = Attempt.by(Hand { ..shake, sweep }.finely())
  expect shaky.habits() == [] and 4 * shaky.costs()[Int(Part.tremor)] >= 3 * (100 - shaky.score())
}

// Ripples of five to twelve crests at random, which together typically stray by 1%.
fn ordinary_shake(edit rng: random.Rng) -> List<Wave> {
  waves =
    List.filled_by(8, i => Wave { crests: 5 + i, height: rng.float(), toward: rng.float() * 360.0 })
  size = waves.sum(wave => wave.height * wave.height / 2.0).sqrt()
  waves.map(wave => Wave { ..wave, height: wave.height * 0.01 / size })
}

test "beside a gap, an ordinary shake seldom makes a spiral, and seldom hides one of 10%" {
  (drift, fewest, most) = each((0.0, 0, 3), (0.1, 90, 100), (-0.1, 90, 100))
  var rng = random.new(7), votes = 0
  for _ in 0..100 {
    parts = stopping_short(Hand { waves: ordinary_shake(edit rng), drift }).parts()
    votes += tendency_of([parts], :spiral).votes
  }

  expect fewest <= votes <= most
}

test "random ovals are seldom called a habit" {
  var rng = random.new(7), found = 0
  for _ in 0..60 {
    stack = ovals(List.filled_by(8, _ => rng.float() * 180.0))
    if tendency_of(stack, :oval).habit is not none { found += 1 }
  }

  expect found <= 9
}

test "a spiral that winds at random is called a habit in 18 of the 256 possible stacks" {
  ways = stack_of([Hand { drift: 0.1 }, Hand { drift: -0.1 }])
  var found = 0
  for tosses in 0..256 {
    stack = List.filled_by(8, i => ways[(tosses >> i) & 1])
    if tendency_of(stack, :spiral).habit is not none { found += 1 }
  }

  // Seven or eight wind the same way in 2 × (8 + 1) of them, which is 7%.
  expect found == 18
}

test "chance makes each lump a habit in 8% of stacks, and some fault one in 29%" {
  set_time_limit(120s)

  // Each lump has every heading once in these tries, and half of the spirals wind each way.
  var rng = random.new(7)
  var headings = List.filled(4, List.filled_by(360, heading => F64(heading)))
  for edit order in headings { rng.shuffle(edit order) }

  tries = stack_of(List.filled_by(360, i => Hand {
    waves: lumps.map(((part, crests)) => {
      Wave { crests, height: 0.03, toward: headings[Int(part)][i] / F64(crests) }
    }),
    drift: if headings[3][i] < 180.0 { 0.08 } else { -0.08 },
    steps: 40,
  }))

  found = List.filled_by(2000, _ => habits_in(List.filled_by(8, _ => tries[rng.below(360)])))
  percents = Part.all.map(part => F64(found.count(habits => habits.has(part))) / 20.0)
  expect percents[..3].all(percent => percent.is_near(8.4, 1.5))
  expect percents[3].is_near(7.0, 1.5) and percents[4] == 0.0
  expect (F64(found.count(habits => not habits.is_empty())) / 20.0).is_near(28.6, 2.5)
}

test "the usual course averages the starts, across the top of the dial" {
  course = usual_course(stack_of([
    Hand { start: 170.0, sweep: -360.0 },
    Hand { start: -170.0, sweep: -360.0 },
    Hand { start: 180.0 },
  ]))
  expect course.start.to_degrees().abs().is_near(180.0, 0.1) and not course.is_clockwise
}

test "the usual course goes the way that most tries do" {
  (usual, other) = each((360.0, -360.0), (-360.0, 360.0))
  stack = stack_of([other, usual, usual, usual, other].map(sweep => Hand { sweep }))
  expect usual_course(stack).is_clockwise == (usual > 0.0)
}
