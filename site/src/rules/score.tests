import math
import ./hand { Hand, Wave, clumsy, spot_at, wavy }
import ./judge { judge }
import ./parts { split }
import ./point { Point, polar }
import ./stroke { Spot }

fn score(stroke: [Spot]) -> Int { score_of(judge(stroke).edge) }

// The score before it's rounded.
fn exact_score(stroke: [Spot]) -> F64 { 100.0 - 500.0 * size_of(judge(stroke).edge.errors) }

test "a circle scores 100, and a wave costs five points for each 1% that it typically strays" {
  expect score(Hand {}.stroke()) == 100

  // A wave typically strays by its height over √2, which here is 7.07%.
  expect score(wavy(2, 0.1).stroke()) == 65
  expect score(wavy(3, 0.3).stroke()) == 0
}

test "position and size don't affect the score" {
  center = each(Point { x: 12_345.0, y: 88_000.0 }, Point { x: -70_000.0, y: 300.0 })
  moved = Hand { ..clumsy(), center, radius: each(10_500.0, 23_456.0, 90_000.0) }
  expect exact_score(moved.stroke()).is_near(exact_score(clumsy().stroke()), 0.01)
}

test "the sampling rate doesn't affect the score" {
  hand = each(clumsy(), wavy(2, 0.1), wavy(4, 0.05), Hand { drift: 0.2, sweep: -345.0 })
  usual = exact_score(hand.stroke())
  expect exact_score(Hand { ..hand, steps: each(60, 250, 4000) }.stroke()).is_near(usual, 0.1)
  expect exact_score(Hand { ..hand, steps: each(24, 30) }.stroke()).is_near(usual, 0.5)
}

test "nor does a change of speed, or a rest on the way" {
  hand = clumsy()
  speeding = List.filled_by(201, i => spot_at(hand.point_at((F64(i) / 200.0).powi(3))))
  expect exact_score(speeding).is_near(exact_score(hand.stroke()), 0.1)
  stroke = hand.stroke()
  resting = stroke[..40] + List.filled(500, stroke[40]) + stroke[40..]
  expect exact_score(resting) == exact_score(stroke)
}

test "a mouse's whole pixels hardly affect it, even on a small roti" {
  pixel = 160.0
  hand = Hand { ..clumsy(), radius: each(11_000.0, 45_000.0), steps: each(60, 2000) }
  coarse = hand.points().map(
    point => spot_at(Point { x: (point.x / pixel).round(), y: (point.y / pixel).round() } * pixel)
  )
  expect exact_score(coarse).is_near(exact_score(clumsy().stroke()), 0.5)
}

test "the blame goes by the square of each fault" {
  // These stray by 5.66% and 2.83%, which is 6.32% together. That costs 32 points, shared 4 to 1.
  waves: List<Wave> = [Wave { crests: 2, height: 0.08 }, Wave { crests: 4, height: 0.04 }]
  edge = judge(Hand { waves }.stroke()).edge
  expect score_of(edge) == 68 and costs_of(split(edge), 68) == [26, 0, 6, 0, 0]
}

test "points are shared in proportion" {
  expect share_out(10, [50, 0, 30, 20]) == [5, 0, 3, 2]
  expect share_out(1, [1, 2, 1]) == [0, 1, 0]
  expect share_out(0, [0, 0]) == [0, 0]
}

test "a quick loop with a 10 Hz tremor scores the same at 60 samples a second as at 1000" {
  tremor = Wave { crests: 10, height: 0.02, toward: 5.0 }
  hand = Hand { ..clumsy(), waves: clumsy().waves + [tremor] }
  slow = exact_score(Hand { ..hand, steps: each(60, 125) }.stroke())
  expect slow.is_near(exact_score(Hand { ..hand, steps: 1000 }.stroke()), 0.1)
}

fn polygon(corners: Int) -> List<Spot> {
  corner = List.filled_by(corners + 1, i => polar(F64(i) / F64(corners) * math.tau + 0.3, 30_000.0))
  List.filled_by(corners * 30, step => {
    spot_at(corner[step / 30] + (corner[step / 30 + 1] - corner[step / 30]) * F64(step % 30) / 30.0)
  })
}

test "a real ellipse, triangle and square are blamed on their own faults" {
  ellipse = Hand {}.points().map(point => spot_at(Point { x: point.x, y: point.y * 0.7 }))
  (stroke, part) =
    each((ellipse, Part.oval), (polygon(3), Part.triangle), (polygon(4), Part.square))
  edge = judge(stroke).edge
  expect score_of(edge) < 50
  expect 10 * costs_of(split(edge), score_of(edge))[Int(part)] > 8 * (100 - score_of(edge))
}
