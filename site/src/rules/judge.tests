import json
import math { tau }
import ./edge { Edge }
import ./hand { Degrees, Hand, Percent, clumsy, spot_at, wavy }
import ./parts { split }
import ./point { polar }
import ./score { costs_of }

fn traced(steps: Int, point_at: fn(F64) -> Point) -> List<Spot> {
  List.filled_by(steps + 1, step => spot_at(point_at(F64(step) / F64(steps) * tau)))
}

test "the circle is found where it was drawn" {
  center = Point { x: 31_000.0, y: -4_000.0 }
  circle = judge(Hand { center, radius: 17_000.0, waves: wavy(3, 0.1).waves }.stroke()).circle
  expect (circle.center - center).length() < 5.0 and circle.radius.is_near(17_000.0, 5.0)
}

test "a roti has to be wider than a fifth of the board" {
  _ = judge(Hand { radius: 10_010.0 }.stroke())
  expect judge(Hand { radius: 10_000.0 }.stroke()) fails Refusal.too_small
  expect judge([]) fails Refusal.too_small
  expect judge([Spot { x: 5, y: 5 }]) fails Refusal.too_small
}

test "a thin oval isn't made large enough by its length" {
  expect judge(Hand { ..wavy(2, 0.3), radius: 9_000.0 }.stroke()) fails Refusal.too_small
}

test "a stroke has to go around once, in either direction" {
  way = each(1.0, -1.0)
  _ = judge(Hand { ..clumsy(), sweep: way * each(338.0, 360.0, 412.0) }.stroke())
  expect judge(Hand { sweep: way * each(90.0, 180.0, 320.0) }.stroke()) fails Refusal.unfinished
  expect judge(Hand { sweep: way * each(430.0, 720.0, 1080.0) }.stroke()) fails Refusal.overshot
}

test "a line, a figure of eight and a loop within a loop don't count" {
  expect judge(traced(40, t => Point { x: t * 9_000.0, y: t * 2_000.0 })) fails Refusal.unfinished
  eight = traced(90, t => Point { x: (2.0 * t + 1.0).sin(), y: 2.0 * (t + 0.5).sin() } * 20_000.0)
  expect judge(eight) fails Refusal.doubled_back
  expect judge(
    traced(120, t => polar(2.0 * t, 25_000.0) + polar(t, 9_000.0))
  ) fails Refusal.overshot
}

test "the corners of a hexagon aren't a circle" {
  expect judge(Hand { steps: 6 }.stroke()) fails Refusal.skipped
}

// A true circle, through these stops in turn. It goes five degrees at a time, or else in one jump.
data Stop { degrees: Int, is_jump: Bool = false }

fn circle_through(stops: [Stop], start: Int, is_clockwise: Bool) -> List<Spot> {
  var angles: List<Int> = [0], at = 0
  for stop in stops {
    while at != stop.degrees {
      at = if stop.is_jump { stop.degrees } else { at + (stop.degrees - at).clamp(-5, 5) }
      angles.push(at)
    }
  }

  angles.map(angle => {
    spot_at(polar(F64(start + if is_clockwise { angle } else { -angle }).to_radians(), 30_000.0))
  })
}

test "a drawn stroke meets each limit of a lap to the degree" (start: Degrees, is_clockwise: Bool) {
  (lap, halfway) = (Stop { degrees: 360 }, Stop { degrees: 180 })
  _ = judge(circle_through([Stop { degrees: 420 }], start, is_clockwise))
  expect judge(circle_through([Stop { degrees: 421 }], start, is_clockwise)) fails Refusal.overshot

  _ = judge(circle_through([halfway, Stop { degrees: 150 }, lap], start, is_clockwise))
  turning = circle_through([halfway, Stop { degrees: 149 }, lap], start, is_clockwise)
  expect judge(turning) fails Refusal.doubled_back

  _ = judge(
    circle_through([halfway, Stop { degrees: 220, is_jump: true }, lap], start, is_clockwise)
  )
  jumping =
    circle_through([halfway, Stop { degrees: 221, is_jump: true }, lap], start, is_clockwise)
  expect judge(jumping) fails Refusal.skipped

  _ = judge(circle_through([Stop { degrees: 330 }], start, is_clockwise))
  expect judge(
    circle_through([Stop { degrees: 329 }], start, is_clockwise)
  ) fails Refusal.unfinished
}

fn hooked_circle(from: Int, to: Int) -> List<Spot> {
  circle_through([Stop { degrees: from }, Stop { degrees: to }], 0, true)
}

test "a closed circle has no gap, though the pen hooked backward as it landed" {
  edge = judge(hooked_circle(-25, 335)).edge
  expect edge.gap.to_degrees() < 0.1 and score_of(edge) == 100
}

test "what's drawn behind the landing spot counts toward the lap" {
  expect judge(hooked_circle(-20, 325)) succeeds
  expect judge(hooked_circle(-29, 419)) fails Refusal.overshot
}

type Hook = Int where 0 <= it <= 28
type Span = Int where 310 <= it <= 440

test "a circle is judged by how much of it was drawn, whatever hooks it has" (
  span: Span,
  hooks: (Hook, Hook),
  start: Degrees,
  is_clockwise: Bool,
) {
  // The limits themselves are tried above.
  if (span - 330).abs() <= 1 or (span - 420).abs() <= 1 { return }
  stops = [-hooks.0, span - hooks.0, span - hooks.0 - hooks.1].map(degrees => Stop { degrees })
  stroke = circle_through(stops, start, is_clockwise)
  if span < 330 {
    expect judge(stroke) fails Refusal.unfinished
  } else if span > 420 {
    expect judge(stroke) fails Refusal.overshot
  } else {
    expect judge(stroke).edge.gap.to_degrees().is_near(F64(max(0, 360 - span)), 0.3)
  }
}

type Shift = Int where -1_000_000 <= it <= 1_000_000
type Factor = Int where 1 <= it <= 50

// The proofs say nothing of a call that panics, so this makes the calls.
test "a stroke that only just counts has the same edge when it's moved and enlarged" (
  right: Shift,
  down: Shift,
  times: Factor,
) {
  stroke = Hand { ..clumsy(), radius: 10_020.0 }.stroke()
  other = stroke.map(spot => Spot { x: spot.x * times + right, y: spot.y * times + down })
  expect judge(other).edge == judge(stroke).edge
}

test "any scribble is judged without a panic" (stroke: List<Spot>) {
  _ = judge(stroke) catch _ { return }
}

type Reach = Int where 1 <= it <= 90_000

test "any jagged loop is judged without a panic" (radii: [Reach; 24]) {
  stroke = List.filled_by(25, i => spot_at(polar(F64(i) / 24.0 * tau, F64(radii[i % 24]))))
  _ = judge(stroke) catch _ { return }
}

// How many times a stroke goes around a point once it's closed. This counts its crossings of one
// ray, so it shares no angles with the code.
fn windings(stroke: [Spot], center: Point) -> Int {
  points = stroke.map(spot => Point { x: F64(spot.x), y: F64(spot.y) } - center)
  var count = 0
  for i, from in points {
    to = points[(i + 1) % points.size]
    side = from.x * to.y - from.y * to.x
    if from.y <= 0.0 < to.y and side > 0.0 { count += 1 }
    if to.y <= 0.0 < from.y and side < 0.0 { count -= 1 }
  }

  count
}

type Turns = Int where -3 <= it <= 3

// Circles that ride on each other make loops, kinks, knots and figures of eight.
test "a tangle that counts goes around its center once, and can be split and saved" (
  main_turns: Turns,
  riders: [(Turns, Percent, Degrees); 3],
) {
  stroke = traced(120, t => {
    var point = polar(F64(main_turns) * t, 30_000.0)
    for (turns, size, phase) in riders {
      point += polar(F64(turns) * t + F64(phase).to_radians(), F64(size) * 300.0)
    }

    point
  })

  Fit { circle, edge } = judge(stroke) catch _ { return }
  expect windings(stroke, circle.center) == if edge.course.is_clockwise { 1 } else { -1 }
  expect edge.errors.all(error => error >= -1.0)
  expect score_of(edge) + costs_of(split(edge), score_of(edge)).sum() == 100
  expect json.decode<Edge>(json.encode(edge)) == edge
}
