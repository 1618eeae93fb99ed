// The rule that a stroke keeps to the roti that it's scored as. The edge is read from the stroke's
// first pass alone, so whatever is drawn while it's turned back would otherwise cost nothing.
// Its ends may go much farther, as far as the limits that ends.stet gives a tail.
import ./edge { rim_of, sample_count }
import ./ends { ends_and_between, longest_tail, nearest_tail }
import ./fit { Fit, points_of }
import ./orbit { Orbit }
import ./point { Point }

// Between its ends, a stroke may go this many radii from the edge.
const widest_swerve = 0.1

// A side runs from one of the rim's points to the next.
type Side = Int where 0 <= it < sample_count

// This spells out its own numbers, so that a slip in a constant can't change them too.
pub spec fn keeps_to_edge(shape: [(Int, Int)], fitted: Fit) -> Bool {
  require not shape.is_empty()

  rim = rim_of(fitted.edge.course, fitted.edge.errors)
  (ends, between) = spots_of(shape, fitted)
  (every point in between { is_near(point, rim, 0.1) })
    and (every point in ends { is_near(point, rim, 1.4) and point.length() >= 0.3 })
}

spec fn is_near(point: Point, rim: [Point], limit: F64) -> Bool {
  any side in 0..180 { distance_to_side(point, rim, side) <= limit }
}

pub fn takes_detour(shape: [(Int, Int)], fitted: Fit) -> Bool {
  require not shape.is_empty()
  claim result != keeps_to_edge(shape, fitted)

  rim = rim_of(fitted.edge.course, fitted.edge.errors)
  (ends, between) = spots_of(shape, fitted)
  not (stay_near(between, rim, widest_swerve)
    and stay_near(ends, rim, longest_tail)
    and ends.all(point => point.length() >= nearest_tail))
}

// The spots that are in an end, and those between, in radii from the circle's center.
fn spots_of(shape: [(Int, Int)], fitted: Fit) -> (List<Point>, List<Point>) {
  require not shape.is_empty()

  orbit = Orbit(points_of(shape), fitted.circle.center)
  (ends, between) = ends_and_between(orbit)
  offsets = orbit.offsets.map(offset => offset / fitted.circle.radius)
  (ends.map(i => offsets[i]), between.map(i => offsets[i]))
}

fn stay_near(points: [Point], rim: [Point], limit: F64) -> Bool {
  claim result == every point in points { is_near(point, rim, limit) }

  var side: Side = 0
  for point in points { side = side_near(point, rim, limit, side) else return false }

  true
}

// A spot is nearly always close to the one before, so the search starts where that one's ended.
fn side_near(point: Point, rim: [Point], limit: F64, start: Side) -> Side? {
  claim (result is not none) == is_near(point, rim, limit)

  for side in start..sample_count {
    if distance_to_side(point, rim, side) <= limit { return side }
  }

  for side in 0..start {
    if distance_to_side(point, rim, side) <= limit { return side }
  }

  none
}

// A side of no length gives NaN, which does no harm, since its neighbors end at the same point.
fn distance_to_side(point: Point, rim: [Point], side: Side) -> F64 {
  (offset, run) = (point - rim[side], rim[(side + 1) % rim.size] - rim[side])
  share = (offset.x * run.x + offset.y * run.y) / (run.x * run.x + run.y * run.y)
  (offset - run * share.clamp(0.0, 1.0)).length()
}
