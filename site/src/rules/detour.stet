// The rule that a stroke keeps to the roti that it's scored as. The edge is read from the stroke's
// first pass alone, so whatever is drawn while it's turned back would otherwise cost nothing.
import ./edge { rim_of, sample_count }
import ./fit { Fit, points_of }
import ./orbit { Orbit }
import ./point { Point }

// This is a fraction of the radius.
const widest_stray = 0.1

// A side runs from one of the rim's points to the next.
type Side = Int where 0 <= it < sample_count

pub spec fn keeps_to_edge(shape: [(Int, Int)], fitted: Fit) -> Bool {
  require not shape.is_empty()

  rim = rim_of(fitted.edge.course, fitted.edge.errors)
  every point in between_ends(shape, fitted) { is_near(point, rim) }
}

// This spells out its own number, so that a slip in the constant can't change it too.
spec fn is_near(point: Point, rim: [Point]) -> Bool {
  any side in 0..180 { distance_to_side(point, rim, side) <= 0.1 }
}

pub fn takes_detour(shape: [(Int, Int)], fitted: Fit) -> Bool {
  require not shape.is_empty()
  claim result != keeps_to_edge(shape, fitted)

  rim = rim_of(fitted.edge.course, fitted.edge.errors)
  var side: Side = 0
  for point in between_ends(shape, fitted) { side = side_near(point, rim, side) else return true }

  false
}

// The spots that aren't the pen's landing or its lifting, in radii from the circle's center.
fn between_ends(shape: [(Int, Int)], fitted: Fit) -> List<Point> {
  require not shape.is_empty()

  (points, circle) = (points_of(shape), fitted.circle)
  Orbit(points, circle.center).between_ends().map(i => (points[i] - circle.center) / circle.radius)
}

// A spot is nearly always close to the one before, so the search starts where that one's ended.
fn side_near(point: Point, rim: [Point], start: Side) -> Side? {
  claim (result is not none) == is_near(point, rim)

  for side in start..sample_count {
    if distance_to_side(point, rim, side) <= widest_stray { return side }
  }

  for side in 0..start {
    if distance_to_side(point, rim, side) <= widest_stray { return side }
  }

  none
}

// A side of no length gives NaN, which does no harm, since its neighbors end at the same point.
fn distance_to_side(point: Point, rim: [Point], side: Side) -> F64 {
  (offset, run) = (point - rim[side], rim[(side + 1) % rim.size] - rim[side])
  share = (offset.x * run.x + offset.y * run.y) / (run.x * run.x + run.y * run.y)
  (offset - run * share.clamp(0.0, 1.0)).length()
}
