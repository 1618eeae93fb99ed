// Finds the circle that best fits a shape, by least squares over evenly spaced directions.
import math { tau }
import ./edge { Course, Edge, cut_depth, mean, sample_count, travel_to }
import ./ends { Tamed, has_hopeless_tail, trimmed_from }
import ./lap { Refusal, check_lap, is_one_lap }
import ./orbit { Orbit }
import ./point { Point, mix }

// A fairly round loop settles in a few rounds, and a flat and lumpy one can take dozens.
const fitting_rounds = 100

// The center has settled once it moves by less than this, in a shape that's a million across.
const settled = 0.1

// The rough middle only has to be within a few hundredths of the radius.
const middle_rounds = 5

pub data Circle { center: Point, radius: F64 }
pub data Fit { circle: Circle, edge: Edge }

// One turn of an orbit, closed up, and still at its own size.
data Outline { course: Course, radii: List<F64>, gap: F64, miss: F64 }

// Fails with a Refusal unless the shape goes once around the circle's center.
pub fn fit_shape(shape: [(Int, Int)]) -> Fit {
  require not shape.is_empty()
  claim succeeds == goes_around_once(shape)
  claim never (fails Refusal.detour)

  points = points_of(shape)
  center = best_center(points)
  orbit = Orbit(points, center)
  check_lap(orbit.progress())

  outline = outline_of(orbit)
  radius = mean(outline.radii)
  errors = outline.radii.map(distance => distance / radius - 1.0)
  (course, gap, miss) = (outline.course, outline.gap, outline.miss / radius)
  Fit {
    circle: Circle { center, radius },
    edge: Edge { course, errors, gap, miss, allows_for_shake: true },
  }
}

pub spec fn goes_around_once(shape: [(Int, Int)]) -> Bool {
  require not shape.is_empty()

  is_one_lap(Orbit(points_of(shape), best_center(points_of(shape))).progress())
}

pub fn points_of(shape: [(Int, Int)]) -> List<Point> {
  shape.map(((x, y)) => Point { x: F64(x), y: F64(y) })
}

// From a wrong center, the radii rise and fall once around the loop, and their crest points toward
// the right one. The best fit is where that wave is gone.
fn best_center(points: [Point]) -> Point {
  var center = middle_of(points)
  for _ in 0..fitting_rounds {
    orbit = Orbit(points, center)

    // This is far from a loop, and will be refused.
    if orbit.sweep < 0.75 * tau { break }
    outline = outline_of(orbit)

    // A tail that nearly reaches the center will be refused too. It seems to go far around, so if
    // the fitting went on, it would pull the center aside until it passed for the edge.
    if has_hopeless_tail(orbit, mean(outline.radii)) { break }
    shift = outline.course.wave_in(outline.radii, 1)
    center += shift
    if shift.length() < settled { break }
  }

  center
}

// A tail can move the middle of a shape's extent, but it sweeps hardly any area around the center.
// So this goes from the one to the middle of the other.
fn middle_of(points: [Point]) -> Point {
  var middle = middle_of_extent(points)
  for _ in 0..middle_rounds {
    var area = 0.0, moment = Point {}
    for i in 1..points.size {
      (from, to) = (points[i - 1] - middle, points[i] - middle)
      triangle = (from.x * to.y - from.y * to.x).abs() / 2.0
      area += triangle
      moment += (from + to) / 3.0 * triangle
    }

    if area > 0.0 { middle += moment / area }
  }

  middle
}

// A shape touches both axes, so this is halfway to its farthest extent along each.
fn middle_of_extent(points: [Point]) -> Point {
  var corner = Point {}
  for point in points {
    corner = Point { x: max(corner.x, point.x), y: max(corner.y, point.y) }
  }

  corner / 2.0
}

// If the stroke overlaps itself, this trims both of its ends alike. If it stops short, this cuts
// straight across the gap.
fn outline_of(orbit: Orbit) -> Outline {
  drawn = min(orbit.sweep, tau)
  trimmed = trimmed_from(orbit)
  gap = tau - drawn
  tamed = Tamed(orbit)
  (first, last) = (tamed.radius_at(trimmed), tamed.radius_at(trimmed + drawn))
  radii = List.filled_by(sample_count, sample => {
    travel = travel_to(sample)
    if travel <= drawn { return tamed.radius_at(trimmed + travel) }
    mix(last, first, (travel - drawn) / gap) * (1.0 - cut_depth(travel, gap))
  })

  untrimmed = Course { start: orbit.start(), is_clockwise: orbit.is_clockwise }
  course = Course { ..untrimmed, start: untrimmed.angle_after(trimmed).floor_mod(tau) }
  Outline { course, radii, gap, miss: last - first }
}
