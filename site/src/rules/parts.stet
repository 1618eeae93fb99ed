// Splits an edge's error into five parts, which add back up to it at every sample.
import json { Json }
import math { tau }
import ./edge { Course, Edge, cut_depth, mean, sample_count, travel_to }
import ./point { Point }

// For each degree of a gap, a shake can pass for a spiral of this many times its own size.
const doubt_per_degree = 0.5

pub type Part = oval | triangle | square | spiral | tremor
pub Part is Json

pub data Parts {
  // These three are waves with two, three and four crests, as `Course.wave_in` gives them. The
  // oval's stands for a whole ellipse, and the square's is what that ellipse doesn't explain.
  oval: Point,
  triangle: Point,
  square: Point,
  // How much the radius grows in one turn.
  drift: F64,
  spiral: List<F64>,
  tremor: List<F64>,
  course: Course,
}

// The spiral comes out first, because a step in the edge would otherwise be taken for lumps.
// The tremor is whatever is left at the end.
pub fn split(edge: Edge) -> Parts {
  course = edge.course
  drift = drift_in(edge)
  spiral = spiral_along(course, drift, edge.gap)
  closed = minus(edge.errors, spiral)
  oval = course.wave_in(closed, 2)
  lumps = minus(closed, oval_along(course, oval))
  Parts {
    oval,
    triangle: course.wave_in(lumps, 3),
    square: course.wave_in(lumps, 4),
    drift,
    spiral,
    tremor: without_waves(lumps, course, 4),
    course,
  }
}

// What one part adds to the edge at each sample.
pub fn Parts.errors_of(self, part: Part) -> List<F64> {
  match part {
    :oval => oval_along(@course, @oval)
    :triangle => wave_along(@course, @triangle, 3)
    :square => wave_along(@course, @square, 4)
    :spiral => @spiral
    :tremor => @tremor
  }
}

pub fn wave_along(course: Course, wave: Point, crests: Int) -> List<F64> {
  List.filled_by(sample_count, sample => height_at(course.angle_of(sample), wave, crests))
}

fn height_at(angle: F64, wave: Point, crests: Int) -> F64 {
  phase = F64(crests) * angle
  wave.x * phase.cos() + wave.y * phase.sin()
}

// The true ellipse that has this wave of two crests. It also has a little of four, six and so on.
pub fn oval_along(course: Course, wave: Point) -> List<F64> {
  // This is its length over its width, by the start of a series. It's right to a thousandth for an
  // ellipse that's twice as long as it's wide.
  height = wave.length()
  stretch = (2.0 * height + 5.0 / 12.0 * height.powi(3)).exp()
  tilt = wave.angle() / 2.0
  radii = List.filled_by(sample_count, sample => {
    angle = course.angle_of(sample) - tilt
    1.0 / (angle.cos() / stretch).hypot(angle.sin())
  })

  // Only the finer waves are taken from it, so that the oval's own is exactly the one that's given.
  finer = without_waves(scaled(radii, 1.0 / mean(radii)), course, 2)
  plus(wave_along(course, wave, 2), finer)
}

// Like every other part, a spiral is measured from the circle that fits it best.
pub fn spiral_along(course: Course, drift: F64, gap: F64) -> List<F64> {
  without_waves(plus(cut_of(gap), scaled(coil_of(gap), drift)), course, 1)
}

fn cut_of(gap: F64) -> List<F64> {
  List.filled_by(sample_count, sample => -cut_depth(travel_to(sample), gap))
}

// A radius that grows steadily by 1 along the stroke, and falls back across its gap.
fn coil_of(gap: F64) -> List<F64> {
  drawn = tau - gap
  List.filled_by(sample_count, sample => {
    travel = travel_to(sample)
    if travel <= drawn { travel / drawn - 0.5 } else { 0.5 - (travel - drawn) / gap }
  })
}

// How much the radius grows in one turn.
fn drift_in(edge: Edge) -> F64 {
  (errors, coil) = (minus(edge.errors, cut_of(edge.gap)), coil_of(edge.gap))
  estimate = estimated_drift(errors, coil, edge.course)
  capped = capped_by_miss(estimate, errors, coil, edge)
  if edge.allows_for_shake { allowing_for_shake(capped, errors, coil, edge) } else { capped }
}

// The amount of coil that best explains what no lumps can.
fn estimated_drift(errors: [F64], coil: [F64], course: Course) -> F64 {
  amount_of(without_waves(coil, course, 4), errors)
}

// A drift is never more than the ends would miss by if they met, so a loop that closes has no
// spiral, however shaky it is.
fn capped_by_miss(drift: F64, errors: [F64], coil: [F64], edge: Edge) -> F64 {
  no_more_than(drift, edge.miss + rise_across_gap(minus(errors, scaled(coil, drift)), edge))
}

// There's no knowing what a shake would have done in a gap, so the ends may miss by that alone.
fn allowing_for_shake(drift: F64, errors: [F64], coil: [F64], edge: Edge) -> F64 {
  shake = size_of(without_waves(minus(errors, scaled(coil, drift)), edge.course, 4))
  is_in_doubt = drift.abs() < doubt_per_degree * edge.gap.to_degrees() * shake
  if is_in_doubt { borne_out(drift, errors, coil, edge.course) } else { drift }
}

// A true spiral also shows in the waves of two, three and four crests, and a shake doesn't. This is
// as much of the drift as all three of them show.
fn borne_out(drift: F64, errors: [F64], coil: [F64], course: Course) -> F64 {
  var least = drift
  for crests in 2..=4 {
    wave = wave_along(course, course.wave_in(coil, crests), crests)
    least = no_more_than(least, amount_of(wave, errors))
  }

  least
}

// The multiple of a pattern that best matches some errors.
fn amount_of(pattern: [F64], errors: [F64]) -> F64 {
  math.dot(errors, pattern) / math.dot(pattern, pattern)
}

// This is 0 if the two wind opposite ways.
fn no_more_than(drift: F64, limit: F64) -> F64 { drift.clamp(min(limit, 0.0), max(limit, 0.0)) }

// How much farther out its lumps would have carried the stroke, had it gone on across its gap.
fn rise_across_gap(errors: [F64], edge: Edge) -> F64 {
  course = edge.course
  [1, 2, 3, 4].sum(crests => {
    wave = course.wave_in(errors, crests)
    height_at(course.start, wave, crests) - height_at(course.angle_after(-edge.gap), wave, crests)
  })
}

// Takes away the mean, and every wave that has up to this many crests. Those of one crest only move
// the circle.
fn without_waves(samples: [F64], course: Course, most_crests: Int) -> List<F64> {
  require samples.size == sample_count

  level = mean(samples)
  var rest = samples.map(sample => sample - level)
  for crests in 1..=most_crests {
    invariant rest.size == sample_count

    rest = minus(rest, wave_along(course, course.wave_in(samples, crests), crests))
  }

  rest
}

pub fn plus(a: [F64], b: [F64]) -> List<F64> { List.filled_by(a.size, i => a[i] + b[i]) }
fn minus(a: [F64], b: [F64]) -> List<F64> { List.filled_by(a.size, i => a[i] - b[i]) }
pub fn scaled(samples: [F64], factor: F64) -> List<F64> { samples.map(sample => sample * factor) }

// The root mean square, which is how far the edge typically strays.
pub fn size_of(errors: [F64]) -> F64 { mean(errors.map(error => error * error)).sqrt() }
