// A roti's edge, measured against its best-fitting circle. It has no position and no size.
import json { Json }
import math { tau }
import ./point { Point, mean_point, polar }

pub const sample_count = 180

// Where an edge begins, and which way it runs. Its samples are evenly spaced from there.
pub data Course { start: F64, is_clockwise: Bool } where start.abs() <= 2.0 * tau
pub Course is Json

pub data Edge {
  course: Course,
  // How far each sample lies outside the circle, as a fraction of the radius.
  errors: List<F64>,
  // The angle that the stroke left open, which a straight cut closes.
  gap: F64,
  // How much farther out the stroke ended than it began, as a fraction of the radius.
  miss: F64,
  // Whether `split` cuts down a spiral that a shake beside the gap could have faked. This is true
  // of every new edge. One that was saved without it keeps the whole spiral that it had, or else
  // the guide could change in the middle of a saved round.
  allows_for_shake: Bool = false,
}
  where errors.size == sample_count
    and errors.all(error => error.abs() <= F64(sample_count))
    and 0.0 <= gap <= tau / 4.0

pub Edge is Json

// How far around from the start a sample is.
pub fn travel_to(sample: Int) -> F64 { (F64(sample) + 0.5) / F64(sample_count) * tau }

// The direction on the screen, after going this far around.
pub fn Course.angle_after(self, travel: F64) -> F64 {
  if @is_clockwise { @start + travel } else { @start - travel }
}

pub fn Course.angle_of(self, sample: Int) -> F64 { @angle_after(travel_to(sample)) }

// The outline that has these errors, around a circle of radius 1 at the origin.
pub fn rim_of(course: Course, errors: [F64]) -> List<Point> {
  List.filled_by(errors.size, i => polar(course.angle_of(i), max(0.0, 1.0 + errors[i])))
}

// The wave with this many crests that best matches some samples. The answer's length is the wave's
// height, and its angle is the direction of a crest, multiplied by the number of crests.
pub fn Course.wave_in(self, samples: [F64], crests: Int) -> Point {
  pulls = List.filled_by(samples.size, i => polar(F64(crests) * @angle_of(i), samples[i]))
  mean_point(pulls) * 2.0
}

// How far inside the circle the straight cut across a gap lies, at this far around.
pub fn cut_depth(travel: F64, gap: F64) -> F64 {
  from_middle = travel - (tau - gap / 2.0)
  if from_middle.abs() >= gap / 2.0 { return 0.0 }
  1.0 - (gap / 2.0).cos() / from_middle.cos()
}

pub fn mean(values: [F64]) -> F64 { values.sum() / F64(values.size) }
