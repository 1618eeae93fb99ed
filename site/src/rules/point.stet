import math { pi, tau }

// A position in the plane. y points down, so angles grow clockwise from three o'clock.
pub data Point { x: F64 = 0.0, y: F64 = 0.0 }
pub Point is vector

pub fn polar(angle: F64, length: F64) -> Point {
  Point { x: angle.cos() * length, y: angle.sin() * length }
}

pub fn Point.length(self) -> F64 { @x.hypot(@y) }
pub fn Point.angle(self) -> F64 { @y.atan2(@x) }

pub fn mean_point(points: [Point]) -> Point {
  require not points.is_empty()

  Point { x: points.sum(point => point.x), y: points.sum(point => point.y) } / F64(points.size)
}

// The shorter way to turn from one angle to another, which is positive if it's clockwise.
pub fn turn_between(from: F64, to: F64) -> F64 { (to - from + pi).floor_mod(tau) - pi }

pub fn mix(from: F64, to: F64, share: F64) -> F64 { from + (to - from) * share }

// How far a point lies in some direction.
pub spec fn along(point: Point, direction: Point) -> F64 {
  point.x * direction.x + point.y * direction.y
}

pub spec fn is_within(point: Point, limit: F64) -> Bool {
  point.x.abs() <= limit and point.y.abs() <= limit
}

// If a few points all lie at least so far in some direction, then so does their mean.
pub proof fn a_mean_lies_among_its_points(points: [Point], direction: Point, least: F64) {
  require 1 <= points.size <= 8, is_within(direction, 1.0), least.abs() <= 1000.0
  require every point in points {
    is_within(point, 1000.0) and along(point, direction) >= least
  }

  claim along(mean_point(points), direction) >= least - 1e-6

  sums_lie_along(points, direction, least)
}

proof fn sums_lie_along(points: [Point], direction: Point, least: F64) {
  require points.size <= 8, is_within(direction, 1.0), least.abs() <= 1000.0
  require every point in points {
    is_within(point, 1000.0) and along(point, direction) >= least
  }

  spec total = Point { x: points.sum(point => point.x), y: points.sum(point => point.y) }
  claim is_within(total, F64(points.size) * 1001.0)
  claim along(total, direction) >= F64(points.size) * (least - 1e-8)

  if not points.is_empty() { sums_lie_along(points[..points.size - 1], direction, least) }
}
