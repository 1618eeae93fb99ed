import math { pi, tau }

// A position in the plane. y points down, so angles grow clockwise from three o'clock.
pub data Point { x: F64 = 0.0, y: F64 = 0.0 }
pub Point is vector

pub fn polar(angle: F64, length: F64) -> Point {
  Point { x: angle.cos() * length, y: angle.sin() * length }
}

pub fn Point.length(self) -> F64 { @x.hypot(@y) }
pub fn Point.angle(self) -> F64 { @y.atan2(@x) }

pub fn mean_point(points: [Point]) -> Point {
  require not points.is_empty()

  Point { x: points.sum(point => point.x), y: points.sum(point => point.y) } / F64(points.size)
}

// The shorter way to turn from one angle to another, which is positive if it's clockwise.
pub fn turn_between(from: F64, to: F64) -> F64 { (to - from + pi).floor_mod(tau) - pi }

pub fn mix(from: F64, to: F64, share: F64) -> F64 { from + (to - from) * share }
