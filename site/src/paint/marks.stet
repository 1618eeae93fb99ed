// Small strokes that every picture is made of.
import browser
import math { tau }
import ../rules/point { Point }

pub type Pen = CanvasRenderingContext2D

// These three leave a path on the pen, to fill, stroke or clip by.
pub fn trace(pen: Pen, points: [Point]) {
  pen.begin_path()
  for point in points { pen.line_to(point.x, point.y) }
}

pub fn trace_rim(pen: Pen, rim: [Point]) {
  trace(pen, rim)
  pen.close_path()
}

pub fn trace_circle(pen: Pen, center: Point, radius: F64) {
  pen.begin_path()
  pen.arc(center.x, center.y, radius, 0, tau)
}

pub fn fill(pen: Pen, color: Str) {
  pen.fill_style = color
  pen.fill()
}

// A `dash` of zero draws a solid line.
pub fn outline(pen: Pen, color: Str, width: F64, dash: F64 = 0.0) {
  pen.stroke_style = color
  pen.line_width = width
  pen.line_cap = :round
  pen.line_join = :round
  pen.set_line_dash([dash, dash])
  pen.stroke()
}

// A round smudge that fades toward its rim. `rgb` is three numbers, such as "255 240 220".
pub fn smudge(pen: Pen, center: Point, radius: F64, rgb: Str, opacity: F64) {
  fade = pen.create_radial_gradient(center.x, center.y, 0, center.x, center.y, radius)
  fade.add_color_stop(0, "rgb({rgb} / {opacity})")
  fade.add_color_stop(0.45, "rgb({rgb} / {opacity * 0.65})")
  fade.add_color_stop(1, "rgb({rgb} / 0)")
  trace_circle(pen, center, radius)
  pen.fill_style = fade
  pen.fill()
}
