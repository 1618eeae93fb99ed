// The bent guide, in chalk.
import browser
import ../rules/edge { sample_count }
import ../rules/point { Point, polar }
import ./marks { Pen, fill, outline, trace, trace_circle }

const chalk = "#9be8ff"

// The rim runs the way that the player should, from a dot and past two arrowheads. `weight` is the
// width of the line.
pub fn paint_guide(pen: Pen, rim: [Point], weight: F64) {
  trace(pen, rim)
  outline(pen, "rgb(6 30 44 / 0.4)", weight * 1.8)
  outline(pen, chalk, weight)
  for sample in [sample_count / 16, sample_count / 8] {
    paint_arrowhead(pen, rim[sample], (rim[sample] - rim[sample - 1]).angle(), weight)
  }

  trace_circle(pen, rim[0], weight * 2.8)
  fill(pen, chalk)
}

fn paint_arrowhead(pen: Pen, tip: Point, heading: F64, weight: F64) {
  length = weight * 4.0
  trace(pen, [tip - polar(heading - 0.6, length), tip, tip - polar(heading + 0.6, length)])
  outline(pen, chalk, weight)
}
