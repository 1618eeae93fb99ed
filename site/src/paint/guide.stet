// The bent guide, in chalk.
import browser
import ../rules/edge { sample_count }
import ../rules/point { Point, polar }
import ./marks { Pen, fill, outline, trace, trace_circle }

const chalk = "#9be8ff"
const slate = "#061e2c"

// The rim runs the way that the player should, from a dot and past two arrowheads. `weight` is the
// width of the line. Chalk alone would be lost on dough, so every mark has a dark border.
pub fn paint_guide(pen: Pen, rim: [Point], weight: F64) {
  paint_marks(pen, rim, weight, slate, border: weight * 0.6)
  paint_marks(pen, rim, weight, chalk)
}

fn paint_marks(pen: Pen, rim: [Point], weight: F64, color: Str, border: F64 = 0.0) {
  trace(pen, rim)
  outline(pen, color, weight + 2.0 * border)
  for sample in [sample_count / 16, sample_count / 8] {
    trace_arrowhead(pen, rim[sample], (rim[sample] - rim[sample - 1]).angle(), weight * 4.0)
    outline(pen, color, weight + 2.0 * border)
  }

  trace_circle(pen, rim[0], weight * 2.8 + border)
  fill(pen, color)
}

fn trace_arrowhead(pen: Pen, tip: Point, heading: F64, length: F64) {
  trace(pen, [tip - polar(heading - 0.6, length), tip, tip - polar(heading + 0.6, length)])
}
