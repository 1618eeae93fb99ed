// The small pictures beside the board.
import browser
import ../rules/point { Point }
import ./bread { Loaf, paint_loaf }
import ./guide { paint_guide }
import ./marks { Pen, fill, outline, trace_circle, trace_rim }
import ./wood { side }

// The rims of a stack laid over each other, and the shape that they have in common.
pub data Portrait { tries: List<List<Point>>, habit: Loaf? }

// Puts the pen in the middle of the picture, with room for this many radii on every side.
fn center_on_bread(pen: Pen, room: F64) {
  pen.translate(side / 2.0, side / 2.0)
  pen.scale(side / 2.0 / room, side / 2.0 / room)
}

// An iron griddle, with a true circle over whatever is on it, to compare.
fn on_griddle(pen: Pen, paint_contents: fn()) {
  center_on_bread(pen, 1.36)
  trace_circle(pen, Point {}, 1.33)
  fill(pen, "#16181a")
  outline(pen, "#3d4447", 0.05)
  paint_contents()
  trace_circle(pen, Point {}, 1.0)
  outline(pen, "rgb(255 255 255 / 0.75)", 0.018, dash: 0.06)
}

pub fn paint_griddle(pen: Pen, loaf: Loaf) { on_griddle(pen, () => paint_loaf(pen, loaf)) }

pub fn paint_guide_on_griddle(pen: Pen, rim: [Point]) {
  on_griddle(pen, () => paint_guide(pen, rim, 0.04))
}

pub fn paint_portrait(pen: Pen, portrait: Portrait) {
  on_griddle(pen, () => {
    for rim in portrait.tries {
      trace_rim(pen, rim)
      outline(pen, "rgb(246 231 200 / 0.4)", 0.022)
    }

    if portrait.habit is some(loaf) { paint_loaf(pen, loaf) }
  })
}

pub fn paint_thumbnail(pen: Pen, loaf: Loaf) {
  center_on_bread(pen, max(1.22, loaf.rim.map(point => point.length()).max() else 0.0))
  paint_loaf(pen, loaf)
}
