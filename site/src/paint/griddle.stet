// The small pictures beside the board.
import browser
import ../rules/point { Point }
import ./bread { Loaf, paint_loaf }
import ./guide { paint_guide }
import ./marks { Pen, fill, outline, trace_circle, trace_rim }
import ./wood { side }

// The rims of a stack laid over each other, and the shape that they have in common.
pub data Portrait { tries: List<List<Point>>, habit: Loaf? }

// Puts the pen in the middle of the picture, with room for this many radii on every side.
fn center_on_bread(pen: Pen, room: F64) {
  pen.translate(side / 2.0, side / 2.0)
  pen.scale(side / 2.0 / room, side / 2.0 / room)
}

fn reach_of(rim: [Point]) -> F64 { rim.map(point => point.length()).max() else 1.0 }

// An iron griddle, with a true circle over whatever is on it, to compare. Contents that would
// hang over its side are shrunk, and so is the circle.
fn on_griddle(pen: Pen, reach: F64, paint_contents: fn()) {
  center_on_bread(pen, 1.36)
  trace_circle(pen, Point {}, 1.33)
  fill(pen, "#16181a")
  outline(pen, "#3d4447", 0.05)
  shrink = min(1.0, 1.3 / reach)
  pen.scale(shrink, shrink)
  paint_contents()
  trace_circle(pen, Point {}, 1.0)
  outline(pen, "rgb(255 255 255 / 0.75)", 0.018, dash: 0.06)
}

pub fn paint_griddle(pen: Pen, loaf: Loaf) {
  on_griddle(pen, reach_of(loaf.rim), () => paint_loaf(pen, loaf))
}

pub fn paint_guide_on_griddle(pen: Pen, rim: [Point]) {
  on_griddle(pen, reach_of(rim) + 0.05, () => paint_guide(pen, rim, 0.04))
}

pub fn paint_portrait(pen: Pen, portrait: Portrait) {
  reach = portrait.tries.map(rim => reach_of(rim)).max() else 1.0
  on_griddle(pen, reach, () => {
    for rim in portrait.tries {
      trace_rim(pen, rim)
      outline(pen, "rgb(246 231 200 / 0.4)", 0.022)
    }

    if portrait.habit is some(loaf) { paint_loaf(pen, loaf) }
  })
}

pub fn paint_thumbnail(pen: Pen, loaf: Loaf) {
  center_on_bread(pen, max(1.22, reach_of(loaf.rim)))
  paint_loaf(pen, loaf)
}
