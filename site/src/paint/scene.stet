// What lies on the board.
import ../rules/point { Point }
import ../rules/stroke { Spot, board_width }
import ./pen { Pen, fill, outline, trace }
import ./wood { side }

pub type Scene = bare | rolling(List<Spot>) | spoiled(List<Spot>)

const board_scale = side / F64(board_width)

pub fn paint_scene(pen: Pen, scene: Scene) {
  match scene {
    :bare => {}
    :rolling(stroke) => {
      trace_stroke(pen, stroke)
      fill(pen, "rgb(246 231 200 / 0.14)")
      outline(pen, "#f6e7c8", 9.0)
    }
    :spoiled(stroke) => {
      trace_stroke(pen, stroke)
      outline(pen, "#ff8f73", 7.0)
    }
  }
}

fn trace_stroke(pen: Pen, stroke: [Spot]) {
  trace(pen, stroke.map(spot => Point { x: F64(spot.x), y: F64(spot.y) } * board_scale))
}
