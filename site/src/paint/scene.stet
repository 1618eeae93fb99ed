// What lies on the board.
import browser
import ../rules/fit { Circle }
import ../rules/point { Point }
import ../rules/stroke { Spot, board_width }
import ./bread { Loaf, paint_loaf }
import ./guide { paint_guide }
import ./marks { Pen, fill, outline, trace, trace_circle }
import ./wood { side }

pub type Scene = bare | rolling(List<Spot>) | spoiled(List<Spot>) | baking(Bake)

pub data Bake { loaf: Loaf, circle: Circle, doneness: F64 }

const board_scale = side / F64(board_width)

pub fn paint_scene(pen: Pen, scene: Scene) {
  match scene {
    :bare => {}
    :rolling(stroke) => {
      trace_stroke(pen, stroke)
      fill(pen, "rgb(246 231 200 / 0.14)")
      outline(pen, "#f6e7c8", 9.0)
    }
    :spoiled(stroke) => {
      trace_stroke(pen, stroke)
      outline(pen, "#ff8f73", 7.0)
    }
    :baking(bake) => paint_bake(pen, bake)
  }
}

// The best-fitting circle fades in as the bread browns. It shows as mint where the dough fell
// short of it, and the dough that went past it is stained with chili.
fn paint_bake(pen: Pen, bake: Bake) {
  radius = center_on(pen, bake.circle)
  trace_circle(pen, Point {}, 1.0)
  fill(pen, "rgb(80 214 180 / {0.7 * bake.doneness})")
  paint_loaf(pen, bake.loaf, doneness: bake.doneness)
  pen.global_alpha = bake.doneness
  stain_overhang(pen, bake.loaf.rim)
  trace_circle(pen, Point {}, 1.0)
  outline(pen, "rgb(30 14 4 / 0.55)", 6.0 / radius)
  outline(pen, "white", 3.0 / radius, dash: 10.0 / radius)
}

pub fn paint_guide_on_board(pen: Pen, rim: [Point], circle: Circle) {
  radius = center_on(pen, circle)
  paint_guide(pen, rim, 5.5 / radius)
}

// Makes this the pen's unit circle, and returns its radius in the units that the pen had before.
fn center_on(pen: Pen, circle: Circle) -> F64 {
  radius = circle.radius * board_scale
  pen.translate(circle.center.x * board_scale, circle.center.y * board_scale)
  pen.scale(radius, radius)
  radius
}

fn stain_overhang(pen: Pen, rim: [Point]) {
  pen.save()
  trace(pen, rim)
  pen.clip()
  trace_circle(pen, Point {}, 1.0)
  pen.rect(-100, -100, 200, 200)
  pen.fill_style = "rgb(226 66 34 / 0.62)"
  pen.fill(:evenodd)
  pen.restore()
}

fn trace_stroke(pen: Pen, stroke: [Spot]) {
  trace(pen, stroke.map(spot => Point { x: F64(spot.x), y: F64(spot.y) } * board_scale))
}
