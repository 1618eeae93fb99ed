// The floured board. It has nothing round on it, which would give the player something to trace.
import browser
import random { Rng }
import ../rules/point { Point }
import ./marks { Pen, fill, outline, smudge, trace, trace_circle }

// The board is painted 1000 units square.
pub const side = 1000.0

pub fn paint_wood(pen: Pen) {
  var rng = random.new(11)
  light = pen.create_linear_gradient(0, 0, side, side)
  light.add_color_stop(0, "#6b4226")
  light.add_color_stop(1, "#452817")
  pen.fill_style = light
  pen.fill_rect(0, 0, side, side)
  for _ in 0..420 { paint_grain(pen, edit rng) }
  for _ in 0..16 { paint_flour(pen, edit rng) }
}

fn paint_grain(pen: Pen, edit rng: Rng) {
  level = rng.float() * (side + 80.0) - 40.0
  line = List.filled_by(41, step => {
    x = F64(step) * side / 40.0
    Point {
      x,
      y: level + 16.0 * (x / 230.0 + level / 170.0).sin() + 5.0 * (x / 71.0 - level / 60.0).sin(),
    }
  })

  trace(pen, line)
  rgb = if rng.chance(0.65) { "35 16 6" } else { "190 130 80" }
  outline(pen, "rgb({rgb} / {0.03 + 0.1 * rng.float()})", 0.6 + 7.0 * rng.float().powi(4))
}

fn paint_flour(pen: Pen, edit rng: Rng) {
  center = Point { x: rng.float(), y: rng.float() } * side
  spread = 25.0 + 60.0 * rng.float()
  smudge(pen, center, spread * 2.4, "255 246 230", 0.05)
  for _ in 0..170 {
    grain = center + Point { x: 1.5 * rng.normal(), y: 0.7 * rng.normal() } * spread
    trace_circle(pen, grain, 0.4 + 1.3 * rng.float().powi(3))
    fill(pen, "rgb(255 246 230 / {0.1 + 0.35 * rng.float()})")
  }
}
