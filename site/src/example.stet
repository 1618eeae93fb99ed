// A made-up stroke with some of every fault, to show before the player has drawn one.
import math { tau }
import ./rules/fit { Fit }
import ./rules/judge { judge }
import ./rules/point { Point, polar }
import ./rules/stroke { Spot }

const steps = 150

pub fn example_stroke() -> List<Spot> {
  List.filled_by(steps + 1, step => {
    share = F64(step) / F64(steps)
    angle = -1.1 - share * tau
    lumps = 0.062 * (2.0 * angle + 1.4).cos()
      + 0.036 * (3.0 * angle - 1.6).cos()
      - 0.022 * (4.0 * angle).cos()
    shake = 0.013 * (13.0 * angle).sin() + 0.008 * (21.0 * angle).cos()
    radius = 33_000.0 * (1.0 + lumps + shake + 0.1 * (share - 0.5))
    point = Point { x: 50_000.0, y: 50_000.0 } + polar(angle, radius)
    Spot { x: point.x.to_int_clamped(), y: point.y.to_int_clamped() }
  })
}

pub fn example_fit() -> Fit {
  judge(example_stroke()) catch _ { panic("the example goes around once") }
}
