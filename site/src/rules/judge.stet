// Decides whether a stroke counts. This is the only way from a stroke to a roti.
import ./detour { keeps_to_edge, takes_detour }
import ./fit { Circle, Fit, fit_shape, goes_around_once }
import ./lap { Refusal }
import ./point { Point }
import ./score { score_of }
import ./stroke {
  Frame, Move, Spot, board_width, farthest, frame_of, is_moved_copy,
  shape_ignores_position_and_size, shape_of, shape_width,
}

// A roti has to be wider than this.
pub const smallest_width = board_width / 5

// Fails with a Refusal if the stroke doesn't count. The circle is in the board's units.
pub fn judge(stroke: [Spot]) -> Fit {
  claim if succeeds { goes_around_once(shape_of(stroke)) }
  claim if succeeds { 2.0 * result.circle.radius > F64(board_width / 5) }
  claim if succeeds { keeps_to_edge(shape_of(stroke), fit_shape(shape_of(stroke))) }

  // A large lap is refused only for a detour, and any other stroke keeps its own refusal.
  claim if fails { is_large_lap(stroke) == (fails Refusal.detour) }
  claim if fails Refusal.detour {
    not keeps_to_edge(shape_of(stroke), fit_shape(shape_of(stroke)))
  }

  // The edge that's scored is the one that the stroke kept to.
  claim if succeeds { identical(result.edge, fit_shape(shape_of(stroke)).edge) }

  // No dot or flick of the wrist is ever scored.
  claim if succeeds {
    any a in stroke {
      any b in stroke { b.x - a.x > board_width / 5 or b.y - a.y > board_width / 5 }
    }
  }

  if stroke.is_empty() { fail Refusal.too_small }
  frame = frame_of(stroke)
  if frame.width <= smallest_width { fail Refusal.too_small }
  shape = shape_of(stroke)
  fitted = fit_shape(shape)
  circle = on_board(fitted.circle, frame)

  // A long tail can give a wide frame to a small loop.
  if not (2.0 * circle.radius > F64(smallest_width)) { fail Refusal.too_small }
  if takes_detour(shape, fitted) { fail Refusal.detour }
  Fit { circle, edge: fitted.edge }
}

spec fn is_large_lap(stroke: [Spot]) -> Bool {
  not stroke.is_empty()
    and frame_of(stroke).width > board_width / 5
    and fit_shape(shape_of(stroke)) returns fitted
    and 2.0 * on_board(fitted.circle, frame_of(stroke)).radius > F64(board_width / 5)
}

fn on_board(circle: Circle, frame: Frame) -> Circle {
  scale = F64(frame.width) / F64(shape_width)
  corner = Point { x: F64(frame.left), y: F64(frame.top) }
  Circle { center: corner + circle.center * scale, radius: circle.radius * scale }
}

// The score is worked out from the edge alone, so position and size can't affect it.
pub proof fn edge_ignores_position_and_size(stroke: [Spot], other: [Spot], move: Move) {
  require is_moved_copy(stroke, other, move), judge(stroke) succeeds, judge(other) succeeds
  claim identical(judge(other).edge, judge(stroke).edge)
  claim score_of(judge(other).edge) == score_of(judge(stroke).edge)

  shape_ignores_position_and_size(stroke, other, move)
}

// A stroke that counts would count anywhere else, and at any larger size.
pub proof fn a_moved_or_enlarged_copy_counts(stroke: [Spot], other: [Spot], move: Move) {
  require is_moved_copy(stroke, other, move), move.times >= move.over, judge(stroke) succeeds
  claim judge(other) succeeds

  shape_ignores_position_and_size(stroke, other, move)
  a_wider_frame_keeps_a_circle_large(
    fit_shape(shape_of(stroke)).circle,
    frame_of(stroke),
    frame_of(other),
  )
}

proof fn a_wider_frame_keeps_a_circle_large(circle: Circle, frame: Frame, wider: Frame) {
  require 0 < frame.width <= wider.width <= 2 * farthest
  require 2.0 * on_board(circle, frame).radius > F64(smallest_width)
  claim 2.0 * on_board(circle, wider).radius > F64(smallest_width)

  (a, b) = (F64(frame.width) / F64(shape_width), F64(wider.width) / F64(shape_width))
  prove 0.0 < a <= b
  prove circle.radius > 0.0
  prove circle.radius * a <= circle.radius * b
}

// All that can be wrong with any other copy is its size.
pub proof fn any_copy_is_at_worst_too_small(stroke: [Spot], other: [Spot], move: Move) {
  require is_moved_copy(stroke, other, move), judge(stroke) succeeds
  claim judge(other) succeeds or judge(other) fails Refusal.too_small

  shape_ignores_position_and_size(stroke, other, move)
}
