// A stroke is the list of spots that the pointer passed through. This file separates where it was
// drawn, and how large, from its shape, which is all that the score may depend on.

// Positions are whole numbers, so that a stroke's shape can be taken without rounding errors that
// depend on where it is. This is fine enough to keep fractions of a pixel.
pub const board_width = 100_000

// Every shape is scaled to fit a square of this size.
pub const shape_width = 1_000_000

// A pointer that's held down is followed past the edges of the board.
pub const farthest = 100 * board_width
pub type Coordinate = Int where -farthest <= it <= farthest

// y points down, as it does on the screen.
pub data Spot { x: Coordinate, y: Coordinate }

// The smallest square that holds a stroke and touches its top and its left side.
pub data Frame { left: Int, top: Int, width: Int }

fn xs_of(stroke: [Spot]) -> List<Int> { stroke.map(spot => Int(spot.x)) }
fn ys_of(stroke: [Spot]) -> List<Int> { stroke.map(spot => Int(spot.y)) }

fn extremes(values: [Int]) -> (Int, Int) {
  require not values.is_empty()
  claim every value in values { result.0 <= value <= result.1 }
  claim values.has(result.0) and values.has(result.1)

  (values.min() else never, values.max() else never)
}

pub fn frame_of(stroke: [Spot]) -> Frame {
  require not stroke.is_empty()
  claim every spot in stroke {
    0 <= spot.x - result.left <= result.width and 0 <= spot.y - result.top <= result.width
  }

  claim any a in stroke {
    any b in stroke { b.x - a.x == result.width or b.y - a.y == result.width }
  }

  (left, right) = extremes(xs_of(stroke))
  (top, bottom) = extremes(ys_of(stroke))
  Frame { left, top, width: max(right - left, bottom - top) }
}

fn rescaled(offset: Int, width: Int) -> Int {
  require width > 0

  offset * shape_width / width
}

// The stroke as it would be if its frame were at the origin, and `shape_width` across.
pub fn shape_of(stroke: [Spot]) -> List<(Int, Int)> {
  require not stroke.is_empty(), frame_of(stroke).width > 0

  frame = frame_of(stroke)
  stroke.map(
    spot => (rescaled(spot.x - frame.left, frame.width), rescaled(spot.y - frame.top, frame.width))
  )
}

// Multiplies a stroke's size by `times / over`, and then moves it.
pub data Move { times: Int, over: Int, right: Int, down: Int } where times > 0 and over > 0

pub spec fn is_moved_copy(stroke: [Spot], other: [Spot], move: Move) -> Bool {
  other.size == stroke.size and every i in 0..stroke.size {
    other[i].x * move.over == stroke[i].x * move.times + move.right
      and other[i].y * move.over == stroke[i].y * move.times + move.down
  }
}

// A stroke has exactly the same shape wherever it's drawn, and at any size.
pub proof fn shape_ignores_position_and_size(stroke: [Spot], other: [Spot], move: Move) {
  require not stroke.is_empty(), frame_of(stroke).width > 0, is_moved_copy(stroke, other, move)
  claim frame_of(other).width > 0 and shape_of(other) == shape_of(stroke)
  claim frame_of(other).width * move.over == frame_of(stroke).width * move.times

  (a, b) = (frame_of(stroke), frame_of(other))
  extremes_move(xs_of(stroke), xs_of(other), move.times, move.over, move.right)
  extremes_move(ys_of(stroke), ys_of(other), move.times, move.over, move.down)
  prove b.width * move.over == a.width * move.times
  prove every i in 0..stroke.size { shape_of(other)[i] == shape_of(stroke)[i] } by {
    same_ratio(stroke[i].x - a.left, a.width, other[i].x - b.left, b.width, move)
    same_ratio(stroke[i].y - a.top, a.width, other[i].y - b.top, b.width, move)
  }
}

proof fn extremes_move(before: [Int], after: [Int], times: Int, over: Int, shift: Int) {
  require not before.is_empty(), after.size == before.size, times > 0, over > 0
  require every i in 0..before.size { after[i] * over == before[i] * times + shift }
  claim extremes(after).0 * over == extremes(before).0 * times + shift
  claim extremes(after).1 * over == extremes(before).1 * times + shift
}

proof fn same_ratio(offset: Int, width: Int, new_offset: Int, new_width: Int, move: Move) {
  require offset >= 0, width > 0, new_offset >= 0, new_width > 0
  require new_offset * move.over == offset * move.times
  require new_width * move.over == width * move.times
  claim new_offset * shape_width / new_width == offset * shape_width / width

  // The two fractions are equal, so they round down alike.
  prove new_offset * width == offset * new_width
}
