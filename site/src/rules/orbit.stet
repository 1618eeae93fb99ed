// A stroke as it's seen from a center. Reading it by angle, and not spot by spot, is what keeps the
// pointer's sampling rate and the hand's speed out of the score.
import math { tau }
import ./edge { sample_count }
import ./point { Point, mix, turn_between }

const slice_width = tau / F64(sample_count)

// A tip is the last three degrees at either end of a stroke.
const tip_length = 3.0.to_radians()

// How far a tip may go in or out, for each step that it takes around.
const steepest_tip = 0.6

// A flick is looked for a little beyond a tip, since whole pixels can make it lean that much more.
const flick_length = 4.0.to_radians()

// An end of a closed loop may wobble by this much of the radius without being a flick. A gap's cut
// would carry that all the way across, so beside a wide gap it may only curve as a lump does.
const wobble_when_closed = 0.03
const wobble_beside_gap = 0.007
const wide_gap = 10.0.to_radians()

// The ends of a closed loop meet if they miss by less than this much of the radius.
const widest_join = 0.01

// No ordinary lump goes this much of the radius off its course within an overlap.
const shortest_tail = 0.4

// Two visits to one pixel have the same angle, but for the rounding of the turns between them.
const rounding = 1e-9

// `angle` is how far the stroke has come around from its start, in its own direction.
data Sighting { angle: F64, radius: F64 }

pub type Orbit {
  // This is the direction of the rearmost spot, which isn't the first if the pen hooked backward.
  pub readonly start: F64,
  pub readonly is_clockwise: Bool,
  // There's one of these for each spot, in whole degrees from the first.
  pub readonly progress: List<Int>,
  // These are the same in radians, and aren't rounded.
  angles: List<F64>,
  // These are only the spots that went farther around than any before them. Where the stroke turned
  // back, the edge has a step, which is two sightings at one angle.
  advances: List<Sighting>,
}
  claim @progress.first() == 0 and not @advances.is_empty()

pub fn Orbit.new(points: [Point], center: Point) -> Orbit {
  require not points.is_empty()

  offsets = points.map(point => point - center)
  turned = unwound(offsets.map(offset => offset.angle()))
  is_clockwise = turned[turned.size - 1] >= 0.0
  angles = turned.map(angle => if is_clockwise { angle } else { -angle })
  var progress: List<Int> = [0], rearmost = 0
  for i in 1..angles.size {
    progress.push(angles[i].to_degrees().round().to_int_clamped())
    if angles[i] <= angles[rearmost] + rounding { rearmost = i }
  }

  var advances: List<Sighting> = [Sighting { angle: 0.0, radius: offsets[rearmost].length() }]
  for i in rearmost + 1..angles.size {
    (from, to) = (angles[i - 1] - angles[rearmost], angles[i] - angles[rearmost])
    farthest = advances[advances.size - 1].angle
    if to <= farthest { continue }
    radius = offsets[i].length()

    // After turning back, the stroke is picked up again just where it was left, and not at
    // whichever spot happens to come next.
    if from < farthest {
      resumed = mix(offsets[i - 1].length(), radius, (farthest - from) / (to - from))
      advances.push(Sighting { angle: farthest, radius: resumed })
    }

    advances.push(Sighting { angle: to, radius })
  }

  smooth_out_flicks(edit advances)
  Orbit { start: offsets[rearmost].angle(), is_clockwise, progress, angles, advances }
}

fn smooth_out_flicks(edit advances: List<Sighting>) {
  claim advances.size == old advances.size

  // An overlap is trimmed, but a tail in it could still bend the curve beside it.
  gap = tau - advances[advances.size - 1].angle
  if -gap / 2.0 > flick_length { smooth_ends(edit advances, -gap / 2.0, shortest_tail) }

  wobble = mix(wobble_when_closed, wobble_beside_gap, (gap / wide_gap).clamp(0.0, 1.0))
  smooth_ends(edit advances, flick_length, wobble)
}

// A flick is read as if the stroke had run on as it was going.
fn smooth_ends(edit advances: List<Sighting>, length: F64, leeway: F64) {
  claim advances.size == old advances.size

  (first, last) = (advances[0], advances[advances.size - 1])
  ends = [(length, -1.0), (last.angle - length, 1.0)].map(
    ((angle, way)) => end_of(advances, angle, way, length, leeway)
  )

  // If the two ends meet, one that turns sharply is just a corner of the loop, unless both do.
  do_meet = (last.radius - first.radius).abs() < min(leeway, widest_join) * first.radius
  for end in ends {
    share = if do_meet { min(ends[0].share, ends[1].share) } else { end.share }
    for edit sighting in advances {
      beyond = end.way * (sighting.angle - end.base.angle)
      if beyond > 0.0 {
        sighting.radius = mix(sighting.radius, end.base.radius + end.slope * beyond, share)
      }
    }
  }
}

// What lies beyond `base`, which is before it if `way` is -1. The stroke was rising at `slope` as
// it left there, and `share` is how sure it is that the rest is a flick.
data End { base: Sighting, way: F64, slope: F64, share: F64 }

// A flick goes in or out more than twice as far as the stretch before it did, and then some.
fn end_of(advances: [Sighting], angle: F64, way: F64, length: F64, leeway: F64) -> End {
  radius = line_at(advances, angle)
  rise = radius - line_at(advances, angle - way * length)
  limit = 2.0 * rise.abs() + leeway * radius
  var stray = 0.0
  for sighting in advances {
    if way * (sighting.angle - angle) > 0.0 { stray = max(stray, (sighting.radius - radius).abs()) }
  }

  // This grows over a quarter of the limit. If it jumped, the center could swing for ever.
  share = if stray > limit { min(1.0, 4.0 * (stray - limit) / limit) } else { 0.0 }
  slope = (rise / length).clamp(-steepest_tip * radius, steepest_tip * radius)
  End { base: Sighting { angle, radius }, way, slope, share }
}

// Unlike the curve, a straight line between two sightings isn't bent by a flick that comes next.
fn line_at(advances: [Sighting], angle: F64) -> F64 {
  next = advances.partition_point(sighting => sighting.angle <= angle)
  (before, after) = (advances[max(next - 1, 0)], advances[min(next, advances.size - 1)])
  if before.angle == after.angle { return before.radius }
  mix(before.radius, after.radius, (angle - before.angle) / (after.angle - before.angle))
}

// How far each angle has turned from the first, counting whole turns too.
fn unwound(angles: [F64]) -> List<F64> {
  var turned: List<F64> = [0.0]
  for i in 1..angles.size {
    turned.push(turned[i - 1] + turn_between(angles[i - 1], angles[i]))
  }

  turned
}

// The farthest that the stroke got around.
pub fn Orbit.sweep(self) -> F64 { @advances[@advances.size - 1].angle }

// How much is cut from each end, to leave no more than one turn.
pub fn Orbit.trimmed(self) -> F64 { (@sweep() - min(@sweep(), tau)) / 2.0 }

// The places of the spots that aren't the pen's landing or its lifting. Those are whatever comes
// before the rearmost spot or after the farthest, the two tips, and what's trimmed.
pub fn Orbit.between_ends(self) -> List<Int> {
  (rear, front) = (@angles.min() else never, @angles.max() else never)
  rearmost = @angles.find_last_where(angle => angle <= rear + rounding) else never
  farthest = @angles.find_where(angle => angle >= front - rounding) else never
  margin = max(tip_length, @trimmed())
  var places: List<Int> = []
  for i in rearmost..farthest {
    if rear + margin < @angles[i] < front - margin { places.push(i) }
  }

  places
}

// The places of the landing and the lifting.
pub fn Orbit.ends(self) -> List<Int> {
  var is_end = List.filled(@angles.size, true), places: List<Int> = []
  for i in @between_ends() { is_end[i] = false }
  for i in 0..is_end.size {
    if is_end[i] { places.push(i) }
  }

  places
}

// The stroke's distance from the center when it had come this far around.
//
// An end that's no flick can still be steep, and then a single pixel decides which of its spots is
// the farthest around. So a tip is read as no steeper than a tall lump.
pub fn Orbit.radius_at(self, angle: F64) -> F64 {
  short_of_tips = min(max(angle, tip_length), @sweep() - tip_length)
  radius = @mean_near(short_of_tips)
  if short_of_tips == angle { return radius }

  leeway = radius * steepest_tip * (angle - short_of_tips).abs()
  @mean_near(angle).clamp(radius - leeway, radius + leeway)
}

// Each direction stands for a slice of the loop. If it read a single point, a step in the edge
// could be moved right across it by one pixel.
fn Orbit.mean_near(self, angle: F64) -> F64 {
  reach = min(slice_width / 2.0, min(angle, @sweep() - angle))
  if reach <= 0.0 { return @curve_at(angle) }

  var from = angle - reach, area = 0.0
  for sighting in @advances[@advances.partition_point(sighting => sighting.angle <= from)..] {
    to = min(sighting.angle, angle + reach)
    area += (to - from) * @curve_at((from + to) / 2.0)
    if to == angle + reach { break }
    from = to
  }

  area / (2.0 * reach)
}

// Joining the spots with straight lines would turn a slow pointer's circle into a polygon, so this
// joins their radii with a cubic curve.
fn Orbit.curve_at(self, angle: F64) -> F64 {
  next = @advances.partition_point(sighting => sighting.angle <= angle)
  if next == 0 { return @advances[0].radius }
  if next == @advances.size { return @advances[next - 1].radius }

  (before, after) = (@advances[next - 1], @advances[next])
  width = after.angle - before.angle
  share = (angle - before.angle) / width
  rise = after.radius - before.radius
  bow = mix(@slope_at(next - 1) * width - rise, rise - @slope_at(next) * width, share)
  max(0.0, before.radius + rise * share + bow * share * (1.0 - share))
}

fn Orbit.slope_at(self, index: Int) -> F64 {
  (before, after) = (@neighbor_of(index, -1), @neighbor_of(index, 1))
  (after.radius - before.radius) / (after.angle - before.angle)
}

// At an end or a step, a sighting stands in for its own neighbor.
fn Orbit.neighbor_of(self, index: Int, side: Int) -> Sighting {
  own = @advances[index]
  if @advances.get(index + side) is some(other) and other.angle != own.angle { other } else { own }
}
