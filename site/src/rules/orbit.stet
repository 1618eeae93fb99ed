// A stroke as it's seen from a center. Reading it by angle, and not spot by spot, is what keeps the
// pointer's sampling rate and the hand's speed out of the score.
import math { tau }
import ./curve { Sighting, line_at, mean_near, sweep_of }
import ./point { Point, mix, turn_between }

// A tip is the last three degrees at either end of a stroke.
const tip_length = 3.0.to_radians()

// How far a tip may go in or out, for each step that it takes around.
const steepest_tip = 0.6

// A flick is looked for a little beyond a tip, since whole pixels can make it lean that much more.
const flick_length = 4.0.to_radians()

// An end of a closed loop may wobble by this much of the radius without being a flick. A gap's cut
// would carry that all the way across, so beside a wide gap it may only curve as a lump does.
const wobble_when_closed = 0.03
const wobble_beside_gap = 0.007
const wide_gap = 10.0.to_radians()

// Two visits to one pixel have the same angle, but for the rounding of the turns between them.
const rounding = 1e-9

pub type Orbit {
  // This is the direction of the rearmost spot, which isn't the first if the pen hooked backward.
  pub readonly start: F64,
  pub readonly is_clockwise: Bool,
  // There's one of these for each spot, in whole degrees from the first.
  pub readonly progress: List<Int>,
  // These are the same in radians, and aren't rounded.
  angles: List<F64>,
  // These are only the spots that went farther around than any before them. Where the stroke turned
  // back, the edge has a step, which is two sightings at one angle.
  advances: List<Sighting>,
}
  claim @progress.first() == 0 and not @advances.is_empty()

pub fn Orbit.new(points: [Point], center: Point) -> Orbit {
  require not points.is_empty()

  offsets = points.map(point => point - center)
  turned = unwound(offsets.map(offset => offset.angle()))
  is_clockwise = turned[turned.size - 1] >= 0.0
  angles = turned.map(angle => if is_clockwise { angle } else { -angle })
  var progress: List<Int> = [0], rearmost = 0
  for i in 1..angles.size {
    progress.push(angles[i].to_degrees().round().to_int_clamped())
    if angles[i] <= angles[rearmost] + rounding { rearmost = i }
  }

  var advances: List<Sighting> = [Sighting { angle: 0.0, radius: offsets[rearmost].length() }]
  for i in rearmost + 1..angles.size {
    (from, to) = (angles[i - 1] - angles[rearmost], angles[i] - angles[rearmost])
    farthest = advances[advances.size - 1].angle
    if to <= farthest { continue }
    radius = offsets[i].length()

    // After turning back, the stroke is picked up again just where it was left, and not at
    // whichever spot happens to come next.
    if from < farthest {
      resumed = mix(offsets[i - 1].length(), radius, (farthest - from) / (to - from))
      advances.push(Sighting { angle: farthest, radius: resumed })
    }

    advances.push(Sighting { angle: to, radius })
  }

  smooth_out_flicks(edit advances)
  Orbit { start: offsets[rearmost].angle(), is_clockwise, progress, angles, advances }
}

// A flick is an end that goes in or out more than twice as far as the loop does beside either end,
// and then some. It's read as if the stroke had run on as it was going. That takes in any overlap,
// where a tail would be trimmed, but could still bend the curve beside it.
fn smooth_out_flicks(edit advances: List<Sighting>) {
  claim advances.size == old advances.size

  sweep = advances[advances.size - 1].angle
  gap = tau - sweep
  length = max(flick_length, -gap / 2.0)
  wobble = mix(wobble_when_closed, wobble_beside_gap, (gap / wide_gap).clamp(0.0, 1.0))
  usual = max(stray(advances, length, length), stray(advances, sweep - length, -length))
  for (base, way) in [(length, -1.0), (sweep - length, 1.0)] {
    radius = line_at(advances, base)
    limit = 2.0 * usual + wobble * radius
    excess = stray(advances, base, way * length) - limit
    if not (excess > 0.0) { continue }

    // This grows over a quarter of the limit. If it jumped, the center could swing for ever.
    share = min(1.0, 4.0 * excess / limit)
    rise = radius - line_at(advances, base - way * length)
    slope = (rise / length).clamp(-steepest_tip * radius, steepest_tip * radius)
    for edit sighting in advances {
      beyond = way * (sighting.angle - base)
      if beyond > 0.0 {
        sighting.radius = mix(sighting.radius, radius + slope * beyond, share)
      }
    }
  }
}

// The farthest that a stroke goes in or out, from one angle to so much more or less.
fn stray(advances: [Sighting], from: F64, run: F64) -> F64 {
  radius = line_at(advances, from)
  var farthest = (line_at(advances, from + run) - radius).abs()
  for sighting in advances {
    if 0.0 < (sighting.angle - from) / run < 1.0 {
      farthest = max(farthest, (sighting.radius - radius).abs())
    }
  }

  farthest
}

// How far each angle has turned from the first, counting whole turns too.
fn unwound(angles: [F64]) -> List<F64> {
  var turned: List<F64> = [0.0]
  for i in 1..angles.size {
    turned.push(turned[i - 1] + turn_between(angles[i - 1], angles[i]))
  }

  turned
}

// The farthest that the stroke got around.
pub fn Orbit.sweep(self) -> F64 { sweep_of(@advances) }

// How much is cut from each end, to leave no more than one turn.
pub fn Orbit.trimmed(self) -> F64 { (@sweep() - min(@sweep(), tau)) / 2.0 }

// The places of the spots that aren't the pen's landing or its lifting. Those are whatever comes
// before the rearmost spot or after the farthest, the two tips, and what's trimmed.
pub fn Orbit.between_ends(self) -> List<Int> {
  (rear, front) = (@angles.min() else never, @angles.max() else never)
  rearmost = @angles.find_last_where(angle => angle <= rear + rounding) else never
  farthest = @angles.find_where(angle => angle >= front - rounding) else never
  margin = max(tip_length, @trimmed())
  var places: List<Int> = []
  for i in rearmost..farthest {
    if rear + margin < @angles[i] < front - margin { places.push(i) }
  }

  places
}

// The places of the landing and the lifting.
pub fn Orbit.ends(self) -> List<Int> {
  var is_end = List.filled(@angles.size, true), places: List<Int> = []
  for i in @between_ends() { is_end[i] = false }
  for i in 0..is_end.size {
    if is_end[i] { places.push(i) }
  }

  places
}

// The stroke's distance from the center when it had come this far around.
//
// An end that's no flick can still be steep, and then a single pixel decides which of its spots is
// the farthest around. So a tip is read as no steeper than a tall lump.
pub fn Orbit.radius_at(self, angle: F64) -> F64 {
  short_of_tips = min(max(angle, tip_length), @sweep() - tip_length)
  radius = mean_near(@advances, short_of_tips)
  if short_of_tips == angle { return radius }

  leeway = radius * steepest_tip * (angle - short_of_tips).abs()
  mean_near(@advances, angle).clamp(radius - leeway, radius + leeway)
}
