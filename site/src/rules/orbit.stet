// A stroke as it's seen from a center. Reading it by angle, and not spot by spot, is what keeps the
// pointer's sampling rate and the hand's speed out of the score. This has the stroke as it was
// drawn, and ends.stet says what's done to its ends.
import ./curve { Sighting, sweep_of }
import ./point { Point, mix, turn_between }

// Two visits to one pixel have the same angle, but for the rounding of the turns between them.
const rounding = 1e-9

// The least or the greatest of a stroke's angles, and the place of a spot that's there.
pub data Extreme { angle: F64, place: Int }

pub type Orbit {
  pub readonly is_clockwise: Bool,
  // Where each spot is from the center, and how far it has come around from the first.
  pub readonly offsets: List<Point>,
  pub readonly angles: List<F64>,
  // These aren't the first and the last spots if the pen hooked backward.
  pub readonly rearmost: Extreme,
  pub readonly farthest: Extreme,
  // The edge is read from the spot in this place, and goes so far around from there.
  origin: Int,
  pub readonly sweep: F64,
}

pub fn Orbit.new(points: [Point], center: Point) -> Orbit {
  require not points.is_empty()

  offsets = points.map(point => point - center)
  turned = unwound(offsets.map(offset => offset.angle()))
  is_clockwise = turned[turned.size - 1] >= 0.0
  angles = turned.map(angle => if is_clockwise { angle } else { -angle })
  (rearmost, farthest) = extremes_of(angles)
  origin = past_any_creep(angles, rearmost.place)
  sweep = (angles[origin..].max() else never) - angles[origin]
  Orbit { is_clockwise, offsets, angles, rearmost, farthest, origin, sweep }
}

// How far each angle has turned from the first, counting whole turns too.
fn unwound(angles: [F64]) -> List<F64> {
  var turned: List<F64> = [0.0]
  for i in 1..angles.size {
    turned.push(turned[i - 1] + turn_between(angles[i - 1], angles[i]))
  }

  turned
}

// The last visit to the rearmost spot, and the first visit to the farthest.
fn extremes_of(angles: [F64]) -> (Extreme, Extreme) {
  require not angles.is_empty()

  (rear, front) = (angles.min() else never, angles.max() else never)
  rearmost = angles.find_last_where(angle => angle <= rear + rounding) else never
  farthest = angles.find_where(angle => angle >= front - rounding) else never
  (Extreme { angle: rear, place: rearmost }, Extreme { angle: front, place: farthest })
}

// A landing that runs straight toward the center can creep around by less than the rounding at each
// spot. None of that is an advance, so the edge is read from the last such spot.
fn past_any_creep(angles: [F64], rearmost: Int) -> Int {
  var last = rearmost
  for i in rearmost + 1..angles.size {
    if angles[i] <= angles[last] + rounding { last = i }
  }

  last
}

// The direction on the screen that the edge is read from.
pub fn Orbit.start(self) -> F64 { @offsets[@origin].angle() }

// The angles in whole degrees, which the rule for a lap is stated on.
pub fn Orbit.progress(self) -> List<Int> {
  claim result.first() == 0

  var degrees: List<Int> = [0]
  for i in 1..@angles.size {
    degrees.push(@angles[i].to_degrees().round().to_int_clamped())
  }

  degrees
}

// These are only the spots that went farther around than any before them. Where the stroke turned
// back, the edge has a step, which is two sightings at one angle.
pub fn Orbit.advances(self) -> List<Sighting> {
  claim not result.is_empty()

  var advances: List<Sighting> = [Sighting { angle: 0.0, radius: @offsets[@origin].length() }]
  for i in @origin + 1..@angles.size {
    (from, to) = (@angles[i - 1] - @angles[@origin], @angles[i] - @angles[@origin])
    reached = sweep_of(advances)
    if to <= reached { continue }
    radius = @offsets[i].length()

    // After turning back, the stroke is picked up again just where it was left, and not at
    // whichever spot happens to come next.
    if from < reached {
      resumed = mix(@offsets[i - 1].length(), radius, (reached - from) / (to - from))
      advances.push(Sighting { angle: reached, radius: resumed })
    }

    advances.push(Sighting { angle: to, radius })
  }

  advances
}
