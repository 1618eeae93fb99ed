// What happens to a stroke's two ends, where the pen lands and where it lifts.
//
// - A tip is the first or the last 3° of the way around.
// - An end is a tip, or any longer stretch that's trimmed as an overlap, together with all that's
//   drawn before the rearmost spot or after the farthest.
// - A flick is an end that goes in or out far more steeply than the loop beside it.
// - A tail is an end as it was drawn, however steep, when what matters is how far it goes.
//
// The edge is read from a `Tamed` stroke, whose flicks are smoothed out, and whose tips are then
// kept from being steep. The spots as they were drawn are judged by detour.stet, which holds the
// ends only to the limits of a tail.
import math { tau }
import ./curve { Sighting, line_at, mean_near, sweep_of }
import ./orbit { Orbit }
import ./point { mix }

const tip_length = 3.0.to_radians()

// How far a tip may go in or out, for each step that it takes around.
const steepest_tip = 0.6

// A flick is looked for a little beyond a tip, since whole pixels can make it lean that much more.
const flick_length = 4.0.to_radians()

// An end of a closed loop may wobble by this much of the radius without being a flick. A gap's cut
// would carry that all the way across, so beside a wide gap it may only curve as a lump does.
const wobble_when_closed = 0.03
const wobble_beside_gap = 0.007
const wide_gap = 10.0.to_radians()

// A tail may go this many radii from the edge, and come this near to the center.
pub const longest_tail = 1.4
pub const nearest_tail = 0.3

// The fitting gives up on a tail that comes this near, which is safe only as it's past that limit.
const hopeless_tail = nearest_tail / 2.0

// How much is cut from each end, to leave no more than one turn.
pub fn trimmed_from(orbit: Orbit) -> F64 { (orbit.sweep - min(orbit.sweep, tau)) / 2.0 }

// The places of the spots that are in an end, and of those that are between the ends.
pub fn ends_and_between(orbit: Orbit) -> (List<Int>, List<Int>) {
  (rearmost, farthest) = (orbit.rearmost, orbit.farthest)
  margin = max(tip_length, trimmed_from(orbit))
  var ends: List<Int> = [], between: List<Int> = []
  for i, angle in orbit.angles {
    is_between = rearmost.place <= i < farthest.place
      and rearmost.angle + margin < angle < farthest.angle - margin
    if is_between { between.push(i) } else { ends.push(i) }
  }

  (ends, between)
}

pub fn has_hopeless_tail(orbit: Orbit, radius: F64) -> Bool {
  (ends, _) = ends_and_between(orbit)
  ends.any(i => orbit.offsets[i].length() < hopeless_tail * radius)
}

// A stroke as its edge is read.
pub type Tamed { advances: List<Sighting> }

pub fn Tamed.new(orbit: Orbit) -> Tamed {
  var advances = orbit.advances()
  smooth_out_flicks(edit advances)
  Tamed { advances }
}

// The stroke's distance from the center when it had come this far around.
//
// An end that's no flick can still be steep, and then a single pixel decides which of its spots is
// the farthest around. So a tip is read as no steeper than a tall lump.
pub fn Tamed.radius_at(self, angle: F64) -> F64 {
  short_of_tips = min(max(angle, tip_length), sweep_of(@advances) - tip_length)
  radius = mean_near(@advances, short_of_tips)
  if short_of_tips == angle { return radius }

  leeway = radius * steepest_tip * (angle - short_of_tips).abs()
  mean_near(@advances, angle).clamp(radius - leeway, radius + leeway)
}

// A flick goes in or out more than twice as far as the loop does beside either end, and then some.
// It's read as if the stroke had run on as it was going. That takes in any overlap, where a flick
// would be trimmed, but could still bend the curve beside it.
fn smooth_out_flicks(edit advances: List<Sighting>) {
  claim advances.size == old advances.size

  sweep = sweep_of(advances)
  gap = tau - sweep
  length = max(flick_length, -gap / 2.0)
  wobble = mix(wobble_when_closed, wobble_beside_gap, (gap / wide_gap).clamp(0.0, 1.0))
  usual = max(swing(advances, length, length), swing(advances, sweep - length, -length))
  for (base, way) in [(length, -1.0), (sweep - length, 1.0)] {
    radius = line_at(advances, base)
    limit = 2.0 * usual + wobble * radius
    excess = swing(advances, base, way * length) - limit
    if not (excess > 0.0) { continue }

    // This grows over a quarter of the limit. If it jumped, the center could sway for ever.
    share = min(1.0, 4.0 * excess / limit)
    rise = radius - line_at(advances, base - way * length)
    slope = (rise / length).clamp(-steepest_tip * radius, steepest_tip * radius)
    for edit sighting in advances {
      beyond = way * (sighting.angle - base)
      if beyond > 0.0 {
        sighting.radius = mix(sighting.radius, radius + slope * beyond, share)
      }
    }
  }
}

// The farthest that a stroke goes in or out, from one angle to so much more or less.
fn swing(advances: [Sighting], from: F64, run: F64) -> F64 {
  radius = line_at(advances, from)
  var widest = (line_at(advances, from + run) - radius).abs()
  for sighting in advances {
    if 0.0 < (sighting.angle - from) / run < 1.0 {
      widest = max(widest, (sighting.radius - radius).abs())
    }
  }

  widest
}
