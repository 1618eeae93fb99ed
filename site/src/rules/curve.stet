// How far a stroke is from its center at any angle, read between the spots that were reported.
import math { tau }
import ./edge { sample_count }
import ./point { mix }

const slice_width = tau / F64(sample_count)

// `angle` is how far the stroke has come around from its start, in its own direction. A list of
// these is in order of angle, and two at one angle are a step in the edge.
pub data Sighting { angle: F64, radius: F64 }

// The farthest that the stroke got around.
pub fn sweep_of(sightings: [Sighting]) -> F64 { sightings[sightings.size - 1].angle }

// Each direction stands for a slice of the loop. If it read a single point, a step in the edge
// could be moved right across it by one pixel.
pub fn mean_near(sightings: [Sighting], angle: F64) -> F64 {
  reach = min(slice_width / 2.0, min(angle, sweep_of(sightings) - angle))
  if reach <= 0.0 { return curve_at(sightings, angle) }

  var from = angle - reach, area = 0.0
  for sighting in sightings[sightings.partition_point(sighting => sighting.angle <= from)..] {
    to = min(sighting.angle, angle + reach)
    area += (to - from) * curve_at(sightings, (from + to) / 2.0)
    if to == angle + reach { break }
    from = to
  }

  area / (2.0 * reach)
}

// Joining the spots with straight lines would turn a slow pointer's circle into a polygon, so this
// joins their radii with a cubic curve.
fn curve_at(sightings: [Sighting], angle: F64) -> F64 {
  next = sightings.partition_point(sighting => sighting.angle <= angle)
  if next == 0 { return sightings[0].radius }
  if next == sightings.size { return sightings[next - 1].radius }

  (before, after) = (sightings[next - 1], sightings[next])
  width = after.angle - before.angle
  share = (angle - before.angle) / width
  rise = after.radius - before.radius
  (leaving, arriving) = (slope_at(sightings, next - 1), slope_at(sightings, next))
  bow = mix(leaving * width - rise, rise - arriving * width, share)
  max(0.0, before.radius + rise * share + bow * share * (1.0 - share))
}

fn slope_at(sightings: [Sighting], index: Int) -> F64 {
  (before, after) = (neighbor_of(sightings, index, -1), neighbor_of(sightings, index, 1))
  (after.radius - before.radius) / (after.angle - before.angle)
}

// The first, the last and those at a step stand in for their own neighbors.
fn neighbor_of(sightings: [Sighting], index: Int, side: Int) -> Sighting {
  own = sightings[index]
  if sightings.get(index + side) is some(other) and other.angle != own.angle { other } else { own }
}

// Unlike the curve, a straight line between two sightings isn't bent by whatever comes next.
pub fn line_at(sightings: [Sighting], angle: F64) -> F64 {
  next = sightings.partition_point(sighting => sighting.angle <= angle)
  (before, after) = (sightings[max(next - 1, 0)], sightings[min(next, sightings.size - 1)])
  if before.angle == after.angle { return before.radius }
  mix(before.radius, after.radius, (angle - before.angle) / (after.angle - before.angle))
}
