// A pretend hand for tests, which draws loops whose faults are known.
import math { tau }
import ./point { Point, polar }
import ./stroke { Spot }

// A wave of `height` times the radius, with a crest `toward` so many degrees past three o'clock.
pub data Wave { crests: Int, height: F64, toward: F64 = 0.0 }

pub data Hand {
  center: Point = Point { x: 50_000.0, y: 50_000.0 },
  radius: F64 = 30_000.0,
  waves: List<Wave> = [],
  // How much the radius grows in one turn.
  drift: F64 = 0.0,
  // These are in degrees, and a negative sweep goes counterclockwise.
  start: F64 = -90.0,
  sweep: F64 = 360.0,
  steps: Int = 120,
}

pub fn Hand.point_at(self, share: F64) -> Point {
  angle = (@start + @sweep * share).to_radians()
  bumps =
    @waves.sum(wave => wave.height * (F64(wave.crests) * (angle - wave.toward.to_radians())).cos())
  growth = @drift * (share - 0.5) * @sweep.abs().to_radians() / tau
  @center + polar(angle, @radius * (1.0 + bumps + growth))
}

pub fn Hand.points(self) -> List<Point> {
  List.filled_by(@steps + 1, step => @point_at(F64(step) / F64(@steps)))
}

pub fn Hand.stroke(self) -> List<Spot> { @points().map(spot_at) }

pub fn spot_at(point: Point) -> Spot {
  Spot { x: point.x.round().to_int_clamped(), y: point.y.round().to_int_clamped() }
}

pub fn wavy(crests: Int, height: F64, toward: F64 = 0.0) -> Hand {
  Hand { waves: [Wave { crests, height, toward }] }
}

// A believable try, with a little of every fault.
pub fn clumsy() -> Hand {
  Hand {
    waves: [
      Wave { crests: 2, height: 0.06, toward: 30.0 },
      Wave { crests: 3, height: 0.03, toward: 10.0 },
      Wave { crests: 4, height: 0.015, toward: 50.0 },
      Wave { crests: 7, height: 0.008 },
    ],
    drift: 0.08,
    sweep: 372.0,
  }
}
