// A pretend hand for tests, which draws loops whose faults are known.
import math { tau }
import ./point { Point, mix, polar }
import ./stroke { Spot }

// A wave of `height` times the radius, with a crest `toward` so many degrees past three o'clock.
pub data Wave { crests: Int, height: F64, toward: F64 = 0.0 }

pub data Hand {
  center: Point = Point { x: 50_000.0, y: 50_000.0 },
  radius: F64 = 30_000.0,
  // The waves are drawn on an ellipse that's this many times as long as it's wide, and whose length
  // lies so many degrees past three o'clock.
  stretch: F64 = 1.0,
  tilt: F64 = 0.0,
  waves: List<Wave> = [],
  // How much the radius grows in one turn.
  drift: F64 = 0.0,
  // These are in degrees, and a negative sweep goes counterclockwise.
  start: F64 = -90.0,
  sweep: F64 = 360.0,
  steps: Int = 120,
  // At 0 the hand keeps one speed, and at 1 it starts from rest and slows to a stop.
  ease: F64 = 0.0,
  // The pointer reports whole multiples of this.
  pixel: F64 = 1.0,
}

pub fn Hand.point_at(self, share: F64) -> Point {
  angle = (@start + @sweep * share).to_radians()
  bumps =
    @waves.sum(wave => wave.height * (F64(wave.crests) * (angle - wave.toward.to_radians())).cos())
  growth = @drift * (share - 0.5) * @sweep.abs().to_radians() / tau
  toward = polar(angle - @tilt.to_radians(), 1.0)
  ellipse = 1.0 / (toward.x * toward.x / @stretch + toward.y * toward.y * @stretch).sqrt()
  @center + polar(angle, @radius * (ellipse + bumps + growth))
}

pub fn Hand.points(self) -> List<Point> {
  List.filled_by(@steps + 1, step => {
    time = F64(step) / F64(@steps)
    @point_at(mix(time, time * time * (3.0 - 2.0 * time), @ease))
  })
}

pub fn Hand.stroke(self) -> List<Spot> {
  @points().map(point => spot_at(nearest_pixel(point, @pixel)))
}

// The same hand, on a pointer that reports a few hundred spots.
pub fn Hand.finely(self) -> Hand { Hand { ..self, steps: 300 } }

pub fn nearest_pixel(point: Point, pixel: F64) -> Point {
  Point { x: (point.x / pixel).round(), y: (point.y / pixel).round() } * pixel
}

pub fn spot_at(point: Point) -> Spot {
  Spot { x: point.x.round().to_int_clamped(), y: point.y.round().to_int_clamped() }
}

pub fn wavy(crests: Int, height: F64, toward: F64 = 0.0) -> Hand {
  Hand { waves: [Wave { crests, height, toward }] }
}

// Three lumps, with a crest at this hour.
pub fn lumpy(height: F64, hour: Int = 12) -> Hand { wavy(3, height, toward: F64(hour - 3) * 30.0) }

// The same hand, but for drawing its first wave, which has two crests, as a true ellipse.
pub fn Hand.with_true_oval(self) -> Hand {
  require @waves[0].crests == 2

  Hand {
    ..self,
    stretch: (2.0 * @waves[0].height).exp(),
    tilt: @waves[0].toward,
    waves: @waves[1..],
  }
}

// A believable try, with a little of every fault.
pub fn clumsy() -> Hand {
  Hand {
    waves: [
      Wave { crests: 2, height: 0.06, toward: 30.0 },
      Wave { crests: 3, height: 0.03, toward: 10.0 },
      Wave { crests: 4, height: 0.015, toward: 50.0 },
      Wave { crests: 7, height: 0.008 },
    ],
    drift: 0.08,
    sweep: 372.0,
  }
}

pub type Percent = Int where 0 <= it <= 100
pub type Degrees = Int where 0 <= it < 360
pub type Ripples = Int where 5 <= it <= 9

// What a test generates to get any believable hand, from a perfect one to one that scores about 50.
pub data Quirks {
  lumps: [(Percent, Degrees); 4],
  ripples: Ripples,
  drift: Percent,
  start: Degrees,
  overrun: Percent,
  is_clockwise: Bool,
  ease: Percent,
  place: (Degrees, Degrees),
}

pub fn Quirks.hand(self) -> Hand {
  tallest = [(2, 0.1), (3, 0.06), (4, 0.04), (Int(@ripples), 0.01)]
  Hand {
    center: Point { x: 50_000.0 + F64(@place.0), y: 50_000.0 + F64(@place.1) },
    waves: List.filled_by(4, i => Wave {
      crests: tallest[i].0,
      height: tallest[i].1 * F64(@lumps[i].0) / 100.0,
      toward: F64(@lumps[i].1),
    }),
    drift: mix(-0.15, 0.15, F64(@drift) / 100.0),
    start: F64(@start),
    sweep: mix(345.0, 395.0, F64(@overrun) / 100.0) * if @is_clockwise { 1.0 } else { -1.0 },
    ease: F64(@ease) / 100.0,
  }
}

// A line through these stops in turn. Each is so many degrees from the hand's start, in its own
// direction, and so many times as far out as the hand would be there.
pub fn Hand.through(self, stops: [(F64, F64)]) -> List<Point> {
  var passed = stops[..1].list()
  for i in 1..stops.size {
    (from, to) = (stops[i - 1], stops[i])
    steps = max((to.0 - from.0).abs(), 40.0 * (to.1 - from.1).abs()).ceil()
    for step in 1..=steps.to_int_clamped() {
      passed.push((mix(from.0, to.0, F64(step) / steps), mix(from.1, to.1, F64(step) / steps)))
    }
  }

  passed.map(((degrees, reach)) => @center + (@point_at(degrees / @sweep.abs()) - @center) * reach)
}

// A true circle with an ear at 90 degrees, which is drawn from one of its sides to the other.
pub fn eared(from: F64, reach: F64, to: F64) -> List<Point> {
  Hand {}.through([(0.0, 1.0), (from, 1.0), (90.0, reach), (to, 1.0), (360.0, 1.0)])
}

// A true circle with a spike at so many degrees. It goes clockwise if `way` is 1, and not if
// it's -1.
pub fn spiked(at: F64, reach: F64, end: F64, way: F64) -> List<Point> {
  Hand { sweep: way * 360.0 }.through([(0.0, 1.0), (at, 1.0), (at, reach), (at, 1.0), (end, 1.0)])
}

// A straight flick or tail at one end of a loop. It stops `reach` times as far from the center as
// that end is, and `lean` degrees farther around. A reach below 0 is past the center.
pub data Tail { reach: F64, lean: F64 = 0.0, steps: Int = 20 }

pub fn Hand.with_tails(self, lifting: Tail, landing: Tail? = none) -> List<Spot> {
  way = if @sweep > 0.0 { 1.0 } else { -1.0 }
  first = landing.map(tail => @tail_from(@point_at(0.0), tail, -way).reversed()) else []
  first + @stroke() + @tail_from(@point_at(1.0), lifting, way)
}

fn Hand.tail_from(self, end: Point, tail: Tail, way: F64) -> List<Spot> {
  offset = end - @center
  stop =
    @center + polar(offset.angle() + way * tail.lean.to_radians(), offset.length() * tail.reach)
  List.filled_by(tail.steps, step => {
    spot_at(nearest_pixel(end + (stop - end) * F64(step + 1) / F64(tail.steps), @pixel))
  })
}

// A regular polygon, with 30 spots to a side. The first is at a corner.
pub fn polygon(corners: Int) -> List<Spot> {
  corner = List.filled_by(corners + 1, i => polar(F64(i) / F64(corners) * tau + 0.3, 30_000.0))
  List.filled_by(corners * 30, step => {
    spot_at(corner[step / 30] + (corner[step / 30 + 1] - corner[step / 30]) * F64(step % 30) / 30.0)
  })
}

// A hand that draws a true ellipse, up to 1.6 times as long as it's wide, and closes it.
pub data Stretching {
  length: Percent,
  tilt: Degrees,
  start: Degrees,
  overrun: Percent,
  ease: Percent,
}

pub fn Stretching.hand(self, way: F64) -> Hand {
  Hand {
    stretch: 1.0 + 0.006 * F64(@length),
    tilt: F64(@tilt),
    start: F64(@start),
    sweep: way * (360.0 + 0.55 * F64(@overrun)),
    steps: 300,
    ease: F64(@ease) / 100.0,
  }
}
