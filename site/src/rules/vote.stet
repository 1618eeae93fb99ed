// The rule for a habit: a distortion has to point the same way across most attempts.
import ./parts { Part }
import ./score { Stray }

pub const stack_size = 8

// Random lumps quite often agree in three tries of five, and seldom in six of eight. A spiral has
// only two ways to point, so it takes one more vote to be as unlikely.
pub table votes_needed(part: Part) -> Int {
  :spiral => 7
  else    => 6
}

// A distortion that's fainter than this doesn't point anywhere.
const faintest = 50
const widest_spread = 45

// A direction in degrees, where 360 brings the distortion back onto itself. So an oval that lies
// flat is at 0, and one that stands up is at 180.
pub type Heading = Int where 0 <= it < 360

// Which way one distortion points in one attempt, and how far it typically strays.
pub data Lean { heading: Heading, stray: Stray }

fn degrees_apart(a: Heading, b: Heading) -> Int { min((a - b).abs(), 360 - (a - b).abs()) }

pub fn heading_of(angle: F64) -> Heading {
  angle.to_degrees().round().to_int_clamped().floor_mod(360)
}

pub fn are_alike(a: Heading, b: Heading) -> Bool { degrees_apart(a, b) <= widest_spread }

pub fn Lean.points_toward(self, heading: Heading) -> Bool {
  // The claims spell out their own numbers, so that a slip in a constant can't change them too.
  claim result == (@stray >= 50 and (@heading - heading + 45).floor_mod(360) <= 90)

  @stray >= faintest and are_alike(@heading, heading)
}

pub fn votes_for(leans: [Lean], heading: Heading) -> Int {
  leans.count(lean => lean.points_toward(heading))
}

// A heading that as many attempts as possible agree on.
pub fn favorite_heading(leans: [Lean]) -> Heading {
  claim every other in 0..360 { votes_for(leans, other) <= votes_for(leans, result) }

  var best: Heading = 0
  for heading in 0..360 {
    if votes_for(leans, heading) > votes_for(leans, best) { best = heading }
  }

  best
}

pub fn is_habit(part: Part, votes: Size, attempts: Size) -> Bool {
  claim if result { 2 * votes > attempts and attempts >= 8 }
  claim if attempts == 8 {
    result == (votes >= if part == :spiral { 7 } else { 6 })
  }

  attempts >= stack_size and votes * stack_size >= attempts * votes_needed(part)
}

// Attempts that are said to agree never pull against each other, and none of them is too faint to
// matter.
pub proof fn agreeing_leans_pull_together(a: Lean, b: Lean, heading: Heading) {
  require a.points_toward(heading), b.points_toward(heading)
  claim (a.heading - b.heading + 90).floor_mod(360) <= 180
  claim a.stray > 0 and b.stray > 0
}
