// The rule that a stroke goes around exactly once. It's stated on the stroke's progress, which is
// how many degrees each of its spots has come around the center since the first.

// No hand stops on the very spot where it began, so one lap may span anything in this range.
pub const shortest_lap = 330
pub const longest_lap = 420

// A pen often hooks backward as it lands or lifts.
const longest_retreat = 30

// With fewer spots than this allows, the corners of a square would pass for a perfect circle.
const longest_step = 40

// The reasons why a stroke may not count.
pub type Refusal = too_small | doubled_back | unfinished | overshot | skipped | detour

// The rule spells out its own numbers, so that a slip in a constant above can't change it too.
spec fn never_doubles_back(progress: [Int]) -> Bool {
  every later in 0..progress.size {
    every earlier in 0..later { progress[earlier] - progress[later] <= 30 }
  }
}

spec fn never_skips(progress: [Int]) -> Bool {
  every i in 1..progress.size { progress[i] - progress[i - 1] <= 40 }
}

spec fn spans(progress: [Int], degrees: Int) -> Bool {
  any a in progress {
    any b in progress { a - b >= degrees }
  }
}

pub spec fn is_one_lap(progress: [Int]) -> Bool {
  spans(progress, 330)
    and not spans(progress, 421)
    and never_doubles_back(progress)
    and never_skips(progress)
}

// Fails with the reason, unless this is one lap.
pub fn check_lap(progress: [Int]) {
  require progress.first() == 0
  claim succeeds == is_one_lap(progress)

  var rearmost = 0, furthest = 0, has_skipped = false
  for i, degrees in progress {
    invariant progress[..max(i, 1)].has(rearmost) and progress[..max(i, 1)].has(furthest)
    invariant every j in 0..i { rearmost <= progress[j] <= furthest }
    invariant never_doubles_back(progress[..i]) and has_skipped != never_skips(progress[..i])

    if furthest - degrees > longest_retreat { fail Refusal.doubled_back }
    if i > 0 and degrees - progress[i - 1] > longest_step { has_skipped = true }
    (rearmost, furthest) = (min(rearmost, degrees), max(furthest, degrees))
  }

  if furthest - rearmost < shortest_lap { fail Refusal.unfinished }
  if furthest - rearmost > longest_lap { fail Refusal.overshot }
  if has_skipped { fail Refusal.skipped }
}

// Nobody can earn a score by leaving out a side, or by going over the same ground again.
pub proof fn a_lap_covers_the_circle_once(progress: [Int], direction: Int) {
  require progress.first() == 0, is_one_lap(progress), 0 <= direction < 360
  claim progress.any(degrees => (degrees - direction + 30).floor_mod(360) <= 60)
  claim every a in progress {
    every b in progress { a - b <= 420 }
  }

  // The first spot to come near the direction can't have jumped past it.
  first = progress.find_where(degrees => degrees >= direction - 30) else return
  prove (progress[first] - direction).abs() <= 30
}
