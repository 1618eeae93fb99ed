// The roundness score, and how many of the lost points each part is to blame for.
import ./edge { Edge }
import ./parts { Part, Parts, size_of }

pub type Score = Int where 0 <= it <= 100

// A distance in ten-thousandths of the radius, so 250 is 2.5%.
pub type Stray = Int where 0 <= it <= 10_000

type Weight = Int where 0 <= it <= 10_000 * 10_000

pub fn stray_of(fraction: F64) -> Stray { (fraction * 10_000.0).round().to_int_clamped(0, 10_000) }

pub fn score_of(edge: Edge) -> Score { score_for(stray_of(size_of(edge.errors))) }

// Each 1% that the edge typically strays from the circle costs five points.
fn score_for(stray: Stray) -> Score {
  // That's to the nearest point, until there are none left to lose.
  claim if stray <= 2000 { (100 * (100 - result) - 5 * stray).abs() <= 50 } else { result == 0 }

  max(0, 100 - (stray + 10) / 20)
}

pub proof fn rounder_never_scores_less(rounder: Stray, other: Stray) {
  require rounder <= other
  claim score_for(rounder) >= score_for(other)
  claim (score_for(rounder) == 100) == (rounder < 10)
}

// The points that each part cost, in the order of `Part.all`. Errors combine by their squares, so
// that's how they share the blame.
pub fn costs_of(parts: Parts, score: Score) -> List<Int> {
  claim result.size == Part.all.size and score + result.sum() == 100

  strays = Part.all.map(part => stray_of(size_of(parts.errors_of(part))))
  share_out(100 - score, strays.map(stray => Weight(stray * stray)))
}

// Hands out whole points one at a time, as Sainte-Laguë's method hands out seats.
fn share_out(points: Score, weights: [Weight]) -> List<Int> {
  require not weights.is_empty()
  claim result.size == weights.size and result.sum() == points
  claim result.all(share => share >= 0)
  claim blames_in_order(result, weights)

  var shares = List.filled(weights.size, 0)
  for given in 0..points {
    invariant shares.size == weights.size and shares.sum() == given

    shares[most_owed(shares, weights)] += 1
  }

  shares
}

// A smaller fault is never blamed for more than a larger one.
spec fn blames_in_order(shares: [Int], weights: [Weight]) -> Bool {
  every a in 0..weights.size {
    every b in 0..weights.size {
      if weights[a] < weights[b] { shares[a] <= shares[b] }
    }
  }
}

fn most_owed(shares: [Int], weights: [Weight]) -> Int {
  require not weights.is_empty(), shares.size == weights.size
  require shares.all(share => 0 <= share <= 100)
  claim 0 <= result < weights.size
  claim every i in 0..weights.size { not is_owed_more(i, result, shares, weights) }

  var best = 0
  for next in 1..weights.size {
    if is_owed_more(next, best, shares, weights) { best = next }
  }

  best
}

fn is_owed_more(a: Int, b: Int, shares: [Int], weights: [Weight]) -> Bool {
  weights[a] * (2 * shares[b] + 1) > weights[b] * (2 * shares[a] + 1)
}
