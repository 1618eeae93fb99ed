// What the page says.
import ./rules/lap { Refusal }
import ./rules/score { Score }

pub table advice_for(refusal: Refusal) -> Str {
  :too_small    => "That’s too small. Make it wider than a fifth of the board."
  :unfinished   => "That didn’t get all the way around. Finish where you began."
  :overshot     => "That went around more than once. Stop where you began."
  :doubled_back => "That doubled back. Keep going the same way around."
  :skipped      => "That jumped too far to follow. Try a slower, rounder loop."
}

pub table verdict_for(score: Score) -> Str {
  100     => "Perfectly round. Who taught you?"
  95..=99 => "Grandmother has nothing to add."
  90..=94 => "Fit for guests."
  82..=89 => "Round enough for family."
  70..=81 => "It will taste the same."
  50..=69 => "Fold it, and nobody will know."
  else    => "A fine map of somewhere."
}

pub fn percent(fraction: F64) -> Text { "{(fraction * 100.0).to_fixed(1)}%" }
