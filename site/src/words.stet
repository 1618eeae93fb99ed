// What the page says.
import ./rules/lap { Refusal }

pub table advice_for(refusal: Refusal) -> Str {
  :too_small    => "That’s too small. Make it wider than a fifth of the board."
  :unfinished   => "That didn’t get all the way around. Finish where you began."
  :overshot     => "That went around more than once. Stop where you began."
  :doubled_back => "That doubled back. Keep going the same way around."
  :skipped      => "That jumped too far to follow. Try a slower, rounder loop."
}
