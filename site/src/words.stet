// What the page says.
import ./rules/habit { pull_of }
import ./rules/lap { Refusal }
import ./rules/parts { Part, Parts, size_of }
import ./rules/point { Point }
import ./rules/report { Outcome, Verdict }
import ./rules/score { Score }

pub table advice_for(refusal: Refusal) -> Str {
  :too_small    => "That’s too small. Make it wider than a fifth of the board."
  :unfinished   => "That didn’t get all the way around. Finish where you began."
  :overshot     => "That went around more than once. Stop where you began."
  :doubled_back => "That doubled back. Keep going the same way around."
  :skipped      => "That jumped too far to follow. Try a slower, rounder loop."
  :detour       => "That took a detour. Keep to the edge of your loop."
}

pub table remark_on(score: Score) -> Str {
  100     => "Perfectly round. Who taught you?"
  95..=99 => "Grandmother has nothing to add."
  90..=94 => "Fit for guests."
  82..=89 => "Round enough for family."
  70..=81 => "It will taste the same."
  50..=69 => "Fold it, and nobody will know."
  else    => "A fine map of somewhere."
}

pub fn percent(fraction: F64) -> Text { "{(fraction * 100.0).to_fixed(1)}%" }

pub table name_of(part: Part) -> Str {
  :oval     => "Oval"
  :triangle => "Triangle"
  :square   => "Square"
  :spiral   => "Spiral"
  :tremor   => "Tremor"
}

pub table meaning_of(part: Part) -> Str {
  :oval     => "a stretch"
  :triangle => "three lumps"
  :square   => "four lumps"
  :spiral   => "won’t close"
  :tremor   => "fine shake"
}

pub table title_of(outcome: Outcome) -> Str {
  :no_habit_left => "No habit left"
  :still_there   => "Still there"
  :overdone      => "Overdone"
  :turned        => "Turned"
}

pub table advice_after(outcome: Outcome) -> Str {
  :no_habit_left => "It no longer points one way. Keep aiming just as you did."
  :still_there   => "Your habit showed through. Aim right at the guide’s bends, at your usual speed."
  :overdone      => "You went wrong the opposite way. Ease off, and add no cure of your own."
  :turned        => "It moved around the loop. Start at the dot, and hold your hand as you do freehand."
}

pub fn describe_strengths(verdict: Verdict) -> Text {
  if verdict.after == verdict.before { return "Strength stays at {verdict.after}%" }
  "Strength {verdict.before}% to {verdict.after}%"
}

// What one part did to one roti, such as "stretched 6.0% toward 4 and 10 o’clock".
pub fn describe_part(parts: Parts, part: Part, gap: F64) -> Text {
  size = size_of(parts.errors_of(part))
  if size < 0.0005 { return "none to speak of" }
  degrees_short = gap.to_degrees().round()
  match part {
    :tremor => "shakes by about {percent(size)}"
    :spiral if degrees_short >= 1.0 => {
      shortfall = "stops {degrees_short.to_fixed(0)}° short"
      if parts.drift.abs() < 0.005 { return shortfall }
      "{describe_pull(part, pull_of(parts, part))}, and {shortfall}"
    }
    else => describe_pull(part, pull_of(parts, part))
  }
}

pub fn describe_pull(part: Part, pull: Point) -> Text {
  height = percent(pull.length())
  match part {
    :oval => "stretches {height} toward {crest_hours(pull, 2)}"
    :triangle => "bulges {height} at {crest_hours(pull, 3)}"
    :square => "bulges {height} at {crest_hours(pull, 4)}"
    :spiral => "winds {if pull.x > 0.0 { "outward" } else { "inward" }} by {height}"
    :tremor => "points nowhere"
  }
}

// Where a wave's crests are on a clock's face, such as "1, 5 and 9 o’clock".
fn crest_hours(wave: Point, crests: Int) -> Text {
  first = 3 + (wave.angle().to_degrees() / F64(crests) / 30.0).round().to_int_clamped()
  hours = List.filled_by(crests, i => (first + i * 12 / crests - 1).floor_mod(12) + 1).sorted()
  "{hours[..crests - 1].map(hour => "{hour}").join(", ")} and {hours[crests - 1]} o’clock"
}
