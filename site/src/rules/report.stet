// Compares a round with the freehand stack, to say what the guide did to each habit.
import json { Json }
import ./habit { directed_parts, tendency_of }
import ./parts { Part, Parts }
import ./point { Point }
import ./score { Score }
import ./strength { Strength, Strengths, first_strength, strongest }
import ./vote { Heading, are_alike, heading_of }

pub type Outcome = no_habit_left | still_there | overdone | turned
pub Outcome is Json

// What a round did to one freehand habit, and that habit's strength before and after it.
pub data Verdict { key part: Part, outcome: Outcome, before: Strength, after: Strength }
pub Verdict is Json

// A report has its own figures, since the stacks that they came from move on.
pub data Report {
  key round: Size,
  // The round was this roti and the seven before it.
  last_roti: Size,
  verdicts: List<Verdict>,
  average: Score,
  freehand_average: Score,
}

pub Report is Json

// Each freehand habit gets one verdict, and no other fault gets any.
pub fn verdicts_on(round: [Parts], freehand: [Parts], strengths: Strengths) -> List<Verdict> {
  claim every part: Part {
    is_habit = part != :tremor and tendency_of(freehand, part).habit is not none
    result.count(verdict => verdict.part == part) == if is_habit { 1 } else { 0 }
  }

  claim every verdict in result {
    part = verdict.part
    tendency_of(freehand, part).habit is some(habit)
      and verdict == verdict_on(part, habit, tendency_of(round, part).habit, strengths.of(part))
  }

  directed_parts.filter_map(part => {
    habit = try tendency_of(freehand, part).habit
    verdict_on(part, habit, tendency_of(round, part).habit, strengths.of(part))
  })
}

pub fn strengths_after(verdicts: [Verdict], strengths: Strengths) -> Strengths {
  Strengths.by(
    part => verdicts.first_where(verdict => verdict.part == part)?.after else strengths.of(part)
  )
}

// A strength lasts while its fault stays a freehand habit.
pub fn strengths_kept(freehand: [Parts], strengths: Strengths) -> Strengths {
  Strengths.by(part => if tendency_of(freehand, part).habit is none {
    first_strength
  } else {
    strengths.of(part)
  })
}

// `left` is the round's own habit, if it has one.
fn verdict_on(part: Part, habit: Point, left: Point?, before: Strength) -> Verdict {
  claim result.part == part and result.before == before
  claim (result.outcome == :no_habit_left) == (left is none)
  claim if left is some(pull) {
    step = step_for(permille_of(pull, habit))
    result.outcome == outcome_of(turn_from(habit, pull))
      and result.after == match result.outcome {
        :still_there => min(before + step, 200)
        :overdone => max(before - step, 0)
        else => before
      }
  }

  // The guide is never eased for a habit that stayed, or stiffened for one that didn't.
  claim result.after <= before or result.outcome == :still_there
  claim result.after >= before or result.outcome == :overdone

  pull = left else return Verdict { part, outcome: :no_habit_left, before, after: before }
  outcome = outcome_of(turn_from(habit, pull))
  step = step_for(permille_of(pull, habit))
  after = match outcome {
    :still_there => min(before + step, strongest)
    :overdone => max(before - step, 0)
    :no_habit_left | :turned => before
  }

  Verdict { part, outcome, before, after }
}

// Half a turn puts the bulges where the dips were, or winds a spiral the other way.
fn turn_from(habit: Point, pull: Point) -> Heading { heading_of(pull.angle() - habit.angle()) }

fn outcome_of(turn: Heading) -> Outcome {
  claim (result == :still_there) == (turn <= 45 or turn >= 315)
  claim (result == :overdone) == (135 <= turn <= 225)
  claim result != :no_habit_left

  if are_alike(turn, 0) { :still_there } else if are_alike(turn, 180) { :overdone } else { :turned }
}

// One height in thousandths of another. The measuring is no finer than that, and would tip a true
// half, such as 3% of 8%, either way.
fn permille_of(pull: Point, habit: Point) -> Size {
  (1000.0 * pull.length() / habit.length()).round().to_int_clamped(0, Size.largest())
}

fn step_for(permille: Size) -> Int {
  // It's a percentage to the nearest 5, with halves going up.
  claim result % 5 == 0 and 10 * result - 25 <= permille < 10 * result + 25

  (permille + 25) / 50 * 5
}
