// Adds the habits up to one shape, and bends a guide to cancel it.
import ./edge { Course, sample_count }
import ./habit { Tendency, errors_for, has_any_habit, tendencies_of, usual_course }
import ./parts { Parts, plus, scaled }
import ./strength { Strengths }

// The guide strays from its circle by at most this much of the radius, and so stays on the board.
const widest_bend = 0.5

// The line to aim for, as its distance outside a circle at each sample.
pub data Guide { course: Course, errors: List<F64> }

// What a freehand stack says about the player's hand. It has a guide just if it has a habit.
pub data Reading { tendencies: List<Tendency>, guide: Guide? }

// This is the only place where a guide is made.
pub fn reading_of(stack: [Parts], strengths: Strengths) -> Reading {
  tendencies = tendencies_of(stack)
  if not has_any_habit(tendencies) { return Reading { tendencies, guide: none } }
  course = usual_course(stack)
  guide = Guide { course, errors: guide_errors(tendencies, course, strengths) }
  Reading { tendencies, guide }
}

// The habitual shape has every habit in it, and nothing else. Each is whole, unless it's given
// another strength.
pub fn habitual_errors(
  tendencies: [Tendency],
  course: Course,
  strengths: Strengths = Strengths {},
) -> List<F64> {
  claim never panics
  claim result.size == sample_count
  claim every i in 0..sample_count {
    identical(result[i], habits_at(tendencies, course, strengths, i))
  }

  var errors = List.filled(sample_count, 0.0)
  for tendency in tendencies {
    pull = tendency.habit else continue
    share = F64(strengths.of(tendency.part)) / 100.0
    errors = plus(errors, scaled(errors_for(tendency.part, pull, course), share))
  }

  errors
}

spec fn habits_at(
  tendencies: [Tendency],
  course: Course,
  strengths: Strengths,
  sample: Int,
) -> F64 {
  require 0 <= sample < sample_count

  last = tendencies.last() else return 0.0
  others = habits_at(tendencies[..tendencies.size - 1], course, strengths, sample)
  if last.habit is some(pull) {
    others + errors_for(last.part, pull, course)[sample] * (F64(strengths.of(last.part)) / 100.0)
  } else {
    others
  }
}

// The guide goes in wherever the habits go out, and by as much as their strengths say. If any of it
// would be too wide, the whole of it is shrunk evenly.
fn guide_errors(tendencies: [Tendency], course: Course, strengths: Strengths) -> List<F64> {
  spec shape = habitual_errors(tendencies, course, strengths)
  spec widest = peak_of(shape)
  claim result.size == sample_count
  claim every i, error in shape {
    identical(result[i], if widest <= 0.5 { -error } else { -error / widest * 0.5 })
  }

  // No habit and no strength can bend it off the board.
  claim result.all(error => error.is_nan() or error.abs() <= 0.5)

  habits = habitual_errors(tendencies, course, strengths)
  peak = peak_of(habits)
  habits.map(error => within_reach(-error, peak))
}

fn within_reach(bend: F64, peak: F64) -> F64 {
  claim if bend.abs() <= peak { result.is_nan() or result.abs() <= 0.5 }

  if peak <= widest_bend { bend } else { bend / peak * widest_bend }
}

fn peak_of(errors: [F64]) -> F64 {
  claim errors.all(error => error.is_nan() or error.abs() <= result)
  claim result == 0.0 or errors.any(error => error.abs() == result)

  var peak = 0.0
  for error in errors {
    if error.abs() > peak { peak = error.abs() }
  }

  peak
}

// A fault that's no habit could be left out, however large it is and however many votes it has.
pub proof fn only_habits_are_shown(tendencies: [Tendency], course: Course, strengths: Strengths) {
  spec habits = tendencies.filter(tendency => tendency.habit is not none)
  claim identical(
    habitual_errors(tendencies, course, strengths),
    habitual_errors(habits, course, strengths),
  )
  claim identical(
    guide_errors(tendencies, course, strengths),
    guide_errors(habits, course, strengths),
  )
  claim if habits.is_empty() {
    guide_errors(tendencies, course, strengths).all(error => error == 0.0)
  }

  prove every i in 0..sample_count {
    identical(habits_at(tendencies, course, strengths, i), habits_at(habits, course, strengths, i))
  } by {
    only_habits_add(tendencies, course, strengths, i)
  }
}

proof fn only_habits_add(
  tendencies: [Tendency],
  course: Course,
  strengths: Strengths,
  sample: Int,
) {
  require 0 <= sample < sample_count

  spec habits = tendencies.filter(tendency => tendency.habit is not none)
  claim identical(
    habits_at(tendencies, course, strengths, sample),
    habits_at(habits, course, strengths, sample),
  )

  if not tendencies.is_empty() {
    only_habits_add(tendencies[..tendencies.size - 1], course, strengths, sample)
  }
}
