// Reads a stack of tries for habits, and bends a guide to cancel them.
import ./edge { Course, sample_count }
import ./parts { Part, Parts, oval_along, plus, scaled, size_of, spiral_along, wave_along }
import ./point { Point, a_mean_lies_among_its_points, along, is_within, mean_point, polar }
import ./score { stray_of }
import ./strength { Strengths }
import ./vote { Heading, Lean, favorite_heading, heading_of, is_habit, stack_size, votes_for }

// The guide strays from its circle by at most this much of the radius, and so stays on the board.
const widest_bend = 0.5

// A tremor points nowhere, so it has no tendency.
pub const directed_parts: List<Part> = [:oval, :triangle, :square, :spiral]

// What a stack says about one part. `habit` is the mean pull of the tries that agree, if there are
// enough of them.
pub data Tendency { part: Part, votes: Int, habit: Point? }

// The line to aim for, as its distance outside a circle at each sample.
pub data Guide { course: Course, errors: List<F64> }

// Which way a part points, and how strongly. A spiral points either outward or inward, and a tremor
// points nowhere.
pub fn pull_of(parts: Parts, part: Part) -> Point {
  match part {
    :oval => parts.oval
    :triangle => parts.triangle
    :square => parts.square
    :spiral => Point { x: parts.drift }
    :tremor => Point {}
  }
}

fn errors_for(part: Part, pull: Point, course: Course) -> List<F64> {
  match part {
    :oval => oval_along(course, pull)
    :triangle => wave_along(course, pull, 3)
    :square => wave_along(course, pull, 4)
    :spiral => spiral_along(course, pull.x, 0.0)
    :tremor => List.filled(sample_count, 0.0)
  }
}

fn lean_of(parts: Parts, part: Part) -> Lean {
  pull = pull_of(parts, part)
  Lean {
    heading: heading_of(pull.angle()),
    strength: stray_of(size_of(errors_for(part, pull, parts.course))),
  }
}

fn leans_of(stack: [Parts], part: Part) -> List<Lean> { stack.map(parts => lean_of(parts, part)) }

pub fn tendency_of(stack: [Parts], part: Part) -> Tendency {
  spec leans = leans_of(stack, part)
  claim result.part == part
  claim any heading in 0..360 { votes_for(leans, heading) == result.votes }
  claim every heading in 0..360 { votes_for(leans, heading) <= result.votes }
  claim (result.habit is not none) == is_habit(part, result.votes, stack.size)

  // Nobody is told of a habit on the strength of a few tries, or of half of them.
  claim if result.habit is not none { stack.size >= 8 and 2 * result.votes > stack.size }

  // A habit is the mean of the very tries that voted for it, so no other try has a say in it.
  spec voters = voters_for(stack, part)
  claim voters.size == result.votes
  claim if result.habit is some(pull) {
    identical(pull, mean_point(voters.map(parts => pull_of(parts, part))))
  }

  heading = favorite_heading(leans_of(stack, part))
  votes = votes_for(leans_of(stack, part), heading)
  habit = if is_habit(part, votes, stack.size) {
    some(mean_pull(stack, part, heading))
  } else {
    none
  }

  Tendency { part, votes, habit }
}

pub fn tendencies_of(stack: [Parts]) -> List<Tendency> {
  directed_parts.map(part => tendency_of(stack, part))
}

pub fn has_any_habit(tendencies: [Tendency]) -> Bool {
  tendencies.any(tendency => tendency.habit is not none)
}

spec fn voters_for(stack: [Parts], part: Part) -> [Parts] {
  heading = favorite_heading(leans_of(stack, part))
  stack.filter(parts => lean_of(parts, part).points_toward(heading))
}

fn mean_pull(stack: [Parts], part: Part, heading: Heading) -> Point {
  agreeing = stack.filter(parts => lean_of(parts, part).points_toward(heading))
  mean_point(agreeing.map(parts => pull_of(parts, part)))
}

// If all of its voters pull at least so far in some direction, then so does a habit. The limit of
// 1,000 radii only keeps the rounding small.
pub proof fn a_habit_pulls_as_its_voters_do(
  stack: [Parts],
  part: Part,
  direction: Point,
  least: F64,
) {
  spec pulls = voters_for(stack, part).map(parts => pull_of(parts, part))

  require stack.size <= stack_size, is_within(direction, 1.0), least.abs() <= 1000.0
  require every pull in pulls { is_within(pull, 1000.0) and along(pull, direction) >= least }

  claim if tendency_of(stack, part).habit is some(habit) { along(habit, direction) >= least - 1e-6 }

  if not pulls.is_empty() { a_mean_lies_among_its_points(pulls, direction, least) }
}

// Where the player usually starts, and which way they usually go.
pub fn usual_course(stack: [Parts]) -> Course {
  if stack.is_empty() { return Course { start: 0.0, is_clockwise: true } }
  Course {
    start: mean_point(stack.map(parts => polar(parts.course.start, 1.0))).angle(),
    is_clockwise: 2 * stack.count(parts => parts.course.is_clockwise) >= stack.size,
  }
}

// The habitual shape has every habit in it, and nothing else. Each is whole, unless it's given
// another strength.
pub fn habitual_errors(
  tendencies: [Tendency],
  course: Course,
  strengths: Strengths = Strengths {},
) -> List<F64> {
  claim never panics
  claim result.size == sample_count
  claim every i in 0..sample_count {
    identical(result[i], habits_at(tendencies, course, strengths, i))
  }

  var errors = List.filled(sample_count, 0.0)
  for tendency in tendencies {
    pull = tendency.habit else continue
    share = F64(strengths.of(tendency.part)) / 100.0
    errors = plus(errors, scaled(errors_for(tendency.part, pull, course), share))
  }

  errors
}

spec fn habits_at(
  tendencies: [Tendency],
  course: Course,
  strengths: Strengths,
  sample: Int,
) -> F64 {
  require 0 <= sample < sample_count

  last = tendencies.last() else return 0.0
  others = habits_at(tendencies[..tendencies.size - 1], course, strengths, sample)
  if last.habit is some(pull) {
    others + errors_for(last.part, pull, course)[sample] * (F64(strengths.of(last.part)) / 100.0)
  } else {
    others
  }
}

pub fn guide_of(tendencies: [Tendency], course: Course, strengths: Strengths) -> Guide {
  Guide { course, errors: guide_errors(tendencies, course, strengths) }
}

// The guide goes in wherever the habits go out, and by as much as their strengths say. If any of it
// would be too wide, the whole of it is shrunk evenly.
pub fn guide_errors(tendencies: [Tendency], course: Course, strengths: Strengths) -> List<F64> {
  spec shape = habitual_errors(tendencies, course, strengths)
  spec widest = peak_of(shape)
  claim result.size == sample_count
  claim every i, error in shape {
    identical(result[i], if widest <= 0.5 { -error } else { -error / widest * 0.5 })
  }

  // No habit and no strength can bend it off the board.
  claim result.all(error => error.is_nan() or error.abs() <= 0.5)

  habits = habitual_errors(tendencies, course, strengths)
  peak = peak_of(habits)
  habits.map(error => within_reach(-error, peak))
}

fn within_reach(bend: F64, peak: F64) -> F64 {
  claim if bend.abs() <= peak { result.is_nan() or result.abs() <= 0.5 }

  if peak <= widest_bend { bend } else { bend / peak * widest_bend }
}

fn peak_of(errors: [F64]) -> F64 {
  claim errors.all(error => error.is_nan() or error.abs() <= result)
  claim result == 0.0 or errors.any(error => error.abs() == result)

  var peak = 0.0
  for error in errors {
    if error.abs() > peak { peak = error.abs() }
  }

  peak
}

// A fault that's no habit could be left out, however large it is and however many votes it has.
pub proof fn only_habits_are_shown(tendencies: [Tendency], course: Course, strengths: Strengths) {
  spec habits = tendencies.filter(tendency => tendency.habit is not none)
  claim identical(
    habitual_errors(tendencies, course, strengths),
    habitual_errors(habits, course, strengths),
  )
  claim identical(
    guide_errors(tendencies, course, strengths),
    guide_errors(habits, course, strengths),
  )
  claim if habits.is_empty() {
    guide_errors(tendencies, course, strengths).all(error => error == 0.0)
  }

  prove every i in 0..sample_count {
    identical(habits_at(tendencies, course, strengths, i), habits_at(habits, course, strengths, i))
  } by {
    only_habits_add(tendencies, course, strengths, i)
  }
}

proof fn only_habits_add(
  tendencies: [Tendency],
  course: Course,
  strengths: Strengths,
  sample: Int,
) {
  require 0 <= sample < sample_count

  spec habits = tendencies.filter(tendency => tendency.habit is not none)
  claim identical(
    habits_at(tendencies, course, strengths, sample),
    habits_at(habits, course, strengths, sample),
  )

  if not tendencies.is_empty() {
    only_habits_add(tendencies[..tendencies.size - 1], course, strengths, sample)
  }
}
