// Reads a stack of tries for habits.
import ./edge { Course, sample_count }
import ./parts { Part, Parts, oval_along, size_of, spiral_along, wave_along }
import ./point { Point, a_mean_lies_among_its_points, along, is_within, mean_point, polar }
import ./score { stray_of }
import ./vote { Heading, Lean, favorite_heading, heading_of, is_habit, stack_size, votes_for }

// A tremor points nowhere, so it has no tendency.
pub const directed_parts: List<Part> = [:oval, :triangle, :square, :spiral]

// What a stack says about one part. `habit` is the mean pull of the tries that agree, if there are
// enough of them.
pub data Tendency { part: Part, votes: Int, habit: Point? }

// Which way a part points, and how strongly. A spiral points either outward or inward, and a tremor
// points nowhere.
pub fn pull_of(parts: Parts, part: Part) -> Point {
  match part {
    :oval => parts.oval
    :triangle => parts.triangle
    :square => parts.square
    :spiral => Point { x: parts.drift }
    :tremor => Point {}
  }
}

// What a part adds to the edge at each sample, if it pulls this way.
pub fn errors_for(part: Part, pull: Point, course: Course) -> List<F64> {
  match part {
    :oval => oval_along(course, pull)
    :triangle => wave_along(course, pull, 3)
    :square => wave_along(course, pull, 4)
    :spiral => spiral_along(course, pull.x, 0.0)
    :tremor => List.filled(sample_count, 0.0)
  }
}

fn lean_of(parts: Parts, part: Part) -> Lean {
  pull = pull_of(parts, part)
  Lean {
    heading: heading_of(pull.angle()),
    stray: stray_of(size_of(errors_for(part, pull, parts.course))),
  }
}

fn leans_of(stack: [Parts], part: Part) -> List<Lean> { stack.map(parts => lean_of(parts, part)) }

pub fn tendency_of(stack: [Parts], part: Part) -> Tendency {
  spec leans = leans_of(stack, part)
  claim result.part == part
  claim any heading in 0..360 { votes_for(leans, heading) == result.votes }
  claim every heading in 0..360 { votes_for(leans, heading) <= result.votes }
  claim (result.habit is not none) == is_habit(part, result.votes, stack.size)

  // Nobody is told of a habit on the strength of a few tries, or of half of them.
  claim if result.habit is not none { stack.size >= 8 and 2 * result.votes > stack.size }

  // A habit is the mean of the very tries that voted for it, so no other try has a say in it.
  spec voters = voters_for(stack, part)
  claim voters.size == result.votes
  claim if result.habit is some(pull) {
    identical(pull, mean_point(voters.map(parts => pull_of(parts, part))))
  }

  heading = favorite_heading(leans_of(stack, part))
  votes = votes_for(leans_of(stack, part), heading)
  habit = if is_habit(part, votes, stack.size) {
    some(mean_pull(stack, part, heading))
  } else {
    none
  }

  Tendency { part, votes, habit }
}

pub fn tendencies_of(stack: [Parts]) -> List<Tendency> {
  directed_parts.map(part => tendency_of(stack, part))
}

pub fn has_any_habit(tendencies: [Tendency]) -> Bool {
  tendencies.any(tendency => tendency.habit is not none)
}

spec fn voters_for(stack: [Parts], part: Part) -> [Parts] {
  heading = favorite_heading(leans_of(stack, part))
  stack.filter(parts => lean_of(parts, part).points_toward(heading))
}

fn mean_pull(stack: [Parts], part: Part, heading: Heading) -> Point {
  agreeing = stack.filter(parts => lean_of(parts, part).points_toward(heading))
  mean_point(agreeing.map(parts => pull_of(parts, part)))
}

// If all of its voters pull at least so far in some direction, then so does a habit. The limit of
// 1,000 radii only keeps the rounding small.
pub proof fn a_habit_pulls_as_its_voters_do(
  stack: [Parts],
  part: Part,
  direction: Point,
  least: F64,
) {
  spec pulls = voters_for(stack, part).map(parts => pull_of(parts, part))

  require stack.size <= stack_size, is_within(direction, 1.0), least.abs() <= 1000.0
  require every pull in pulls { is_within(pull, 1000.0) and along(pull, direction) >= least }

  claim if tendency_of(stack, part).habit is some(habit) { along(habit, direction) >= least - 1e-6 }

  if not pulls.is_empty() { a_mean_lies_among_its_points(pulls, direction, least) }
}

// Where the player usually starts, and which way they usually go.
pub fn usual_course(stack: [Parts]) -> Course {
  if stack.is_empty() { return Course { start: 0.0, is_clockwise: true } }
  Course {
    start: mean_point(stack.map(parts => polar(parts.course.start, 1.0))).angle(),
    is_clockwise: 2 * stack.count(parts => parts.course.is_clockwise) >= stack.size,
  }
}
