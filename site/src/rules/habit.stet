// Reads a stack of tries for habits, and bends a guide to cancel them.
import ./edge { Course, sample_count }
import ./parts { Part, Parts, coil_of, plus, scaled, size_of, wave_along }
import ./point { Point, mean_point, polar }
import ./score { stray_of }
import ./vote { Heading, Lean, favorite_heading, is_habit, stack_size, votes_for }

// What a stack says about one part. `habit` is the mean pull of the tries that agree, if there are
// enough of them.
pub data Tendency { part: Part, votes: Int, habit: Point? }

// Which way a part points, and how strongly. A spiral points either outward or inward, and a tremor
// points nowhere.
pub fn pull_of(parts: Parts, part: Part) -> Point {
  match part {
    :oval => parts.oval
    :triangle => parts.triangle
    :square => parts.square
    :spiral => Point { x: parts.drift }
    :tremor => Point {}
  }
}

fn errors_for(part: Part, pull: Point, course: Course) -> List<F64> {
  match part {
    :oval => wave_along(course, pull, 2)
    :triangle => wave_along(course, pull, 3)
    :square => wave_along(course, pull, 4)
    :spiral => scaled(coil_of(0.0), pull.x)
    :tremor => List.filled(sample_count, 0.0)
  }
}

fn lean_of(parts: Parts, part: Part) -> Lean {
  pull = pull_of(parts, part)
  Lean {
    heading: pull.angle().to_degrees().round().to_int_clamped().floor_mod(360),
    strength: stray_of(size_of(errors_for(part, pull, parts.course))),
  }
}

fn leans_of(stack: [Parts], part: Part) -> List<Lean> { stack.map(parts => lean_of(parts, part)) }

pub fn tendency_of(stack: [Parts], part: Part) -> Tendency {
  spec leans = leans_of(stack, part)
  claim result.part == part
  claim any heading in 0..360 { votes_for(leans, heading) == result.votes }
  claim every heading in 0..360 { votes_for(leans, heading) <= result.votes }
  claim (result.habit is not none) == is_habit(result.votes, stack.size)

  // Nobody is told of a habit on the strength of a few tries, or of half of them.
  claim if result.habit is not none { stack.size >= stack_size and 2 * result.votes > stack.size }

  heading = favorite_heading(leans_of(stack, part))
  votes = votes_for(leans_of(stack, part), heading)
  habit = if is_habit(votes, stack.size) { some(mean_pull(stack, part, heading)) } else { none }
  Tendency { part, votes, habit }
}

fn mean_pull(stack: [Parts], part: Part, heading: Heading) -> Point {
  agreeing = stack.filter(parts => lean_of(parts, part).points_toward(heading))
  mean_point(agreeing.map(parts => pull_of(parts, part)))
}

// Where the player usually starts, and which way they usually go.
pub fn usual_course(stack: [Parts]) -> Course {
  if stack.is_empty() { return Course { start: 0.0, is_clockwise: true } }
  Course {
    start: mean_point(stack.map(parts => polar(parts.course.start, 1.0))).angle(),
    is_clockwise: 2 * stack.count(parts => parts.course.is_clockwise) >= stack.size,
  }
}

// The habitual shape has every habit in it, and nothing else.
pub fn habitual_errors(tendencies: [Tendency], course: Course) -> List<F64> {
  var errors = List.filled(sample_count, 0.0)
  for tendency in tendencies {
    pull = tendency.habit else continue
    errors = plus(errors, errors_for(tendency.part, pull, course))
  }

  errors
}

// The guide goes in wherever the habit goes out, and by as much.
pub fn guide_errors(tendencies: [Tendency], course: Course) -> List<F64> {
  scaled(habitual_errors(tendencies, course), -1.0)
}
