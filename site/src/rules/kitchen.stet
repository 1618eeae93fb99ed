// What's kept between visits: the latest rotis, and the best score.
import json { Json }
import ./edge { Edge }
import ./habit { Guide, guide_of, has_any_habit, tendencies_of, usual_course }
import ./parts { Parts, split }
import ./score { Score, score_of }
import ./strength { Strengths }
import ./vote { stack_size }

// Rotis are numbered from 1, in the order that they were made.
pub data Roti { key number: Int, edge: Edge, is_guided: Bool }
pub Roti is Json

// Guided rotis have a stack of their own. Among the others they would hide the very habit that the
// guide was bent to cancel.
pub type Kitchen {
  pub readonly freehand: List<Roti> = [],
  pub readonly guided: List<Roti> = [],
  pub readonly made: Size = 0,
  pub readonly best: Score = 0,
}
  claim @freehand.size <= stack_size and @guided.size <= stack_size
  claim @freehand.all(roti => not roti.is_guided) and @guided.all(roti => roti.is_guided)

pub Kitchen is Json

pub fn Kitchen.new() -> Kitchen { Kitchen {} }

pub fn parts_of(stack: [Roti]) -> List<Parts> { stack.map(roti => split(roti.edge)) }

// There's a guide for as long as there's a habit.
pub fn Kitchen.guide(self) -> Guide? {
  stack = parts_of(@freehand)
  tendencies = tendencies_of(stack)
  if not has_any_habit(tendencies) { return none }
  guide_of(tendencies, usual_course(stack), Strengths {})
}

pub data GuideHasChanged {}

// `drawn_with` is the guide that the player saw, or none for a freehand roti. Another tab may have
// changed the guide since.
pub fn Kitchen.add(edit self, edge: Edge, drawn_with: Guide?) -> Roti {
  claim fails == (drawn_with is not none and drawn_with != (old self).guide())
  claim if fails { identical(self, old self) }
  claim if succeeds {
    identical(result, Roti { number: old @made + 1, edge, is_guided: drawn_with is not none })
      and @made == result.number
      and @best == max(old @best, score_of(edge))
  }

  claim if drawn_with is not none {
    identical(@freehand, old @freehand)
  } else {
    identical(@guided, old @guided)
  }

  claim if succeeds and result.is_guided { is_topped(old @guided, result, @guided) }
  claim if succeeds and not result.is_guided { is_topped(old @freehand, result, @freehand) }

  is_guided = drawn_with is not none
  if is_guided and drawn_with != @guide() { fail GuideHasChanged {} }
  @made += 1
  @best = max(@best, score_of(edge))
  roti = Roti { number: @made, edge, is_guided }
  edit stack = if is_guided { @guided } else { @freehand }
  if stack.size == stack_size { _ = stack.remove(0) }
  stack.push(roti)
  roti
}

// The new roti goes on top, and only a full stack loses one, from the bottom.
spec fn is_topped(before: [Roti], roti: Roti, after: [Roti]) -> Bool {
  identical(after, before[if before.size == 8 { 1 } else { 0 }..] + [roti])
}

// To the nearest point, or none for an empty stack.
pub fn average_score(stack: [Roti]) -> Int? {
  if stack.is_empty() { return none }
  (2 * stack.sum(roti => Int(score_of(roti.edge))) + stack.size) / (2 * stack.size)
}
