// What's kept between visits: the latest rotis, and the best score.
import json { Json }
import ./edge { Edge }
import ./score { Score, score_of }
import ./vote { stack_size }

// Rotis are numbered from 1, in the order that they were made.
pub data Roti { key number: Int, edge: Edge, is_guided: Bool }
pub Roti is Json

// Guided rotis have a stack of their own. Among the others they would hide the very habit that the
// guide was bent to cancel.
pub type Kitchen {
  pub readonly freehand: List<Roti> = [],
  pub readonly guided: List<Roti> = [],
  pub readonly made: Size = 0,
  pub readonly best: Score = 0,
}
  claim @freehand.size <= stack_size and @guided.size <= stack_size
  claim @freehand.all(roti => not roti.is_guided) and @guided.all(roti => roti.is_guided)

pub Kitchen is Json

pub fn Kitchen.new() -> Kitchen { Kitchen {} }

pub fn Kitchen.add(edit self, edge: Edge, is_guided: Bool) -> Roti {
  claim identical(result, Roti { number: old @made + 1, edge, is_guided })
    and @made == result.number
  claim @best == max(old @best, score_of(edge))
  claim if is_guided {
    identical(@freehand, old @freehand)
  } else {
    identical(@guided, old @guided)
  }

  claim if is_guided {
    is_topped(old @guided, result, @guided)
  } else {
    is_topped(old @freehand, result, @freehand)
  }

  @made += 1
  @best = max(@best, score_of(edge))
  roti = Roti { number: @made, edge, is_guided }
  edit stack = if is_guided { @guided } else { @freehand }
  if stack.size == stack_size { _ = stack.remove(0) }
  stack.push(roti)
  roti
}

// The new roti goes on top, and only a full stack loses one, from the bottom.
spec fn is_topped(before: [Roti], roti: Roti, after: [Roti]) -> Bool {
  identical(after, before[if before.size == 8 { 1 } else { 0 }..] + [roti])
}

// To the nearest point, or none for an empty stack.
pub fn average_score(stack: [Roti]) -> Int? {
  if stack.is_empty() { return none }
  (2 * stack.sum(roti => Int(score_of(roti.edge))) + stack.size) / (2 * stack.size)
}
