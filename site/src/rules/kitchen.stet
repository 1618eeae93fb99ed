// What's kept between visits: the latest rotis, the best score, and what the rounds have found.
import json { Json }
import ./edge { Edge }
import ./guide { Guide, reading_of }
import ./habit { tendency_of }
import ./parts { Part, Parts, split }
import ./report { Report, strengths_after, strengths_kept, verdicts_on }
import ./score { Score, score_of }
import ./strength { Strengths }
import ./vote { stack_size }

const reports_kept = 10

// Rotis are numbered from 1, in the order that they were made.
pub data Roti { key number: Int, edge: Edge, is_guided: Bool }
pub Roti is Json

// Its number isn't enough, since that's used again after taking back or starting over.
pub fn Roti.is_same_as(self, other: Roti) -> Bool {
  @number == other.number and @edge == other.edge
}

type Progress = Int where 0 <= it < stack_size

// Guided rotis have a stack of their own. Among the others they would hide the very habit that the
// guide was bent to cancel.
pub type Kitchen {
  pub readonly freehand: List<Roti> = [],
  pub readonly guided: List<Roti> = [],
  pub readonly made: Size = 0,
  pub readonly best: Score = 0,
  // How many rotis this round has so far. At 0, any guided ones are left from before it.
  pub readonly rolled: Progress = 0,
  pub readonly strengths: Strengths = Strengths {},
  pub readonly reports: List<Report> = [],
}
  claim @freehand.size <= stack_size and @guided.size <= stack_size
  claim @freehand.all(roti => not roti.is_guided) and @guided.all(roti => roti.is_guided)
  claim @reports.size <= reports_kept
  // A round that's under way has the guided stack to itself, and its rotis are the very latest.
  claim @rolled == 0 or @guided.size == @rolled
  claim every i in 0..@rolled { @guided[i].number == @made - @rolled + 1 + i }
  // No roti is in two reports, or in a report and the round that's under way.
  // allow(slow-guard): there are at most ten.
  claim every later in 0..@reports.size {
    every earlier in 0..later { @reports[earlier].last_roti + 8 <= @reports[later].last_roti }
  }
  claim @reports.all(report => report.last_roti + @rolled <= @made)

pub Kitchen is Json

pub fn Kitchen.new() -> Kitchen { Kitchen {} }

pub fn parts_of(stack: [Roti]) -> List<Parts> { stack.map(roti => split(roti.edge)) }

// There's a guide for as long as there's a habit.
pub fn Kitchen.guide(self) -> Guide? { reading_of(parts_of(@freehand), @strengths).guide }

// The number of the round that's being played, or will be next.
pub fn Kitchen.round(self) -> Size { (@reports.last()?.round else 0) + 1 }

// The number of the round that the latest roti finished, if it finished one.
pub fn Kitchen.round_just_over(self) -> Size? {
  report = try @reports.last()
  if report.last_roti == @made { report.round } else { none }
}

pub data GuideHasChanged {}

// `drawn_with` is the guide that the player saw, or none for a freehand roti. Another tab may have
// changed the guide since, so this fails unless it's exactly equal to the kitchen's own, at every
// sample. It therefore has to come from `reading_of` too, and can't be worked out another way.
pub fn Kitchen.add(edit self, edge: Edge, drawn_with: Guide?) -> Roti {
  claim fails == (drawn_with is not none and drawn_with != (old self).guide())
  claim if fails { identical(self, old self) }
  claim if succeeds {
    identical(result, Roti { number: old @made + 1, edge, is_guided: drawn_with is not none })
      and @made == result.number
      and @best == max(old @best, score_of(edge))
  }

  claim if drawn_with is not none {
    identical(@freehand, old @freehand)
  } else {
    identical(@guided, old @guided)
  }

  claim if succeeds and not result.is_guided { is_topped(old @freehand, result, @freehand) }

  // A round's first roti clears the guided stack, and a freehand roti ends the round.
  claim if succeeds and result.is_guided {
    is_topped(old @guided[..old @rolled], result, @guided) and @rolled == (old @rolled + 1) % 8
  }

  claim if drawn_with is none { @rolled == 0 }

  // The guide holds still for as long as a round goes on, so all of its rotis have the same one.
  claim if @rolled > 0 {
    identical(@freehand, old @freehand) and @strengths == old @strengths
  }

  // Only a round's eighth roti brings a report, and none that's kept is ever changed.
  spec ends_round = drawn_with is not none and old @rolled == 7
  claim if succeeds and ends_round {
    is_reported(old self, self) and @round() == (old self).round() + 1
  } else {
    identical(@reports, old @reports)
  }

  // A guided roti changes a strength only as a round ends, for a fault that's a habit in it.
  claim if drawn_with is not none {
    every part: Part {
      @strengths.of(part) == (old @strengths).of(part) or (ends_round and has_habit(@guided, part))
    }
  }

  // A strength lasts while its fault stays a freehand habit, and no longer.
  claim if drawn_with is none {
    every part: Part {
      @strengths.of(part)
        == if has_habit(@freehand, part) { (old @strengths).of(part) } else { 100 }
    }
  }

  is_guided = drawn_with is not none
  if is_guided and drawn_with != @guide() { fail GuideHasChanged {} }
  round = @round()
  @made += 1
  @best = max(@best, score_of(edge))
  roti = Roti { number: @made, edge, is_guided }
  if not is_guided {
    push_keeping(edit @freehand, roti, stack_size)
    @rolled = 0
    @strengths = strengths_kept(parts_of(@freehand), @strengths)
    return roti
  }

  if @rolled == 0 { @guided.clear() }
  @guided.push(roti)
  @rolled = @guided.size % stack_size
  if @guided.size == stack_size {
    report = report_on(round, @guided, @freehand, @strengths)
    @strengths = strengths_after(report.verdicts, @strengths)
    push_keeping(edit @reports, report, reports_kept)
  }

  roti
}

// Only a list that's full loses an item, which is its oldest.
fn push_keeping<T>(edit items: List<T>, take item: T, most: Int) {
  if items.size == most { _ = items.remove(0) }
  items.push(item)
}

// The new roti goes on top, and only a full stack loses one, from the bottom.
spec fn is_topped(before: [Roti], roti: Roti, after: [Roti]) -> Bool {
  identical(after, before[if before.size == 8 { 1 } else { 0 }..] + [roti])
}

spec fn has_habit(stack: [Roti], part: Part) -> Bool {
  tendency_of(parts_of(stack), part).habit is not none
}

// There's one new report, which is about the eight guided rotis, and the strengths are as it says.
// Only the oldest of ten makes way for it.
spec fn is_reported(was: Kitchen, now: Kitchen) -> Bool {
  report = now.reports.last() else return false
  identical(now.reports, was.reports[if was.reports.size == 10 { 1 } else { 0 }..] + [report])
    and now.guided.size == 8
    and (every i, roti in now.guided { roti.number == report.last_roti - 7 + i })
    and report.average == average_score(now.guided)
    and report.freehand_average == average_score(now.freehand)
    and report.verdicts == verdicts_on(parts_of(now.guided), parts_of(now.freehand), was.strengths)
    and report.verdicts.all(verdict => now.strengths.of(verdict.part) == verdict.after)
}

fn report_on(round: Size, guided: [Roti], freehand: [Roti], strengths: Strengths) -> Report {
  require guided.size == stack_size

  Report {
    round,
    last_roti: guided[stack_size - 1].number,
    verdicts: verdicts_on(parts_of(guided), parts_of(freehand), strengths),
    average: average_score(guided) else panic("a round has rotis"),
    freehand_average: average_score(freehand) else panic("a guide comes from a full stack"),
  }
}

// To the nearest point, or none for an empty stack.
pub fn average_score(stack: [Roti]) -> Int? {
  if stack.is_empty() { return none }
  (2 * stack.sum(roti => Int(score_of(roti.edge))) + stack.size) / (2 * stack.size)
}
