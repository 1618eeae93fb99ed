// What the rules make of a pretend stroke, for tests.
import ./edge { Edge }
import ./habit { tendency_of }
import ./hand { Hand, spot_at }
import ./judge { judge }
import ./parts { Part, Parts, size_of, split }
import ./point { Point }
import ./score { costs_of, score_of }
import ./stroke { Spot }

// A stroke that has counted. Making one fails with a Refusal if it doesn't.
pub data Attempt { edge: Edge }

pub fn Attempt.new(stroke: [Spot]) -> Attempt { Attempt { edge: judge(stroke).edge } }
pub fn Attempt.by(hand: Hand) -> Attempt { Attempt(hand.stroke()) }
pub fn Attempt.along(points: [Point]) -> Attempt { Attempt(points.map(spot_at)) }

pub fn Attempt.score(self) -> Int { score_of(@edge) }

// The score before it's rounded.
pub fn Attempt.exact_score(self) -> F64 { 100.0 - 500.0 * size_of(@edge.errors) }

pub fn Attempt.parts(self) -> Parts { split(@edge) }
pub fn Attempt.costs(self) -> List<Int> { costs_of(@parts(), @score()) }

// A full stack of attempts just like this one, and the habits that it would show.
pub fn Attempt.stack(self) -> List<Parts> { List.filled(8, @parts()) }
pub fn Attempt.habits(self) -> List<Part> { habits_in(@stack()) }

pub fn stack_of(hands: [Hand]) -> List<Parts> { hands.map(hand => Attempt.by(hand).parts()) }

pub fn habits_in(stack: [Parts]) -> List<Part> {
  Part.all.filter(part => tendency_of(stack, part).habit is not none)
}
