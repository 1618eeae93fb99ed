// How hard the guide bends against each habit.
import json { Json }
import ./parts { Part }

pub const strongest = 200

// This is a percentage of the habit.
pub type Strength = Int where 0 <= it <= strongest

pub const first_strength: Strength = 100

pub data Strengths {
  oval: Strength = first_strength,
  triangle: Strength = first_strength,
  square: Strength = first_strength,
  spiral: Strength = first_strength,
}

pub Strengths is Json

pub fn Strengths.by(strength_for: fn(Part) -> Strength) -> Strengths {
  Strengths {
    oval: strength_for(:oval),
    triangle: strength_for(:triangle),
    square: strength_for(:square),
    spiral: strength_for(:spiral),
  }
}

// A tremor is never a habit, so nothing moves its strength.
pub fn Strengths.of(self, part: Part) -> Strength {
  match part {
    :oval => @oval
    :triangle => @triangle
    :square => @square
    :spiral => @spiral
    :tremor => first_strength
  }
}
