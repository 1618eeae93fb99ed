// What makes each bread look like itself.
import browser
import math { tau }
import random { Rng }
import ../rules/parts { Part }
import ../rules/point { Point, polar }
import ./marks { Pen, fill, outline, trace, trace_rim }

pub table Bread | title: Str | middle: Str | rim: Str | char: Str | blisters: Int
    | blister_size: F64 {
  roti    | "Roti"    | "#f1d9a4" | "#dfb673" | "112 56 18"  | 80  | 0.1
  naan    | "Naan"    | "#fbeecb" | "#ecc98a" | "66 30 10"   | 30  | 0.2
  tikona  | "Tikona"  | "#f0c672" | "#d3933c" | "128 60 14"  | 44  | 0.14
  mughlai | "Mughlai" | "#eeb04e" | "#c4712a" | "120 48 10"  | 36  | 0.13
  lachha  | "Lachha"  | "#f6dc9c" | "#dfa855" | "140 72 20"  | 30  | 0.12
  papad   | "Papad"   | "#f6e592" | "#e3c35e" | "176 124 40" | 170 | 0.05
}

pub table bread_for(part: Part) -> Bread {
  :oval     => :naan
  :triangle => :tikona
  :square   => :mughlai
  :spiral   => :lachha
  :tremor   => :papad
}

pub fn paint_finish(pen: Pen, bread: Bread, rim: [Point], edit rng: Rng) {
  match bread {
    :roti => {}
    :naan => {
      sprinkle(pen, "#4f8a34", 22, 0.06, edit rng)
      sprinkle(pen, "#1c1410", 36, 0.028, edit rng)
    }
    :tikona => for share in [0.3, 0.54, 0.78] {
      trace_rim(pen, rim.map(point => point * share))
      crease(pen)
    }
    :mughlai => {
      fold_corners(pen, rim)
      sprinkle(pen, "#a8321c", 20, 0.036, edit rng)
    }
    :lachha => coil_layers(pen, rim)
    :papad => sprinkle(pen, "#2a1d12", 80, 0.022, edit rng)
  }
}

// This reaches past the circle, to cover a bread that does.
pub fn anywhere(edit rng: Rng) -> Point { polar(rng.float() * tau, 1.25 * rng.float().sqrt()) }

fn sprinkle(pen: Pen, color: Str, count: Int, size: F64, edit rng: Rng) {
  for _ in 0..count {
    seed = anywhere(edit rng)
    length = size * (0.5 + 0.6 * rng.float())
    pen.begin_path()
    pen.ellipse(seed.x, seed.y, length, length * 0.55, rng.float() * tau, 0, tau)
    fill(pen, color)
  }
}

// Marks the pen's path as a fold in the dough.
fn crease(pen: Pen) {
  outline(pen, "rgb(255 242 204 / 0.4)", 0.1)
  outline(pen, "rgb(130 66 16 / 0.16)", 0.06)
  outline(pen, "rgb(120 58 12 / 0.5)", 0.02)
}

// It's folded like an envelope, from its farthest corner.
fn fold_corners(pen: Pen, rim: [Point]) {
  corner = rim.max_by(point => point.length()) else return
  for across in [corner, Point { x: -corner.y, y: corner.x }] {
    trace(pen, [across, -across])
    crease(pen)
  }
}

// The coil winds out to whichever end of the rim is farther from the center.
fn coil_layers(pen: Pen, rim: [Point]) {
  turns = 5
  outward = if rim[0].length() < rim[rim.size - 1].length() { rim.list() } else { rim.reversed() }
  steps = turns * rim.size
  trace(
    pen,
    List.filled_by(steps, i => polar(outward[i % rim.size].angle(), 0.95 * F64(i) / F64(steps))),
  )
  crease(pen)
}
