// Bakes any outline as a bread. The pen is at the bread's center, and its radius is 1.
import browser
import math { tau }
import random { Rng }
import ../rules/point { Point, polar }
import ./marks { Pen, fill, outline, smudge, trace_rim }
import ./recipes { Bread, anywhere, paint_finish }

// The seed places the blisters, so a bread looks the same each time that it's painted.
pub data Loaf { bread: Bread, rim: List<Point>, seed: Int }

const raw_dough = "246 231 200"

// `doneness` goes from 0, for raw dough, to 1.
pub fn paint_loaf(pen: Pen, loaf: Loaf, doneness: F64 = 1.0) {
  var rng = random.new(loaf.seed)
  paint_shadow(pen, loaf.rim)
  pen.save()
  trace_rim(pen, loaf.rim)
  pen.clip()
  paint_crust(pen, loaf, edit rng)
  paint_finish(pen, loaf.bread, loaf.rim, edit rng)
  for _ in 0..loaf.bread.blisters { paint_blister(pen, loaf.bread, doneness, edit rng) }
  paint_bran(pen, loaf.bread, edit rng)
  trace_rim(pen, loaf.rim)
  fill(pen, "rgb({raw_dough} / {(1.0 - doneness).powi(2)})")
  for layer in 1..=8 {
    outline(pen, "rgb({loaf.bread.char} / 0.03)", 0.003 * F64(layer * layer))
  }

  pen.restore()
}

// A canvas's own shadows ignore the pen's scale, so this stacks a few faint copies.
fn paint_shadow(pen: Pen, rim: [Point]) {
  for drop in [0.015, 0.03, 0.045] {
    trace_rim(pen, rim.map(point => point + Point { x: drop / 3.0, y: drop }))
    fill(pen, "rgb(10 5 0 / 0.16)")
  }
}

fn paint_crust(pen: Pen, loaf: Loaf, edit rng: Rng) {
  glow = pen.create_radial_gradient(-0.2, -0.25, 0.1, 0, 0, 1.1)
  glow.add_color_stop(0, loaf.bread.middle)
  glow.add_color_stop(1, loaf.bread.rim)
  pen.fill_style = glow
  pen.fill()
  for _ in 0..30 {
    (rgb, opacity) = if rng.chance(0.5) { ("255 248 226", 0.3) } else { ("196 128 48", 0.16) }
    smudge(pen, anywhere(edit rng), 0.12 + 0.22 * rng.float(), rgb, opacity)
  }
}

// A blister is a lit bubble with a few scorches on it, and each one browns in its own time.
fn paint_blister(pen: Pen, bread: Bread, doneness: F64, edit rng: Rng) {
  center = anywhere(edit rng)
  size = bread.blister_size * (0.25 + rng.float().powi(3))
  heat = (doneness * 2.0 - rng.float()).clamp(0.0, 1.0)
  smudge(pen, center - size * 0.5, size * 1.7, "255 250 232", 0.3 * heat)
  smudge(pen, center, size * 1.6, "190 116 40", 0.4 * heat)
  for _ in 0..5 {
    scorch = center + polar(rng.float() * tau, size * 0.55 * rng.float())
    smudge(pen, scorch, size * (0.25 + 0.4 * rng.float()), bread.char, 0.55 * heat)
  }
}

fn paint_bran(pen: Pen, bread: Bread, edit rng: Rng) {
  pen.begin_path()
  for _ in 0..500 {
    speck = anywhere(edit rng)
    pen.rect(speck.x, speck.y, 0.003 + 0.006 * rng.float(), 0.003 + 0.005 * rng.float())
  }

  fill(pen, "rgb({bread.char} / 0.22)")
}
