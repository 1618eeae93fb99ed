// The state of play, from the pointer going down to a roti on the board.
import ./example { example_fit, example_stroke }
import ./motion { animate }
import ./pantry
import ./rules/edge { Edge }
import ./rules/fit { Circle }
import ./rules/judge { judge }
import ./rules/kitchen { GuideHasChanged, Roti }
import ./rules/lap { Refusal }
import ./rules/offer { might_have_been_taken_back }
import ./rules/parts { Part }
import ./rules/point { Point }
import ./rules/pointers { Pointers }
import ./rules/stroke { Spot }
import ./serving

// The guide is drawn here, and so is a roti that's brought back from the stack.
pub const middle = Circle { center: Point { x: 50_000.0, y: 50_000.0 }, radius: 30_000.0 }

const demonstration_time = 1400ms

pub type Phase = waiting | rolling | refused(Refusal) | served | taken_back

pub var phase = Phase.waiting
pub var spots: List<Spot> = []
pub var is_guided = false

// Whatever has happened, no roti's score is shown beside a refused stroke.
tested claim if @phase is :refused(_) { serving.served is none }

pub var pointers = Pointers()

// No line shows until the pointer moves, since it may only be a thumb that has come to rest.
pub fn land(by: Int, at: Spot) {
  // If it's already down, it was let go unseen.
  lose_pointer(by)
  if demonstrate.running { cancel_stroke() }
  @pointers.land(by, at)
}

pub fn extend_stroke(by: Int, more: [Spot]) {
  @pointers.move(by, more)
  if @pointers.drawer == by and @pointers.trail_of(by) is some(trail) { show_stroke(trail) }
}

fn show_stroke(stroke: [Spot]) {
  @spots = stroke
  @phase = :rolling
  serving.settle()
}

pub fn end_stroke(by: Int, at: Spot) {
  // The example counts too, but it isn't the player's.
  claim never uses example_stroke

  @pointers.move(by, [at])
  show_stroke(@pointers.lift(by) else return)
  fitted = judge(@spots) catch why {
    @phase = :refused(why)
    serving.clear()
    return
  }

  roti = keep(fitted.edge) catch GuideHasChanged(_) {
    @phase = :waiting
    return
  }

  @phase = :served
  serving.serve(:own(roti, fitted.circle))
  serving.bake()
}

// A stroke whose guide has only just gone mustn't be stacked as freehand.
fn keep(edge: Edge) -> Roti {
  if not @is_guided { return pantry.keep(edge, none) }
  pantry.keep(edge, pantry.guide else fail GuideHasChanged {})
}

// A stroke that's interrupted is thrown away, and not judged.
pub fn cancel_stroke() {
  @pointers.ignore_all()
  if @phase != :rolling { return }
  demonstrate.stop()
  @phase = :waiting
}

// This pointer has gone without being let go.
pub fn lose_pointer(by: Int) {
  if @pointers.drawer == by { cancel_stroke() }
  _ = @pointers.lift(by)
}

pub fn lose_all_pointers() {
  cancel_stroke()
  @pointers = Pointers()
}

// Rolls the example as a player would.
pub action demonstrate() {
  restart if running

  whole = example_stroke()
  serving.clear()
  @pointers.ignore_all()
  (@spots, @phase) = ([], :rolling)
  await animate(demonstration_time, share => {
    @spots = whole[..(share * F64(whole.size)).to_int_clamped(0, whole.size)]
  })

  @phase = :served
  serving.serve(:example(example_fit()))
  serving.bake()
}

// Puts one fault on the board, or takes it off again. With no roti served, it's the example's.
pub fn toggle_spotlight(part: Part) {
  cancel_stroke()
  if serving.served is none { serving.serve(:example(example_fit())) }
  @phase = :served
  serving.shine_on(if serving.spotlight == part { none } else { some(part) })
}

pub fn look_back_at(roti: Roti) {
  cancel_stroke()
  @phase = :served
  serving.serve(:own(roti, middle))
}

// Drops any stroke that's under way, and any roti that's being looked at.
fn clear_board() {
  cancel_stroke()
  @phase = :waiting
  serving.clear()
}

// No stroke may be partly guided, and no roti may hide the guide.
pub fn set_guided(is_on: Bool) {
  clear_board()
  @is_guided = is_on
}

// Another tab can roll the habit away, and then there's no guide to follow.
task drop_guide_with_habit {
  run while @is_guided and not pantry.has_habit

  set_guided(false)
}

// Another tab can also bend the guide anew, and no stroke is drawn with two guides.
task drop_stroke_with_guide {
  restart on pantry.guide

  if @is_guided { cancel_stroke() }
}

pub fn take_back() {
  if not pantry.take_back() { return }
  clear_board()
  if not pantry.has_habit { @is_guided = false }
  @phase = :taken_back
}

var last_seen = pantry.contents

// Another tab can take back the very roti that this one is showing, even while this one is away.
task drop_roti_when_taken_back {
  restart on pantry.contents

  if serving.served is some(:own(roti, _))
      and might_have_been_taken_back(roti, @last_seen, pantry.contents) {
    serving.clear()
    if @phase == :served { @phase = :waiting }
  }

  @last_seen = pantry.contents
}

pub fn start_over() {
  clear_board()
  @is_guided = false
  pantry.empty()
}
