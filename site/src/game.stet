// The state of play, from the pointer going down to a roti on the board.
import ./motion { animate }
import ./rules/fit { Fit }
import ./rules/judge { judge }
import ./rules/lap { Refusal }
import ./rules/parts { split }
import ./rules/stroke { Spot }

const baking_time = 900ms

pub type Phase = waiting | rolling | refused(Refusal) | served

pub var phase = Phase.waiting
pub var spots: List<Spot> = []
pub var served: Fit? = none
pub var doneness = 1.0

pub live parts = @served.map(fit => split(fit.edge))

// Only the pointer that began a stroke can go on with it, so a stray finger does no harm.
var pointer: Int? = none

pub fn begin_stroke(by: Int, at: Spot) {
  if @pointer is some(other) and other != by { return }
  @pointer = by
  @spots = [at]
  @phase = :rolling
  bake.stop()
  @doneness = 1.0
}

pub fn extend_stroke(by: Int, more: [Spot]) {
  if @pointer == by { @spots.extend(more) }
}

pub fn end_stroke(by: Int, at: Spot) {
  if @pointer != by { return }
  @pointer = none
  @spots.push(at)
  @served = judge(@spots) catch why {
    @phase = :refused(why)
    return
  }

  @phase = :served
  bake()
}

action bake() {
  restart if running

  @doneness = 0.0
  await animate(baking_time, share => @doneness = share)
}

// A stroke that's interrupted is thrown away, and not judged. With no pointer, this is any stroke.
pub fn cancel_stroke(by: Int? = none) {
  if @pointer is none or (by is not none and @pointer != by) { return }
  @pointer = none
  @phase = :waiting
}
