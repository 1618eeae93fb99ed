// The roti that's being looked at, and which of its faults the board is showing.
import ./motion { animate }
import ./rules/fit { Fit }
import ./rules/kitchen { Roti }
import ./rules/parts { Part, plus, scaled, split }

const baking_time = 900ms
const morphing_time = 350ms

pub var served: Fit? = none

// This is none for the example, which is in no stack.
pub var number: Int? = none
pub var doneness = 1.0
pub var spotlight: Part? = none

// When the spotlight moves, the edge slides from these errors to its new ones.
var errors_before: List<F64> = []
var morph = 1.0

pub live parts = @served.map(fit => split(fit.edge))

live errors_after: List<F64> = match (@served, @parts, @spotlight) {
  (_, some(parts), some(part)) => parts.errors_of(part)
  (some(fit), _, _) => fit.edge.errors
  else => []
}

pub live shown_errors = if @morph == 1.0 {
  @errors_after
} else {
  plus(scaled(@errors_before, 1.0 - @morph), scaled(@errors_after, @morph))
}

// Its number isn't enough, since another tab can start over and use that again.
pub fn is_served(roti: Roti) -> Bool { @number == roti.number and @served?.edge == roti.edge }

pub fn serve(fit: Fit, roti_number: Int?) {
  settle()
  (@served, @number) = (fit, roti_number)
}

pub fn clear() {
  settle()
  (@served, @number) = (none, none)
}

// Goes straight to the whole roti, fully baked.
pub fn settle() {
  bake.stop()
  shine_on.stop()
  (@doneness, @morph, @spotlight) = (1.0, 1.0, none)
}

pub action bake() {
  restart if running

  @doneness = 0.0
  await animate(baking_time, share => @doneness = share)
}

// Shows one fault alone, or with none, the whole roti.
pub action shine_on(part: Part?) {
  restart if running

  if @served is none { return }
  @errors_before = @shown_errors
  @morph = 0.0
  @spotlight = part
  await animate(morphing_time, share => @morph = share)
}
