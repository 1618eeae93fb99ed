// The roti that's being looked at, and which of its faults the board is showing.
import ./motion { animate }
import ./rules/edge { Edge }
import ./rules/fit { Circle, Fit }
import ./rules/kitchen { Roti }
import ./rules/parts { Part, plus, scaled, split }

const baking_time = 900ms
const morphing_time = 350ms

// The example is in no stack. A player's own roti is served on the circle that it's to lie on.
pub type Dish = example(fit: Fit) | own(roti: Roti, circle: Circle)

pub fn Dish.edge(self) -> read Edge {
  match self {
    :example(fit) => fit.edge
    :own(roti, _) => roti.edge
  }
}

pub var served: Dish? = none
pub var doneness = 1.0
pub var spotlight: Part? = none

// When the spotlight moves, the edge slides from these errors to its new ones.
var errors_before: List<F64> = []
var morph = 1.0

pub live parts = @served.map(dish => split(dish.edge()))

live errors_after: List<F64> = match (@served, @parts, @spotlight) {
  (_, some(parts), some(part)) => parts.errors_of(part)
  (some(dish), _, _) => dish.edge().errors
  else => []
}

pub live shown_errors = if @morph == 1.0 {
  @errors_after
} else {
  plus(scaled(@errors_before, 1.0 - @morph), scaled(@errors_after, @morph))
}

pub fn is_served(roti: Roti) -> Bool { @served is some(:own(shown, _)) and shown.is_same_as(roti) }

pub fn serve(dish: Dish) {
  settle()
  @served = dish
}

pub fn clear() {
  settle()
  @served = none
}

// Goes straight to the whole roti, fully baked.
pub fn settle() {
  bake.stop()
  shine_on.stop()
  (@doneness, @morph, @spotlight) = (1.0, 1.0, none)
}

pub action bake() {
  restart if running

  @doneness = 0.0
  await animate(baking_time, share => @doneness = share)
}

// Shows one fault alone, or with none, the whole roti.
pub action shine_on(part: Part?) {
  restart if running

  if @served is none { return }
  @errors_before = @shown_errors
  @morph = 0.0
  @spotlight = part
  await animate(morphing_time, share => @morph = share)
}
