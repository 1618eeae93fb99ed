// Decides which of the pointers on the board is drawing. A thumb or a palm often lands first, so
// the stroke goes to the first pointer that moves, and not to the first that lands.
import ./stroke { Spot, board_width }

// A pointer takes the stroke once it gets this far from where it landed.
const shortest_slide = board_width / 20

pub type Pointers {
  down: Set<Int> = Set(),
  // Where each pointer has been since it landed. One that's being ignored has no trail.
  trails: Map<Int, List<Spot>> = Map(),
  pub readonly drawer: Int? = none,
}
  claim every id, trail in @trails { @down.has(id) and not trail.is_empty() }
  // While there's a stroke, every other pointer is ignored.
  claim if @drawer is some(drawer) {
    @trails.has(drawer) and every id, _ in @trails { id == drawer }
  }
  // Until there is, no pointer has been passed over.
  claim if @drawer is none {
    every _, trail in @trails { not has_slid(trail) }
  }

// This spells out its own number, so that a slip in the constant can't change it too.
spec fn has_slid(trail: [Spot]) -> Bool {
  any spot in trail { squared_distance(trail[0], spot) >= 5000 * 5000 }
}

fn squared_distance(a: Spot, b: Spot) -> Int {
  (a.x - b.x) * (a.x - b.x) + (a.y - b.y) * (a.y - b.y)
}

pub fn Pointers.new() -> Pointers { Pointers {} }

pub fn Pointers.is_following(self, id: Int) -> Bool { @trails.has(id) }

pub fn Pointers.is_following_any(self) -> Bool { not @trails.is_empty() }

pub fn Pointers.trail_of(self, id: Int) -> read List<Spot>? { @trails.get(id) }

pub fn Pointers.land(edit self, id: Int, at: Spot) {
  require @drawer != id
  claim @drawer == old @drawer
  claim every other: Int { @down.has(other) == (other == id or old @down.has(other)) }
  claim every other, trail in old @trails { other == id or @trails.get(other) == trail }
  claim if @drawer is none { @trails.get(id) == some([at]) }

  @down.add(id)
  if @drawer is none { @trails[id] = [at] }
}

pub fn Pointers.move(edit self, id: Int, more: [Spot]) {
  claim identical(@down, old @down)

  // An ignored pointer changes nothing. Any other keeps its trail, and draws once it has slid.
  claim if (old @trails).get(id) is some(trail) {
    @trails.get(id) == trail + more
      and @drawer == if old @drawer is not none or has_slid(trail + more) { some(id) } else { none }
  } else {
    identical(self, old self)
  }

  edit trail = @trails.get(id) else return
  landing = trail[0]
  trail.extend(more)
  if @drawer is none
      and more.any(spot => squared_distance(landing, spot) >= shortest_slide.pow(2)) {
    @drawer = id
    @trails.retain((other, _) => other == id)
  }
}

// Returns what there is to judge, which is the stroke, or a tap with no other pointer down.
pub fn Pointers.lift(edit self, id: Int) -> List<Spot>? {
  claim result == if old @drawer == id or @down.is_empty() { (old @trails).get(id) } else { none }
  claim @drawer == if old @drawer == id { none } else { old @drawer }
  claim every other: Int { @down.has(other) == (other != id and old @down.has(other)) }
  claim every other, trail in old @trails { other == id or @trails.get(other) == trail }

  _ = @down.swap_remove(id)
  trail = @trails.swap_remove(id)
  if @drawer == id {
    @drawer = none
    return trail
  }

  if @down.is_empty() { trail } else { none }
}

// Ignores every pointer that's down, until it lifts.
pub fn Pointers.ignore_all(edit self) {
  claim @trails.is_empty() and identical(@down, old @down)

  (@trails, @drawer) = (Map(), none)
}
