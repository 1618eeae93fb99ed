// The board that the player draws on, and the words below it.
import browser
import ../game
import ../paint/bread { Loaf }
import ../paint/recipes { bread_for }
import ../paint/scene { Bake, Scene }
import ../pantry
import ../rules/edge { rim_of }
import ../rules/stroke { Spot, board_width, farthest }
import ../serving { Dish }
import ../words { advice_for, name_of }
import ./painting { Painting }
import ./round { Round }
import ./take_back { TakeBack }

const board_pixels = 1400

live scene: Scene = match game.phase {
  :waiting | :taken_back => :bare
  :rolling => :rolling(game.spots)
  :served => if serving.served is some(dish) { :baking(bake_of(dish)) } else { :bare }
  :refused(_) => :spoiled(game.spots)
}

fn bake_of(dish: Dish) -> Bake {
  (circle, seed) = match dish {
    :example(fit) => (fit.circle, 0)
    :own(roti, circle) => (circle, roti.number)
  }

  bread = serving.spotlight.map(bread_for) else :roti
  loaf = Loaf { bread, rim: rim_of(dish.edge().course, serving.shown_errors), seed }
  Bake { loaf, circle, doneness: serving.doneness }
}

// A pointer that's let go in another window may never be reported.
task cancel_when_left {
  loop {
    await Window.wait_for(["blur"])
    game.lose_all_pointers()
  }
}

fn spot_at(client_x: F64, client_y: F64, event: prelude.PointerEvent) -> Spot {
  scale = F64(board_width) / event.width
  Spot {
    x: ((client_x - event.client_x + event.x) * scale).to_int_clamped(-farthest, farthest),
    y: ((client_y - event.client_y + event.y) * scale).to_int_clamped(-farthest, farthest),
  }
}

fn spot_of(event: prelude.PointerEvent) -> Spot { spot_at(event.client_x, event.client_y, event) }

// A browser sends one move a frame, and packs the others into it. A quick loop needs them all.
fn spots_of(event: prelude.PointerEvent) -> List<Spot> {
  packed = packed_moves(event)
  if packed.is_empty() { return [spot_of(event)] }
  packed.map(move => spot_at(move.client_x, move.client_y, event))
}

// An older Safari can't unpack them, and nor can any browser on a page that isn't secure.
fn packed_moves(event: prelude.PointerEvent) -> List<browser.PointerEvent> {
  original = browser.event_of(event.handle)?.as<browser.PointerEvent>() else return []
  original.get_coalesced_events() catch _ { [] }
}

// Where the board is in the window, in pixels.
data Place { left: F64 = 0.0, top: F64 = 0.0, width: F64 = 0.0 }

var pressed_at = Place {}

fn press(event: prelude.PointerEvent) {
  @pressed_at = Place {
    left: event.client_x - event.x,
    top: event.client_y - event.y,
    width: event.width,
  }

  game.land(event.id, spot_of(event))
}

// A stroke is measured from the board, so any move of that would be blamed on the hand. It's held
// where it was pressed, since the page around it can change, even from another tab.
view Surface() {
  <div
    class="board"
    class.held={game.pointers.is_following_any()}
    style.--left="{@pressed_at.left}px"
    style.--top="{@pressed_at.top}px"
    style.--width="{@pressed_at.width}px"
    on.pointerdown={if event.button == 0 { press(event) }}
    on.pointermove={
      if game.pointers.is_following(event.id) { game.extend_stroke(event.id, spots_of(event)) }
    }
    on.pointerup={game.end_stroke(event.id, spot_of(event))}
    on.pointercancel={game.lose_pointer(event.id)}
    on.contextmenu.prevent={}
  >
    <Painting picture={:wood} pixels={board_pixels} aria-hidden="true"/>
    <Painting
      id="dough"
      picture={:scene(@scene)}
      pixels={board_pixels}
      role="img"
      aria-label="The board"
    />
    if game.is_guided and pantry.guide is some(guide) {
      <Painting
        id="guide"
        picture={:guide(rim_of(guide.course, guide.errors), game.middle)}
        pixels={board_pixels}
        role="img"
        aria-label="The bent guide"
      />
    }
    if game.phase is :waiting | :taken_back { <Invitation/> }
  </div>
}

pub view Board() {
  <section class="workbench" aria-label="Rolling board">
    <div class="room"><Surface/></div>
    // This gets the focus when a button in it goes.
    <div class="below" tabindex="-1">
      <p class="caption" role="status">
        match game.phase {
          :waiting | :rolling
            if game.is_guided => "Aim for the guide, and let your habit bend it back to round."
          :waiting | :rolling => "Press, go around once, and let go."
          :refused(why) => <strong class="refusal">{advice_for(why)}</strong>
          :taken_back => <strong class="taken-back">"Taken back."</strong>
          :served => match serving.spotlight {
            some(
              part
            ) => "{name_of(part)} alone, at its true size. Press it again for the whole roti."
            none => <Legend/>
          }
        }
      </p>
      <Round/>
      <TakeBack/>
    </div>
  </section>
}

view Invitation() {
  <p class="invitation" class.compact={game.is_guided}>
    if game.is_guided {
      "Start at the dot" <small>"and keep your usual speed"</small>
    } else {
      "Draw a circle" <small>"in one quick stroke"</small>
    }
  </p>
}

view Legend() {
  <span class="key circle">"Best-fitting circle"</span>
  <span class="key over">"Too much"</span>
  <span class="key under">"Too little"</span>
}
