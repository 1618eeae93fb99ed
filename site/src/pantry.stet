// The player's rotis, which are kept in this browser.
import storage
import ./rules/edge { Edge }
import ./rules/guide { Guide, reading_of }
import ./rules/kitchen { Kitchen, Roti, parts_of }
import ./rules/offer { KitchenHasChanged, Offer, add_with_offer }

// This isn't saved, so only the tab that drew a roti can take it back.
var offer: Offer? = none

pub live can_take_back = @offer is not none

live saved = storage.slot("kitchen", Kitchen(), on.outside_change: @offer = none)

pub live contents = @saved.value

// These seldom change for a guided roti, and the stack is read again only when they do.
live freehand = @contents.freehand
live strengths = @contents.strengths

live freehand_parts = parts_of(@freehand)
live reading = reading_of(@freehand_parts, @strengths)

pub live tendencies = @reading.tendencies

// This is `Kitchen.guide`, which a guided roti has to come with, or `Kitchen.add` refuses it.
pub live guide = @reading.guide
pub live has_habit = @guide is not none

pub fn keep(edge: Edge, drawn_with: Guide?) -> Roti {
  (roti, offered) = @saved.change(it => add_with_offer(edit it, edge, drawn_with))
  @offer = offered
  roti
}

// Returns false if the offer has ended, which this tab may only now find out.
pub fn take_back() -> Bool {
  offered = @offer.take() else return false
  @saved.change(it => offered.take_back(edit it)) catch KitchenHasChanged(_) { return false }
  true
}

pub fn empty() {
  @offer = none
  @saved.set(Kitchen())
}
