// The player's rotis, which are kept in this browser.
import storage
import ./rules/edge { Edge }
import ./rules/guide { Guide, guide_of }
import ./rules/habit { has_any_habit, tendencies_of, usual_course }
import ./rules/kitchen { Kitchen, Roti, parts_of }
import ./rules/offer { KitchenHasChanged, Offer, add_with_offer }

// This isn't saved, so only the tab that drew a roti can take it back.
var offer: Offer? = none

pub live can_take_back = @offer is not none

live saved = storage.slot("kitchen", Kitchen(), on.outside_change: @offer = none)

pub live contents = @saved.value

live freehand_parts = parts_of(@contents.freehand)

pub live tendencies = tendencies_of(@freehand_parts)

pub live has_habit = has_any_habit(@tendencies)
pub live course = usual_course(@freehand_parts)
pub live guide = guide_of(@tendencies, @course, @contents.strengths)

pub fn keep(edge: Edge, drawn_with: Guide?) -> Roti {
  (roti, offered) = @saved.change(it => add_with_offer(edit it, edge, drawn_with))
  @offer = offered
  roti
}

// Returns false if the offer has ended, which this tab may only now find out.
pub fn take_back() -> Bool {
  offered = @offer.take() else return false
  @saved.change(it => offered.take_back(edit it)) catch KitchenHasChanged(_) { return false }
  true
}

pub fn empty() {
  @offer = none
  @saved.set(Kitchen())
}
