// The offer to take back the latest roti.
import ./edge { Edge }
import ./guide { Guide }
import ./kitchen { Kitchen, Roti }

// The whole kitchen is remembered, so that nothing the roti changed can be overlooked.
pub type Offer { before: Kitchen, after: Kitchen }
  // The two are one roti apart, and have the same reports.
  claim @after.made == @before.made + 1 and identical(@after.reports, @before.reports)
  claim keeps_all_but(@after.made, @after.freehand, @before.freehand)
  claim keeps_all_but(@after.made, @after.guided, @before.guided)

// Stacks a roti, and offers to take it back unless it ends a round. That would withdraw a report
// that's kept, and the next roti would put the other seven in a second one.
pub fn add_with_offer(edit kitchen: Kitchen, edge: Edge, drawn_with: Guide?) -> (Roti, Offer?) {
  spec ends_round = drawn_with is not none and old kitchen.rolled == 7
  claim if succeeds { (result.1 is none) == ends_round }
  claim if succeeds and result.1 is some(offer) {
    identical(offer.before, old kitchen)
      and identical(offer.after, kitchen)
      and offer.after.made == result.0.number
  }

  before = copy kitchen
  roti = kitchen.add(edge, drawn_with)
  if kitchen.round() != before.round() { return (roti, none) }
  (roti, Offer { before, after: kitchen })
}

pub data KitchenHasChanged {}

// Another tab may have changed the kitchen since the offer was made, without this one hearing.
pub fn Offer.take_back(self, edit kitchen: Kitchen) {
  claim succeeds == (old kitchen == @after)
  claim identical(kitchen, if succeeds { @before } else { old kitchen })

  // Whatever the kitchen has come to, it loses no other roti, and its reports stay as they are.
  claim keeps_all_but(@after.made, old kitchen.freehand, kitchen.freehand)
  claim keeps_all_but(@after.made, old kitchen.guided, kitchen.guided)
  claim kitchen.reports == old kitchen.reports

  if kitchen != @after { fail KitchenHasChanged {} }
  kitchen = @before
}

// Taking back leaves no trace, so a tab can only compare the kitchen that it last saw with the one
// that it finds, however much happened in between. In doubt, this says yes.
pub fn might_have_been_taken_back(roti: Roti, was: Kitchen, now: Kitchen) -> Bool {
  // Nothing up to the end of a report can be taken back.
  if is_stacked(roti, now) or was.round_just_over() is not none { return false }

  // No roti can be taken back while a later one stands.
  latest = roti_numbered(was.made, was) else return false
  not is_stacked(latest, now)
}

fn is_stacked(roti: Roti, kitchen: Kitchen) -> Bool {
  roti_numbered(roti.number, kitchen) is some(stacked) and stacked.is_same_as(roti)
}

fn roti_numbered(number: Int, kitchen: Kitchen) -> read Roti? {
  if kitchen.freehand.first_where(roti => roti.number == number) is some(roti) { return roti }
  kitchen.guided.first_where(roti => roti.number == number)
}

// Every other roti is still there, edge and all. A float that's equal needn't be identical, nor the
// other way around.
spec fn keeps_all_but(number: Int, was: [Roti], now: [Roti]) -> Bool {
  every roti in was {
    roti.number == number or (any kept in now { identical(kept, roti) or kept == roti })
  }
}
