import json
import ./attempt { Attempt }
import ./cook { add_freehand, add_guided, kitchen_of }
import ./hand { Hand, lumpy }

fn add_one(edit kitchen: Kitchen, hand: Hand, is_guided: Bool) -> Offer? {
  drawn_with = if is_guided { kitchen.guide() } else { none }
  add_with_offer(edit kitchen, Attempt.by(hand).edge, drawn_with).1
}

test "anywhere in two rounds, any roti but a round's eighth goes without a trace" {
  var kitchen = kitchen_of(lumpy(0.06))
  for guided in 0..=16 {
    saved = json.encode(kitchen)
    for is_guided in [false, true] {
      var slipped = copy kitchen
      offered = add_one(edit slipped, Hand {}, is_guided)
      expect (offered is none) == (is_guided and guided % 8 == 7)
      offer = offered else continue
      slipped = json.decode<Kitchen>(json.encode(slipped))
      offer.take_back(edit slipped)
      expect json.encode(slipped) == saved
    }

    add_guided(edit kitchen, 1, lumpy(0.03))
  }
}

type Since = taken_back | another_roti | started_over | replaced

test "an offer is refused once the kitchen has changed, even if another roti has its number" {
  var kitchen = Kitchen()
  offer = add_one(edit kitchen, lumpy(0.06), false) else panic("there's no offer")
  match each(Since.all) {
    :taken_back => offer.take_back(edit kitchen)
    :another_roti => add_freehand(edit kitchen, 1, lumpy(0.06))
    :started_over => kitchen = Kitchen()
    :replaced => {
      kitchen = Kitchen()
      add_freehand(edit kitchen, 1, lumpy(0.06, hour: 1))
    }
  }

  before = copy kitchen
  expect offer.take_back(edit kitchen) fails KitchenHasChanged {}
  expect kitchen == before
}
