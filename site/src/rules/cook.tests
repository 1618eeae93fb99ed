// A pretend cook for tests, who fills a kitchen with a hand's rotis, and has old saves to open.
import json
import ./attempt { Attempt }
import ./hand { Hand, lumpy }
import ./kitchen { Kitchen }

pub fn add_freehand(edit kitchen: Kitchen, count: Int, hand: Hand) {
  edge = Attempt.by(hand.finely()).edge
  for _ in 0..count { _ = kitchen.add(edge, none) }
}

pub fn add_guided(edit kitchen: Kitchen, count: Int, hand: Hand) {
  edge = Attempt.by(hand.finely()).edge
  for _ in 0..count {
    _ = kitchen.add(edge, kitchen.guide() else panic("there's no guide"))
  }
}

// A player whose eight freehand rotis are all alike.
pub fn kitchen_of(hand: Hand) -> Kitchen {
  var kitchen = Kitchen()
  add_freehand(edit kitchen, 8, hand)
  kitchen
}

// No edge had `allows_for_shake` when either of the saves below was written.
fn with_old_edges(saved: Str) -> Text {
  older = saved.replace(`,"allows_for_shake":true`, "")
  expect not older.contains("allows_for_shake")
  older
}

// What the page saved before it had rounds, after eight freehand rotis and five guided ones.
pub fn saved_before_rounds() -> Text {
  rotis = List.filled_by(13, i => {
    hand = lumpy(if i < 8 { 0.06 } else { 0.03 })
    edge = with_old_edges(json.encode(Attempt.by(hand.finely()).edge))
    `{"number":` + "{i + 1}" + `,"edge":` + edge + `,"is_guided":` + "{i >= 8}}"
  })

  (freehand, guided) = (rotis[..8].join(","), rotis[8..].join(","))
  `{"freehand":[` + freehand + `],"guided":[` + guided + `],"made":13,"best":89}`
}

// What the page saved before it allowed for a shake, after eight freehand rotis.
pub fn saved_before_shakes(hand: Hand) -> Text { with_old_edges(json.encode(kitchen_of(hand))) }
