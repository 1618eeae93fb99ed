import ./rules/attempt { Attempt }
import ./rules/hand { Hand, wavy }

fn described(hand: Hand, part: Part) -> Text {
  attempt = Attempt.by(hand)
  describe_part(attempt.parts(), part, attempt.edge.gap)
}

test "every fault is put into words" {
  expect described(wavy(2, 0.1, toward: 90.0), :oval) == "stretches 10.0% toward 6 and 12 o’clock"
  expect described(wavy(2, 0.1, toward: -30.0), :oval) == "stretches 10.0% toward 2 and 8 o’clock"
  expect described(wavy(4, 0.05, toward: 30.0), :square) == "bulges 5.0% at 1, 4, 7 and 10 o’clock"
  expect described(Hand { drift: -0.08, sweep: -360.0 }, :spiral) == "winds inward by 8.0%"
  expect described(Hand { sweep: 336.0 }, :spiral) == "stops 24° short"
  expect described(wavy(6, 0.03), :tremor) == "shakes by about 2.1%"
  expect described(wavy(6, 0.03), :oval) == "none to speak of"
}
