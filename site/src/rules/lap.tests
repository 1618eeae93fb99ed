// Goes ten degrees at a time from 0 to each of these stops in turn.
fn walk(stops: [Int]) -> List<Int> {
  var progress: List<Int> = [0], at = 0
  for stop in stops {
    while at != stop {
      at += (stop - at).clamp(-10, 10)
      progress.push(at)
    }
  }

  progress
}

test "one lap may fall a little short, or run a little over" {
  check_lap(walk([each(330, 360, 420)]))
  expect check_lap(walk([329])) fails Refusal.unfinished
  expect check_lap(walk([421])) fails Refusal.overshot
  expect check_lap(walk([720])) fails Refusal.overshot
  expect check_lap([0]) fails Refusal.unfinished
}

test "a small hook at either end is forgiven" {
  check_lap(walk([-30, 360, 330]))
  expect check_lap(walk([-31, 360])) fails Refusal.doubled_back
}

test "going too far and coming back isn't one lap" {
  expect check_lap(walk([540, 360])) fails Refusal.doubled_back
}

test "trembling on the spot doesn't add up to doubling back" {
  check_lap(walk([100, 90, 100, 90, 100, 90, 100, 90, 100, 90, 360]))
}

test "four corners aren't a lap, but nine steps are" {
  expect check_lap([0, 90, 180, 270, 360]) fails Refusal.skipped
  check_lap([0, 40, 80, 120, 160, 200, 240, 280, 320, 360])
}

test "one jump of 41 degrees spoils a lap, wherever it comes" {
  jump = each(1..=9)
  progress = List.filled_by(10, i => 40 * i + if i >= jump { 1 } else { 0 })
  expect check_lap(progress) fails Refusal.skipped
}
