import ./hand { Hand, eared, spot_at }
import ./judge { judge }
import ./point { Point }
import ./score { score_of }

fn score(points: [Point]) -> Int { score_of(judge(points.map(spot_at)).edge) }

test "an ear that's drawn backward is refused, outward or inward, and so is a spike" {
  points = each(eared(100.0, 1.5, 80.0), eared(100.0, 0.5, 80.0), eared(90.0, 1.5, 90.0))
  expect score(points) fails _
}

test "an ear that's drawn forward is scored" { expect 67 <= score(eared(80.0, 1.5, 100.0)) <= 69 }

test "a slight ear, a retraced stretch and a tail cost nothing" {
  tailed = Hand {}.through([(0.0, 1.0), (360.0, 1.0), (360.0, 1.5)])
  expect score(each(eared(100.0, 1.05, 80.0), eared(100.0, 1.0, 80.0), tailed)) == 100
}
