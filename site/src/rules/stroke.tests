const corner: List<Spot> = [Spot { x: 30, y: -10 }, Spot { x: 50, y: 70 }, Spot { x: 10, y: 30 }]

test "a frame is as wide as the stroke's longer side" {
  expect frame_of(corner) == Frame { left: 10, top: -10, width: 80 }
}

test "a shape keeps the stroke's proportions" {
  expect shape_of(corner) == [(250_000, 0), (500_000, 1_000_000), (0, 500_000)]
}
