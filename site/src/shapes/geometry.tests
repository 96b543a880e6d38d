test "a stroke's points are evenly spaced, even around a corner" {
  stroke = Stroke.along([Point { x: 0, y: 0 }, Point { x: 50, y: 0 }, Point { x: 50, y: 100 }])
  expect stroke.points.size == 16
  expect stroke.points[3].distance(Point { x: 30, y: 0 }) < 0.001
  expect stroke.points[7].distance(Point { x: 50, y: 20 }) < 0.001
  expect stroke.points[15].distance(Point { x: 50, y: 100 }) < 0.001
  expect stroke.length().is_near(150.0, 0.001)
}

test "a half turn is a rotation, and not a reflection" {
  strokes = [Stroke { points: [Point { x: 10, y: 20 }, Point { x: 40, y: -5 }], weight: 0.5 }]
  expect turn(strokes)
    == [Stroke { points: [Point { x: -10, y: -20 }, Point { x: -40, y: 5 }], weight: 0.5 }]
  expect Span.of(center(strokes)) == Span { left: -15, right: 15 }
}
