fn settle(edit spin: Spin, seconds_per_frame: F64) {
  for _ in 0..(2.0 / seconds_per_frame).to_int_clamped(0, 1000) { spin.advance(seconds_per_frame) }
  expect spin.is_at_rest()
}

test "a turn ends exactly upside down, on a fast screen or a slow one" {
  var spin = Spin()
  spin.turn_over()
  expect not spin.is_turned()
  settle(edit spin, each(0.004, 0.016, 0.05))
  expect spin.angle == 180.0 and spin.is_turned()
}

test "the card follows a pointer around its middle" {
  var spin = Spin()
  spin.drag(Point { x: 100, y: 0 }, Point { x: 100, y: 100 })
  expect spin.angle.is_near(45.0, 0.001)
}

test "a drag through the very middle doesn't whip the card around" {
  var spin = Spin()
  spin.drag(Point { x: -3, y: 1 }, Point { x: 3, y: 1 })
  expect spin.angle.abs() < 1.0
}

test "a nudge falls back, and a longer drag tips the card over" {
  (let_go_at, rest) =
    each((15.0, 0.0), (25.0, 180.0), (-25.0, -180.0), (190.0, 180.0), (210.0, 360.0))
  var spin = Spin { angle: let_go_at }
  spin.release(0.0)
  settle(edit spin, 0.016)
  expect spin.angle == rest
}

test "the card is set upright by the shortest way" {
  (from, rest) = each((170.0, 0.0), (200.0, 360.0), (-200.0, -360.0), (720.0, 720.0))
  var spin = Spin { angle: from }
  spin.turn_upright()
  settle(edit spin, 0.016)
  expect spin.angle == rest and not spin.is_turned()
}

expect Spin { angle: 180.0 }.scale_while_turning(490.0) == 1.0
expect Spin { angle: 90.0 }.scale_while_turning(490.0).is_near(0.7, 0.001)
