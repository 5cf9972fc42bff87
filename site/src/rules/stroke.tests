import ./vector { xy }

test "the opening stroke pays no heed to a hand, and ends by itself after 70 ticks" {
  var stroke = Stroke.opening(Cloud(opening.brush, 0, 1))
  expect not stroke.is_by_hand() and stroke.move_to(xy(500, 300), 0).is_empty()
  expect stroke.pass_tick(0) is some(drops) and not drops.is_empty()
  for tick in 1..=70 { expect stroke.pass_tick(tick) is not none }
  expect stroke.pass_tick(71) is none
}
