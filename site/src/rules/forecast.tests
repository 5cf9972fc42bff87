fn drop_at(x: i16, y: i16, lands: Int = 300, stroke: Int = 0) -> Drop {
  Drop { x, y, spread: 10, load: :rain(10), born: 0, lands, stroke }
}

test "the next landing ignores rain that's elsewhere" {
  sky = [drop_at(100, 100, lands: 90), drop_at(110, 100, lands: 70), drop_at(500, 100, lands: 10)]
  expect next_landing(sky, xy(100, 100), 50) == 70
  expect next_landing(sky, xy(300, 100), 50) is none
}

test "an earlier stroke wins over a nearer and heavier one" {
  sky = [drop_at(100, 100, stroke: 9), drop_at(105, 100, stroke: 9), drop_at(900, 500, stroke: 2)]
  expect best_spot(sky, 0, xy(100, 100), 6, []) == xy(900, 500)
  expect best_spot([], 0, xy(100, 100), 6, []) is none
}

test "a probe picks a spot of its own, if it can get there in time" {
  sky = [drop_at(100, 100), drop_at(900, 100)]
  expect best_spot(sky, 0, xy(100, 0), 6, [xy(110, 100)]) == xy(900, 100)
  expect best_spot(sky, 150, xy(100, 0), 6, [xy(110, 100)]) == xy(100, 100)
}
