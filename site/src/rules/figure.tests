import ./vector { xy }

fn part(take corners: List<Vector>, radius: F64) -> Part {
  Part { corners, radius, finish: :metal }
}

test "one corner makes a disc" {
  disc = part([xy(10, 10)], 5)
  expect disc.covers(xy(10, 10)) and disc.covers(xy(13, 14))
  expect not disc.covers(xy(14, 14))
}

test "two corners make a rod with round ends" {
  rod = part([xy(0, 0), xy(0, 40)], 5)
  expect rod.covers(xy(-5, 20)) and rod.covers(xy(0, 45))
  expect not rod.covers(xy(-6, 20)) and not rod.covers(xy(4, 44))
}

test "a polygon covers its inside and its padding, but not a notch" {
  arrow = part([xy(0, 0), xy(100, 50), xy(0, 100), xy(40, 50)], 2)
  expect arrow.covers(xy(60, 50)) and arrow.covers(xy(101, 50))
  expect not arrow.covers(xy(20, 50)) and not arrow.covers(xy(103, 50))
}

test "a figure covers just what its parts do" (corners: List<(i8, i8)>, radius: u8, x: i8, y: i8) {
  only = part(corners.map(((a, b)) => xy(F64(a), F64(b))), F64(radius) / 8.0 + 0.01)
  point = xy(F64(x), F64(y))
  expect Figure(xy(7, -3), [only]).covers(point) == only.covers(point)
}
