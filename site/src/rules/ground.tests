import ./figure { Part }
import ./scenes { drop_at, wet_ground }

fn disc(center: Vector, radius: F64) -> Figure {
  Figure(center, [Part { corners: [center], radius, finish: :metal }])
}

// This is the hollow at (82, 42).
const target = 10 * 140 + 10

test "a drop is deepest in its middle" {
  var ground = Ground()
  ground.catch_drop(drop_at(82, 42), [])
  expect ground.levels[target] == 100
  expect ground.levels.filter(level => level > 0) == [36, 68, 68, 36, 100, 36, 68, 68, 36]
}

test "rain builds up into a lake, and stops at the brim" {
  var ground = Ground()
  ground.catch_drop(drop_at(82, 42), [])
  expect not ground.is_lake_at(xy(82, 42))
  ground.catch_drop(drop_at(82, 42), [])
  expect ground.levels[target] == 200 and ground.is_lake_at(xy(82, 42))
  ground.catch_drop(drop_at(82, 42), [])
  expect ground.levels[target] == 255
}

test "a figure blocks only the part of a drop that it covers" {
  var ground = Ground()
  ground.catch_drop(drop_at(82, 42), [disc(xy(82, 42), 6)])
  expect ground.levels.filter(level => level > 0) == [36, 36, 36, 36]
}

test "a drop at the edge doesn't wrap round to the other side" {
  (x, y) = (i16(each(-5, 0, 1119, 1125)), i16(each(-5, 300, 605)))
  var ground = Ground()
  ground.catch_drop(drop_at(x, y, spread: 30), [])
  expect not ground.is_dry()
  for hollow, level in ground.levels {
    if level > 0 {
      expect center_of(hollow).distance_to(xy(F64(x), F64(y))) < 30.0
    }
  }
}

test "a glint dries to exactly its tone, right to its rim, and leaves a paler hollow alone" {
  (level, left) = each((255, 75), (76, 75), (75, 75), (74, 74), (0, 0))
  var ground = wet_ground(u8(level))
  glint = drop_at(82, 42, load: :light(75))
  ground.catch_light([glint, glint], [])
  expect ground.levels[target] == left
  expect ground.levels.filter(other => other != level)
    == List.filled(if left < level { 9 } else { 0 }, u8(75))
}

test "a figure's shade keeps all its rain" {
  var ground = wet_ground(200)
  ground.catch_light([drop_at(82, 42, load: :light(20))], [disc(xy(82, 42), 6)])
  expect ground.levels[target] == 200
  expect ground.levels.filter(level => level != 200) == [20, 20, 20, 20]
}

test "two dryings leave the lesser amount, and rain goes on top of a drying" {
  (one, other, merged) = each((75, 75, 75), (75, 20, 20), (75, 230, 105), (0, 75, 0))
  for (ours, theirs) in [(one, other), (other, one)] {
    var ground = wet_ground(u8(ours))
    ground.take_in(wet_ground(200), wet_ground(u8(theirs)))
    expect ground == wet_ground(u8(merged))
  }
}
