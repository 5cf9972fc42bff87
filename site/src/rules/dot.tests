import ./ground { center_of, lake_level }

test "four times the rain makes a dot twice as wide" {
  level = u8(each(0..64))
  expect radius(level * 4).is_near(radius(level) * 2.0, 1e-9)
}

test "dots first touch at the level of a lake" {
  gap = center_of(0).distance_to(center_of(140))
  expect radius(lake_level - 1) * 2.0 < gap <= radius(lake_level) * 2.0
}
