import ./scenes { dry_world, falls_in, stroke }
import ./vector { xy }

test "a keepsake brings back the puddles and the counts of falls" {
  var world = dry_world(1)
  world.apply(:release(stroke(:shower, 100, xy(100, 300), xy(1000, 300), 0)))
  world = world.after_the_rain()
  var crew = world.crew
  crew.set_falls([3, 0, 1, 4, 2])
  restored = Keepsake.of(World(world.ground, crew)).world(2) else panic("it wasn't restored")
  expect restored.ground == world.ground
  expect falls_in(restored) == [3, 0, 1, 4, 2]
}

test "a damaged keepsake is refused" {
  expect Keepsake { levels: each("", "AAAA", "not base64!") }.world(1) is none
}

test "a picture can still be kept after a count of falls has reached its limit" {
  worn = Keepsake { ..Keepsake.of(dry_world(1)), falls: List.filled(5, u32.max_value()) }
  var world = worn.world(1) else panic("it wasn't restored")
  world.apply(:release(stroke(:shower, 100, xy(100, 300), xy(1000, 300), 0)))
  expect Keepsake.of(world.after_the_rain()).falls == worn.falls
}
