import ./scenes { dry_world, light_along, run_for, stroke }
import ./vector { xy }

test "the bulletin follows a banana from start to finish" {
  var world = dry_world(1)
  expect bulletin(world).starts_with("No liquid found")
  world.apply(:banana(xy(380, 300)))
  expect bulletin(world).starts_with("Organic matter sighted")
  run_for(edit world, 200)
  expect bulletin(world)
    == "Doris has begun an inverted calibration, after discovering organic matter."
  world.apply(:banana(xy(740, 300)))
  run_for(edit world, 200)
  expect bulletin(world).starts_with("Spud has begun")
}

test "the bulletin follows a shower" {
  var world = dry_world(1)
  world.apply(:release(stroke(:shower, 100, xy(100, 300), xy(1000, 300), 0)))
  expect bulletin(world).starts_with("Liquid sighted!")
  run_for(edit world, 480)
  expect bulletin(world).contains("is taking a reading")
  run_for(edit world, 600)
  expect bulletin(world).starts_with("Everything went according to plan")
}

test "the bulletin takes light for a liquid" {
  var world = dry_world(1)
  world.apply(:release(light_along(:dry, 100, [xy(500, 300)])))
  expect bulletin(world).starts_with("Liquid sunshine sighted!")
}

test "the bulletin takes the credit for the probes' discipline, whatever is hanging" {
  var world = dry_world(1)
  world.apply(:release(stroke(:drizzle, 60, xy(560, 300), xy(560, 300), 0)))
  run_for(edit world, 180)
  world.apply(:whistle)
  run_for(edit world, 40)
  expect bulletin(world).ends_with("We taught them that.")
  run_for(edit world, 120)
  expect bulletin(world).starts_with("Perfect discipline")
  world.apply(:whistle)
  expect bulletin(world).starts_with("Liquid sighted!")
}
