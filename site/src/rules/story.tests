import ./scenes { drop_at, dry_world, run_for }
import ./vector { xy }

fn wet(edit world: World, spread: u8, weight: u8) {
  var picture = world.ground
  picture.catch_drop(drop_at(562, 298, spread: spread, load: :rain(weight)), [])
  world = World(picture, world.crew)
}

test "a dry picture gets no discovery, no medal and no lakes" {
  headlines = stories(dry_world(1)).map(story => story.headline)
  expect headlines == ["Probes rule out another place", "Mission exceeds all expectations"]
}

test "the stories count puddles and falls, and the medal goes to the clumsiest" {
  var world = dry_world(1)
  for x in [380.0, 740.0, 740.0] {
    world.apply(:banana(xy(x, 100)))
    run_for(edit world, 1200)
  }

  wet(edit world, 10, 100)
  found = stories(world)
  expect found[0].caption.contains("the 9 puddles")
    and found[0].caption.contains("of 3 extra landings")
  expect found[1].headline == "Medal for Spud" and found[1].caption.contains("surface 2 times")

  world.apply(:dry_out)
  expect stories(world) == stories(dry_world(1))
}

// The lake's radius is 200 / √2, so its area is 62,832 of the ground's 672,000.
test "the lakes' share leaves out the shallows" {
  var world = dry_world(1)
  wet(edit world, 200, 232)
  expect stories(world)[1].caption.contains("cover 9% of")
}
