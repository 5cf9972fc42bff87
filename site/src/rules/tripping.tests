// A probe that's tripped on a banana, and waits to be printed.
import ./drop { Drop }
import ./ground { is_sheltered }
import ./probe { Probe }
import ./scenes { dry_world, light_along, run_for, stroke, unhindered }
import ./vector { xy }
import ./world { World }

const middle = xy(560, 300)

fn major(world: World) -> Probe { world.crew.probes[2] }

// A fine line that lands beside the middle, and misses whoever lies there.
fn near_miss(is_light: Bool) -> List<Drop> {
  (from, to) = (xy(700, 150), xy(700, 450))
  if is_light { light_along(:dry, 20, [from, to]) } else { stroke(:downpour, 20, from, to, 0) }
}

// Blows the whistle, releases these drops and drops a banana in the middle.
fn tripping_world(drops: [Drop]) -> World {
  var world = dry_world(1)
  world.apply(:whistle)
  world.apply(:rain(drops))
  world.apply(:peel(middle))
  world
}

test "a tripped probe that a line has missed is still there to be printed" {
  line = near_miss(each(false, true))
  var world = tripping_world(line)
  run_for(edit world, 420)
  dab = stroke(:downpour, 130, middle, middle, world.tick)
  expect world.ground == unhindered(line)
  world.apply(:rain(dab))
  world = world.after_the_rain()
  expect major(world).activity == :playing_dead(:headstand)
  figure = major(world).figure()
  for hollow, due in unhindered(line + dab).levels {
    expect world.ground.levels[hollow] == if is_sheltered(hollow, [figure]) { 0 } else { due }
  }

  run_for(edit world, 300)
  expect world.is_at_rest() and world.crew.probes.map(probe => probe.falls) == [0, 0, 1, 0, 0]
}

test "if nothing else comes, it waits out its twelve seconds and goes home" {
  var world = tripping_world(near_miss(each(false, true)))
  while not major(world).is_down() { world.step() }
  run_for(edit world, 690)
  expect major(world).activity == :kicking(:headstand)
  run_for(edit world, 450)
  expect major(world).is_at_attention() and major(world).falls == 1
}

test "a tripped probe that has been printed gets up within three seconds" {
  var world = tripping_world([])
  while not major(world).is_down() { world.step() }
  dab = stroke(:downpour, 130, middle, middle, world.tick)
  world.apply(:rain(dab))
  world = world.after_the_rain()
  expect major(world).is_down() and world.ground != unhindered(dab)
  run_for(edit world, 180)
  expect not major(world).is_down()
}
