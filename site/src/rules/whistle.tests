// The whistle, which calls the probes home.
import random
import ./cloud { Brush, Cloud, Rain }
import ./drop { Drop }
import ./ground { middle }
import ./history { History }
import ./scenes {
  anywhere, are_home, called_world, dab, draw, dry_world, falls_in, glide, light_along,
  rain_by_tick, run_for, stroke, unhindered,
}
import ./vector { xy }
import ./world { World }

test "a probe at attention is wholly above the horizon" {
  var world = called_world(1)
  world.step()
  expect are_home(world) and world.is_at_rest()
  for part in world.crew.probes.flat_map(probe => probe.figure().parts) {
    expect part.corners.all(corner => corner.y + part.radius <= 0.0)
  }
}

test "an H lands whole, and no probe leaves its post" {
  var world = called_world(each(0..3)), drops = List<Drop>()
  for (from, to) in [
    (xy(150, 150), xy(150, 450)), (xy(150, 300), xy(300, 300)), (xy(300, 150), xy(300, 450)),
  ] {
    drops += stroke(:downpour, 20, from, to, 0)
  }

  world.apply(:release(drops))
  while not world.is_at_rest() {
    world.step()
    expect are_home(world)
  }

  expect world.ground == unhindered(drops) and falls_in(world) == [0, 0, 0, 0, 0]
}

test "a wash is even right up to the horizon" {
  var world = called_world(1)
  lines = [0.0, 150.0, 300.0, 450.0, 600.0]
  for y in lines {
    draw(edit world, stroke(:shower, 100, xy(0, y), xy(1120, y), world.tick))
  }

  world = world.after_the_rain()
  for y in lines {
    draw(edit world, light_along(:gray, 100, glide(xy(0, y), xy(1120, y), 2000), start: world.tick))
  }

  world = world.after_the_rain()
  expect world.ground.levels.all(level => level == 75)
  expect are_home(world) and falls_in(world) == [0, 0, 0, 0, 0]
}

test "probes that are sprawled under a drizzle get up at once, and it lands whole" {
  var world = dry_world(each(0..12))
  drops = dab(edit world, :drizzle, 60)
  run_for(edit world, 180)
  expect world.crew.probes.count(probe => probe.falls > 0) >= 3
  falls = falls_in(world)
  world.apply(:whistle)
  world.step()
  expect not world.crew.probes.any(probe => probe.is_down())
  world = world.after_the_rain()
  expect world.ground == unhindered(drops) and are_home(world) and falls_in(world) == falls
}

test "a stroke that's drawn right after the whistle lands whole, wherever the probes were" {
  var world = dry_world(each(0..3))
  _ = dab(edit world, :drizzle, 60, spot: each(xy(1120, 600), xy(0, 600)))
  run_for(edit world, each(150, 200, 250))
  world.apply(:dry_out)
  world.apply(:whistle)
  drops = stroke(:downpour, 130, xy(0, 50), xy(1120, 50), world.tick)
  world.apply(:release(drops))
  expect world.after_the_rain().ground == unhindered(drops)
}

fn ticks_to_get_home(edit world: World) -> Int {
  start = copy world.tick
  while not are_home(world) and world.tick < start + 2000 { world.step() }
  world.tick - start
}

test "whenever the whistle comes after a few strokes, all are home within eight seconds" {
  set_time_limit(120s)
  seed = each(0..40)
  var world = dry_world(seed), rng = random.new(seed)
  for _ in 0..=seed % 4 {
    ends = List.filled_by(2, _ => anywhere(edit rng))
    brush = Brush { rain: Rain.all[rng.below(3)], radius: 20 + rng.below(100) }
    for drops in rain_by_tick(brush, glide(ends[0], ends[1], 600), start: world.tick, seed: seed) {
      world.apply(:release(drops))
      world.step()
    }
  }

  run_for(edit world, rng.below(400))
  world.apply(:whistle)
  expect ticks_to_get_home(edit world) <= 480
}

test "probes go round a word that's still being written, and are home within eight seconds" {
  set_time_limit(120s)
  var world = dry_world(each(0..3))
  whistle_tick = each(85, 135, 185, 235, 285, 335, 385)
  for tick in 0..whistle_tick + 480 {
    if tick == whistle_tick { world.apply(:whistle) }
    if tick % 50 == 0 {
      x = 150.0 + 60.0 * F64(tick / 50)
      world.apply(:release(stroke(:downpour, 20, xy(x, 150), xy(x, 450), tick)))
    }

    world.step()
  }

  expect are_home(world)
}

test "a whistle in the middle of a print spoils no silhouette" {
  var world = dry_world(each(0..3))

  // The stroke comes back over the probes after a pause that's long enough to get away in.
  var cloud = Cloud(Brush { rain: :shower, radius: 100 }, 0, 1)
  var drops = cloud.move_to(middle, 0) + cloud.move_to(xy(1100, 580), 20)
  drops += cloud.move_to(middle, 200)
  draw(edit world, drops)
  run_for(edit world, each(301, 315, 400) - world.tick)
  unwhistled = world.after_the_rain()
  world.apply(:whistle)
  expect ticks_to_get_home(edit world) <= 480
  expect world.after_the_rain().ground == unwhistled.ground and world.ground != unhindered(drops)
}

test "a probe that has been printed gets up under a later stroke, which lands whole" {
  var world = dry_world(each(0..6))
  _ = dab(edit world, :shower, 130)
  run_for(edit world, 310)
  is_drawn_first = each(true, false)
  if not is_drawn_first { world.apply(:whistle) }
  drops = dab(edit world, :drizzle, 130)
  run_for(edit world, 30)
  if is_drawn_first { world.apply(:whistle) }
  var expected = copy world.ground
  expected.catch_drops(drops, [])
  expect ticks_to_get_home(edit world) <= 180 and world.after_the_rain().ground == expected
}

test "Undo puts the probes back as they were at the whistle, and Redo has them on their way" {
  var world = dry_world(1)
  _ = dab(edit world, :drizzle, 60)
  run_for(edit world, 180)
  var history = History(world)
  history.begin()
  history.act(:whistle)
  for _ in 0..60 { history.step() }
  history.undo()
  expect history.world == world
  history.redo()
  expect history.world.crew.is_called
  expect history.world.crew.probes.any(probe => probe.activity == :hurrying_home)
}

test "dismissed probes chase what's hanging" {
  var world = called_world(each(0..6))
  drops = dab(edit world, :drizzle, 60)
  run_for(edit world, 60)
  world.apply(:whistle)
  levels = world.after_the_rain().ground.levels
  expect unhindered(drops).levels.count(level => level > 0) > levels.count(level => level > 0) + 200
}
