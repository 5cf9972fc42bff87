// The whistle, which calls the probes home.
import random
import ./cloud { Brush, Cloud, Radius, Rain }
import ./drop { Drop }
import ./ground { is_sheltered, middle }
import ./history { History }
import ./scenes {
  anywhere, are_home, called_world, dab, draw, drop_at, dry_world, falls_in, glide, is_home,
  light_along, major, probe_of, rain_along, rain_by_tick, run_for, stroke, unhindered,
}
import ./vector { xy }
import ./world { World }

test "a probe at attention is wholly above the horizon" {
  var world = called_world(1)
  world.step()
  expect are_home(world) and world.is_at_rest()
  for part in world.crew.probes.flat_map(probe => probe.figure().parts) {
    expect part.corners.all(corner => corner.y + part.radius <= 0.0)
  }
}

test "an H lands whole, and no probe leaves its post" {
  var world = called_world(each(0..3)), drops = List<Drop>()
  for (from, to) in [
    (xy(150, 150), xy(150, 450)), (xy(150, 300), xy(300, 300)), (xy(300, 150), xy(300, 450)),
  ] {
    drops += stroke(:downpour, 20, from, to, 0)
  }

  world.apply(:rain(drops))
  while not world.is_at_rest() {
    world.step()
    expect are_home(world)
  }

  expect world.ground == unhindered(drops) and falls_in(world) == [0, 0, 0, 0, 0]
}

test "a wash is even right up to the horizon" {
  var world = called_world(1)
  lines = [0.0, 150.0, 300.0, 450.0, 600.0]
  for y in lines {
    draw(edit world, stroke(:shower, 100, xy(0, y), xy(1120, y), world.tick))
  }

  world = world.after_the_rain()
  for y in lines {
    draw(edit world, light_along(:gray, 100, glide(xy(0, y), xy(1120, y), 2000), start: world.tick))
  }

  world = world.after_the_rain()
  expect world.ground.levels.all(level => level == 75)
  expect are_home(world) and falls_in(world) == [0, 0, 0, 0, 0]
}

test "probes that are sprawled under a drizzle get up at once, and it lands whole" {
  var world = dry_world(each(0..12))
  drops = dab(edit world, :drizzle, 60)
  run_for(edit world, 180)
  expect world.crew.probes.count(probe => probe.falls > 0) >= 3
  falls = falls_in(world)
  world.apply(:whistle)
  world.step()
  expect not world.crew.probes.any(probe => probe.is_down())
  world = world.after_the_rain()
  expect world.ground == unhindered(drops) and are_home(world) and falls_in(world) == falls
}

test "a stroke that's drawn right after the whistle lands whole, wherever the probes were" {
  var world = dry_world(each(0..3))
  _ = dab(edit world, :drizzle, 60, spot: each(xy(1120, 600), xy(0, 600)))
  run_for(edit world, each(150, 200, 250))
  world.apply(:dry_out)
  world.apply(:whistle)
  drops = stroke(:downpour, 130, xy(0, 50), xy(1120, 50), world.tick)
  world.apply(:rain(drops))
  expect world.after_the_rain().ground == unhindered(drops)
}

fn ticks_to_get_home(edit world: World) -> Int {
  start = copy world.tick
  while not are_home(world) and world.tick < start + 2000 { world.step() }
  world.tick - start
}

test "whenever the whistle comes after a few strokes, all are home within eight seconds" {
  set_time_limit(120s)
  seed = each(0..40)
  var world = dry_world(seed), rng = random.new(seed)
  for _ in 0..=seed % 4 {
    ends = List.filled_by(2, _ => anywhere(edit rng))
    brush = Brush { rain: Rain.all[rng.below(3)], radius: 20 + rng.below(100) }
    for drops in rain_by_tick(brush, glide(ends[0], ends[1], 600), start: world.tick, seed: seed) {
      world.apply(:rain(drops))
      world.step()
    }
  }

  run_for(edit world, rng.below(400))
  world.apply(:whistle)
  expect ticks_to_get_home(edit world) <= 480
}

test "probes go round a word that's still being written, and are home within eight seconds" {
  set_time_limit(120s)
  var world = dry_world(each(0..3))
  whistle_tick = each(85, 135, 185, 235, 285, 335, 385)
  for tick in 0..whistle_tick + 480 {
    if tick == whistle_tick { world.apply(:whistle) }
    if tick % 50 == 0 {
      x = 150.0 + 60.0 * F64(tick / 50)
      world.apply(:rain(stroke(:downpour, 20, xy(x, 150), xy(x, 450), tick)))
    }

    world.step()
  }

  expect are_home(world)
}

test "a whistle in the middle of a print spoils no silhouette" {
  var world = dry_world(each(0..3))

  // The stroke comes back over the probes after a pause that's long enough to get away in.
  var cloud = Cloud(Brush { rain: :shower, radius: 100 }, 0, 1)
  var drops = cloud.move_to(middle, 0) + cloud.move_to(xy(1100, 580), 20)
  drops += cloud.move_to(middle, 200)
  draw(edit world, drops)
  run_for(edit world, each(301, 315, 400) - world.tick)
  unwhistled = world.after_the_rain()
  world.apply(:whistle)
  expect ticks_to_get_home(edit world) <= 480
  expect world.after_the_rain().ground == unwhistled.ground and world.ground != unhindered(drops)
}

test "a probe that has been printed gets up under a later stroke, which lands whole" {
  var world = dry_world(each(0..6))
  _ = dab(edit world, :shower, 130)
  run_for(edit world, 310)
  is_drawn_first = each(true, false)
  if not is_drawn_first { world.apply(:whistle) }
  drops = dab(edit world, :drizzle, 130)
  run_for(edit world, 30)
  if is_drawn_first { world.apply(:whistle) }
  var expected = copy world.ground
  expected.catch_drops(drops, [])
  expect ticks_to_get_home(edit world) <= 180 and world.after_the_rain().ground == expected
}

test "a probe on its way home from a banana waits for rain that's landing across its way" {
  var world = called_world(1)
  world.apply(:banana(xy(560, 580)))

  // It gets up at about tick 860, and one of these lands as it would be passing.
  run_for(edit world, each(560, 600, 640, 680))
  drops = stroke(:shower, 100, xy(0, 100), xy(1120, 100), world.tick)
  world.apply(:rain(drops))
  run_for(edit world, 600)
  expect world.ground == unhindered(drops)
  expect are_home(world) and falls_in(world) == [0, 0, 1, 0, 0]
}

test "Undo puts the probes back as they were at the whistle, and Redo has them on their way" {
  var world = dry_world(1)
  _ = dab(edit world, :drizzle, 60)
  run_for(edit world, 180)
  var history = History(world)
  history.begin()
  history.act(:whistle)
  for _ in 0..60 { history.step() }
  history.undo()
  expect history.world == world
  history.redo()
  expect history.world.crew.is_called
  expect history.world.crew.probes.any(probe => probe.activity == :hurrying_home)
}

test "a banana outranks the whistle, and places just one silhouette" {
  var world = dry_world(each(0..3))

  // The whistle comes first, or as the Major runs, or once he's on his head.
  whistle_tick = each(0, 20, 200)
  for tick in 0..600 {
    if tick == whistle_tick { world.apply(:whistle) }
    if tick == 5 { world.apply(:banana(middle)) }
    world.step()
  }

  drops = dab(edit world, :downpour, 130)
  run_for(edit world, 240)
  expect major(world).activity == :playing_dead(:headstand)
    and major(world).feet().distance_to(middle) < 8.0
  figure = major(world).figure()
  run_for(edit world, 480)
  for hollow, due in unhindered(drops).levels {
    expect world.ground.levels[hollow] == if is_sheltered(hollow, [figure]) { 0 } else { due }
  }

  expect are_home(world) and world.is_at_rest() and falls_in(world) == [0, 0, 1, 0, 0]
}

test "a tripped probe that's never printed goes home after its twelve seconds" {
  var world = called_world(1)
  world.apply(:banana(middle))
  run_for(edit world, 780)
  expect major(world).activity == :kicking(:headstand)
  run_for(edit world, 240)
  expect are_home(world)
}

test "the nearest probe goes after a banana once the rain beside its post has landed" {
  var world = called_world(1)
  drops = dab(edit world, :shower, 60, spot: xy(560, 0))
  run_for(edit world, 295)
  world.apply(:banana(middle))
  run_for(edit world, 300)
  expect world.ground == unhindered(drops) and falls_in(world) == [0, 0, 1, 0, 0]
  expect major(world).activity == :kicking(:headstand)
}

// Lets one tick pass, in which all but the Major stay at their posts.
fn step_with_only_the_major(edit world: World) {
  world.step()
  expect world.crew.probes.all(probe => probe.character == :major or is_home(probe))
}

test "a banana beyond a Shower that's about to land brings out one probe, and it lands whole" {
  var world = called_world(1)
  (drops, banana) = (stroke(:shower, 100, xy(100, 250), xy(1020, 250), 0), xy(560, 520))
  world.apply(:rain(drops))
  run_for(edit world, each(192, 210, 240))
  world.apply(:banana(banana))
  for _ in 0..360 { step_with_only_the_major(edit world) }
  expect major(world).activity == :kicking(:headstand)
    and major(world).feet().distance_to(banana) < 8.0
  for _ in 0..720 { step_with_only_the_major(edit world) }
  expect world.ground == unhindered(drops)
  expect are_home(world) and world.is_at_rest() and falls_in(world) == [0, 0, 1, 0, 0]
}

// A stroke of any rain or light, size and pace, which begins at the tick `start`.
fn any_stroke(start: Int, edit rng: random.Rng) -> List<Drop> {
  path = glide(anywhere(edit rng), anywhere(edit rng), 500.0 + rng.float() * 3000.0)
  radius: Radius = 10 + rng.below(121)
  rain = Rain.all.get(rng.below(4)) else return light_along(:dry, radius, path, start: start)
  rain_along(Brush { rain, radius }, path, start: start)
}

test "whatever hangs, a banana takes just one probe from its post, which only falls there" {
  set_time_limit(120s)
  seed = each(0..120)
  var world = called_world(seed), rng = random.new(seed), away = Set<Int>()
  for _ in 0..=seed % 2 { draw(edit world, any_stroke(world.tick, edit rng)) }
  run_for(edit world, 100 + rng.below(250))
  world.apply(:banana(anywhere(edit rng)))
  while not world.is_at_rest() and world.tick < 3000 {
    world.step()
    for index, probe in world.crew.probes {
      if not is_home(probe) { away.add(index) }
      expect probe.falls == 0 or probe.last_mishap?.cause == :banana
    }
  }

  expect away.size == 1 and falls_in(world).sum() == 1
  expect world.is_at_rest() and world.bananas().is_empty()
}

test "a probe that's running for a banana turns back from the rain when the whistle is blown" {
  var world = called_world(1)
  drops = stroke(:shower, 100, xy(100, 250), xy(1020, 250), 0)
  world.apply(:rain(drops))
  run_for(edit world, 210)
  world.apply(:banana(xy(560, 520)))
  world.apply(:whistle)
  run_for(edit world, each(1, 10, 20, 30))
  expect major(world).is_chasing_banana()
  world.apply(:whistle)
  run_for(edit world, 1200)
  expect world.ground == unhindered(drops) and are_home(world) and major(world).falls == 1
  expect world.bananas().is_empty() and falls_in(world).sum() == 1
}

test "a probe that's caught on its way to a banana falls, and then goes on to it alone" {
  var world = called_world(1)
  banana = xy(560, 580)
  world.apply(:banana(banana))
  run_for(edit world, 40)

  // These land all round him, sooner than any cloud's could.
  world.apply(:rain(List.filled_by(5, row => drop_at(560, i16(100 * row), spread: 20, lands: 75))))

  for _ in 0..40 { step_with_only_the_major(edit world) }
  expect major(world).last_mishap?.cause == :looking_up and world.bananas() == [banana]
  for _ in 0..1200 { step_with_only_the_major(edit world) }
  expect world.bananas().is_empty() and are_home(world) and falls_in(world) == [0, 0, 2, 0, 0]
}

// The Major is at his post, and has a banana that he's waiting to go after.
fn waiting_world() -> World {
  var world = called_world(1)
  _ = dab(edit world, :shower, 20, spot: xy(560, 250))
  run_for(edit world, 260)
  world.apply(:banana(xy(560, 520)))
  run_for(edit world, 5)
  expect are_home(world) and world.bananas() == [xy(560, 520)]
  world
}

test "a probe that's waiting for a dry way doesn't hold up the next banana" {
  var world = waiting_world()
  world.apply(:banana(xy(1000, 100)))
  world.step()
  expect probe_of(world, :brolly).is_chasing_banana()
}

test "Dry out takes away a banana that a probe is waiting to go after" {
  var world = waiting_world()
  world.apply(:dry_out)
  world.step()
  expect are_home(world) and world.is_blank() and world.is_at_rest()
}

test "a banana that a probe was waiting to go after still trips someone once they're dismissed" {
  var world = waiting_world()
  world.apply(:whistle)
  run_for(edit world, 600)
  expect world.bananas().is_empty()
  expect world.crew.probes.count(probe => probe.last_mishap?.cause == :banana) == 1
}

test "a probe that can get to a banana in time is printed by the stroke that hangs over it" {
  var world = called_world(1)
  drops = dab(edit world, :downpour, 130)
  run_for(edit world, 120)
  world.apply(:banana(middle))
  world = world.after_the_rain()
  expect major(world).activity == :playing_dead(:headstand)
  expect world.ground != unhindered(drops) and falls_in(world) == [0, 0, 1, 0, 0]
}

test "dismissed probes chase what's hanging" {
  var world = called_world(each(0..6))
  drops = dab(edit world, :drizzle, 60)
  run_for(edit world, 60)
  world.apply(:whistle)
  levels = world.after_the_rain().ground.levels
  expect unhindered(drops).levels.count(level => level > 0) > levels.count(level => level > 0) + 200
}

test "Dry out leaves the whistle blown, and a probe that was after a banana goes home" {
  var world = called_world(1)
  world.apply(:banana(middle))
  run_for(edit world, 30)
  world.apply(:dry_out)
  run_for(edit world, 60)
  expect world.crew.is_called and are_home(world) and world.is_blank()
}

// The figures are from the program as it was before it had a whistle.
test "until the whistle is blown, the probes do as they always did" {
  (seed, rain) = each((0, 427_387), (1, 424_189), (2, 424_227), (3, 413_190))
  var world = dry_world(seed)
  world.apply(:rain(stroke(:shower, 100, xy(100, 40), xy(1000, 400), 0)))
  run_for(edit world, 30)
  world.apply(:banana(xy(200, 560)))
  run_for(edit world, 270)
  world.apply(:rain(light_along(:pale, 80, [xy(900, 100), xy(300, 300)], start: world.tick)))
  while not world.is_at_rest() { world.step() }
  expect world.tick == 1098 and world.ground.levels.sum(level => Int(level)) == rain
}
