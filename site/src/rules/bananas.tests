// Bananas: who goes after one, how the whistle changes that, and the wait to be printed.
import random
import ./cloud { Brush, Radius, Rain }
import ./drop { Drop }
import ./forecast { is_near }
import ./ground { is_sheltered, middle }
import ./probe { Probe }
import ./scenes {
  anywhere, are_home, called_world, dab, draw, drop_at, dry_world, falls_in, glide, is_home,
  is_splashed, light_along, major, probe_of, rain_along, run_for, stroke, unhindered,
}
import ./vector { xy }
import ./world { World }

test "a row of bananas leaves a row of probes on their heads, waiting for rain" {
  var world = dry_world(each(0..3))
  bananas = List.filled_by(5, index => xy(120.0 + 220.0 * F64(index), 580))
  for banana in bananas { world.apply(:banana(banana)) }
  run_for(edit world, 2)
  expect world.bananas().sorted_by(banana => banana.x) == bananas

  run_for(edit world, 700)
  expect world.bananas().is_empty()
  for index, probe in world.crew.probes.sorted_by(probe => probe.stance.hips.x) {
    expect probe.activity == :kicking(:headstand) and probe.feet().distance_to(bananas[index]) < 8.0
  }
}

test "every banana trips someone, wherever it's dropped" (spots: List<(i16, i16)>) {
  var world = dry_world(1)
  bananas = spots[..min(spots.size, 8)]
  for (x, y) in bananas { world.apply(:banana(xy(F64(x), F64(y)))) }
  run_for(edit world, 2800)
  expect world.is_at_rest() and falls_in(world).sum() == bananas.size
}

test "a banana waits for another probe if rain knocks down the one that was after it" {
  var world = dry_world(1)
  banana = xy(200, 560)
  world.apply(:banana(banana))
  world.apply(:release([drop_at(200, 300, spread: 20, lands: 60)]))
  run_for(edit world, 60)
  expect probe_of(world, :huggins).last_mishap?.cause == :looking_up and world.bananas() == [banana]

  run_for(edit world, 600)
  expect world.bananas().is_empty()
  expect world.crew.probes.count(probe => probe.feet().distance_to(banana) < 8.0) == 1
}

test "a banana outranks the whistle, and places just one silhouette" {
  var world = dry_world(each(0..3))

  // The whistle comes first, or as the Major runs, or once he's on his head.
  whistle_tick = each(0, 20, 200)
  for tick in 0..600 {
    if tick == whistle_tick { world.apply(:whistle) }
    if tick == 5 { world.apply(:banana(middle)) }
    world.step()
  }

  drops = dab(edit world, :downpour, 130)
  run_for(edit world, 240)
  expect major(world).activity == :playing_dead(:headstand)
    and major(world).feet().distance_to(middle) < 8.0
  figure = major(world).figure()
  run_for(edit world, 480)
  for hollow, due in unhindered(drops).levels {
    expect world.ground.levels[hollow] == if is_sheltered(hollow, [figure]) { 0 } else { due }
  }

  expect are_home(world) and world.is_at_rest() and falls_in(world) == [0, 0, 1, 0, 0]
}

test "the nearest probe goes after a banana once the rain beside its post has landed" {
  var world = called_world(1)
  drops = dab(edit world, :shower, 60, spot: xy(560, 0))
  run_for(edit world, 295)
  world.apply(:banana(middle))
  run_for(edit world, 300)
  expect world.ground == unhindered(drops) and falls_in(world) == [0, 0, 1, 0, 0]
  expect major(world).activity == :kicking(:headstand)
}

// Lets one tick pass, in which all but the Major stay at their posts.
fn step_with_only_the_major(edit world: World) {
  world.step()
  expect world.crew.probes.all(probe => probe.character == :major or is_home(probe))
}

test "a banana beyond a Shower that's about to land brings out one probe, and it lands whole" {
  var world = called_world(1)
  (drops, banana) = (stroke(:shower, 100, xy(100, 250), xy(1020, 250), 0), xy(560, 520))
  world.apply(:release(drops))
  run_for(edit world, each(192, 210, 240))
  world.apply(:banana(banana))
  for _ in 0..360 { step_with_only_the_major(edit world) }
  expect major(world).activity == :kicking(:headstand)
    and major(world).feet().distance_to(banana) < 8.0
  for _ in 0..720 { step_with_only_the_major(edit world) }
  expect world.ground == unhindered(drops)
  expect are_home(world) and world.is_at_rest() and falls_in(world) == [0, 0, 1, 0, 0]
}

// A stroke of any rain or light, size and pace, which begins at the tick `start`.
fn any_stroke(start: Int, edit rng: random.Rng) -> List<Drop> {
  path = glide(anywhere(edit rng), anywhere(edit rng), 500.0 + rng.float() * 3000.0)
  radius: Radius = 10 + rng.below(121)
  rain = Rain.all.get(rng.below(4)) else return light_along(:dry, radius, path, start: start)
  rain_along(Brush { rain, radius }, path, start: start)
}

test "whatever hangs, a banana takes just one probe from its post, which only falls there" {
  set_time_limit(120s)
  seed = each(0..120)
  var world = called_world(seed), rng = random.new(seed), away = Set<Int>()
  for _ in 0..=seed % 2 { draw(edit world, any_stroke(world.tick, edit rng)) }
  run_for(edit world, 100 + rng.below(250))
  world.apply(:banana(anywhere(edit rng)))
  while not world.is_at_rest() and world.tick < 3000 {
    world.step()
    for index, probe in world.crew.probes {
      if not is_home(probe) { away.add(index) }
      expect probe.falls == 0 or probe.last_mishap?.cause == :banana
    }
  }

  expect away.size == 1 and falls_in(world).sum() == 1
  expect world.is_at_rest() and world.bananas().is_empty()
}

test "a probe that's running for a banana turns back from the rain when the whistle is blown" {
  var world = called_world(1)
  drops = stroke(:shower, 100, xy(100, 250), xy(1020, 250), 0)
  world.apply(:release(drops))
  run_for(edit world, 210)
  world.apply(:banana(xy(560, 520)))
  world.apply(:whistle)
  run_for(edit world, each(1, 10, 20, 30))
  expect major(world).is_chasing_banana()
  world.apply(:whistle)
  run_for(edit world, 1200)
  expect world.ground == unhindered(drops) and are_home(world) and major(world).falls == 1
  expect world.bananas().is_empty() and falls_in(world).sum() == 1
}

test "a probe that's caught on its way to a banana falls, and then goes on to it alone" {
  var world = called_world(1)
  banana = xy(560, 580)
  world.apply(:banana(banana))
  run_for(edit world, 40)

  // These land all round him, sooner than any cloud's could.
  world.apply(
    :release(List.filled_by(5, row => drop_at(560, i16(100 * row), spread: 20, lands: 75)))
  )

  for _ in 0..40 { step_with_only_the_major(edit world) }
  expect major(world).last_mishap?.cause == :looking_up and world.bananas() == [banana]
  for _ in 0..1200 { step_with_only_the_major(edit world) }
  expect world.bananas().is_empty() and are_home(world) and falls_in(world) == [0, 0, 2, 0, 0]
}

test "a probe that can get to a banana in time is printed by the stroke that hangs over it" {
  var world = called_world(1)
  drops = dab(edit world, :downpour, 130)
  run_for(edit world, 120)
  world.apply(:banana(middle))
  world = world.after_the_rain()
  expect major(world).activity == :playing_dead(:headstand)
  expect world.ground != unhindered(drops) and falls_in(world) == [0, 0, 1, 0, 0]
}

test "a probe on its way home from a banana waits for rain that's landing across its way" {
  var world = called_world(1)
  world.apply(:banana(xy(560, 580)))

  // It gets up at about tick 860, and one of these lands as it would be passing.
  run_for(edit world, each(560, 600, 640, 680))
  drops = stroke(:shower, 100, xy(0, 100), xy(1120, 100), world.tick)
  world.apply(:release(drops))
  run_for(edit world, 600)
  expect world.ground == unhindered(drops)
  expect are_home(world) and falls_in(world) == [0, 0, 1, 0, 0]
}

test "Dry out leaves the whistle blown, and a probe that was after a banana goes home" {
  var world = called_world(1)
  world.apply(:banana(middle))
  run_for(edit world, 30)
  world.apply(:dry_out)
  run_for(edit world, 60)
  expect world.crew.is_called and are_home(world) and world.is_blank()
}

// The Major is at his post, and has a banana that he's waiting to go after.
fn waiting_world() -> World {
  var world = called_world(1)
  _ = dab(edit world, :shower, 20, spot: xy(560, 250))
  run_for(edit world, 260)
  world.apply(:banana(xy(560, 520)))
  run_for(edit world, 5)
  expect are_home(world) and world.bananas() == [xy(560, 520)]
  world
}

test "a probe that's waiting for a dry way doesn't hold up the next banana" {
  var world = waiting_world()
  world.apply(:banana(xy(1000, 100)))
  world.step()
  expect probe_of(world, :brolly).is_chasing_banana()
}

test "Dry out takes away a banana that a probe is waiting to go after" {
  var world = waiting_world()
  world.apply(:dry_out)
  world.step()
  expect are_home(world) and world.is_blank() and world.is_at_rest()
}

test "a banana that a probe was waiting to go after still trips someone once they're dismissed" {
  var world = waiting_world()
  world.apply(:whistle)
  run_for(edit world, 600)
  expect world.bananas().is_empty()
  expect world.crew.probes.count(probe => probe.last_mishap?.cause == :banana) == 1
}

// A fine line that lands beside the middle, and misses whoever lies there.
fn near_miss(is_light: Bool) -> List<Drop> {
  (from, to) = (xy(700, 150), xy(700, 450))
  if is_light { light_along(:dry, 20, [from, to]) } else { stroke(:downpour, 20, from, to, 0) }
}

// Blows the whistle, releases these drops and drops a banana in the middle.
fn tripping_world(drops: [Drop]) -> World {
  var world = called_world(1)
  world.apply(:release(drops))
  world.apply(:banana(middle))
  world
}

test "a tripped probe that a line has missed is still there to be printed" {
  line = near_miss(each(false, true))
  var world = tripping_world(line)
  run_for(edit world, 420)
  expect world.ground == unhindered(line)
  drops = dab(edit world, :downpour, 130)
  world = world.after_the_rain()
  expect major(world).activity == :playing_dead(:headstand)
  figure = major(world).figure()
  for hollow, due in unhindered(line + drops).levels {
    expect world.ground.levels[hollow] == if is_sheltered(hollow, [figure]) { 0 } else { due }
  }

  run_for(edit world, 300)
  expect world.is_at_rest() and falls_in(world) == [0, 0, 1, 0, 0]
}

test "if nothing else comes, it waits out its twelve seconds and goes home" {
  var world = tripping_world(near_miss(each(false, true)))
  while not major(world).is_down() { world.step() }
  run_for(edit world, 690)
  expect major(world).activity == :kicking(:headstand)
  run_for(edit world, 450)
  expect major(world).is_at_attention() and major(world).falls == 1
}

test "a tripped probe that's never printed goes home after its twelve seconds" {
  var world = called_world(1)
  world.apply(:banana(middle))
  run_for(edit world, 780)
  expect major(world).activity == :kicking(:headstand)
  run_for(edit world, 240)
  expect are_home(world)
}

test "a tripped probe that has been printed gets up within three seconds" {
  var world = tripping_world([])
  while not major(world).is_down() { world.step() }
  drops = dab(edit world, :downpour, 130)
  world = world.after_the_rain()
  expect major(world).is_down() and world.ground != unhindered(drops)
  run_for(edit world, 180)
  expect not major(world).is_down()
}

// A small dab of any rain or light, which may land on a probe, beside it or well away from it.
fn dab_around(probe: Probe, tick: Int, edit rng: random.Rng) -> List<Drop> {
  spot = probe.stance.hips + xy(rng.float() * 220.0, 0).rotated(rng.float() * 360.0)
  radius: Radius = 10 + rng.below(30)
  rain = Rain.all.get(rng.below(4)) else return light_along(:pale, radius, [spot], start: tick)
  stroke(rain, radius, spot, spot, tick)
}

test "only what lands on a tripped probe cuts its wait short, and only what's near prolongs it" {
  set_time_limit(120s)
  is_called = each(false, true)
  var hits = 0, near_misses = 0
  for seed in 0..60 {
    var world = dry_world(seed), rng = random.new(seed)
    if is_called { world.apply(:whistle) }
    world.apply(:banana(anywhere(edit rng)))
    while not world.crew.probes.any(probe => probe.is_down()) { world.step() }
    index = world.crew.probes.find_where(probe => probe.is_down()) else panic("one is down")
    fell = copy world.tick
    var is_hit = false, last_near = fell
    dab_ticks = List.filled_by(1 + seed % 2, _ => fell + rng.below(400))
    while world.crew.probes[index].is_down() {
      probe = copy world.crew.probes[index]
      if dab_ticks.has(world.tick) {
        world.apply(:release(dab_around(probe, world.tick, edit rng)))
      }

      landing = world.sky.filter(drop => drop.lands == world.tick + 1)
      if is_splashed(probe, landing) { is_hit = true }
      if world.sky.any(drop => is_near(drop, probe.stance.hips, 160)) { last_near = world.tick }
      expect world.tick <= last_near + 90 or (not is_hit and world.tick < fell + 720)
      world.step()
    }

    expect is_hit or world.tick >= fell + 720
    if is_hit { hits += 1 } else if last_near > fell { near_misses += 1 }
  }

  expect hits >= 10 and near_misses >= 10
}
