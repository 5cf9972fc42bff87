// A probe that's tripped on a banana, and waits to be printed.
import random
import ./cloud { Radius, Rain }
import ./drop { Drop }
import ./forecast { is_near }
import ./ground { is_sheltered, middle }
import ./probe { Probe }
import ./scenes {
  anywhere, called_world, dab, dry_world, falls_in, is_splashed, light_along, major, run_for,
  stroke, unhindered,
}
import ./vector { xy }
import ./world { World }

// A fine line that lands beside the middle, and misses whoever lies there.
fn near_miss(is_light: Bool) -> List<Drop> {
  (from, to) = (xy(700, 150), xy(700, 450))
  if is_light { light_along(:dry, 20, [from, to]) } else { stroke(:downpour, 20, from, to, 0) }
}

// Blows the whistle, releases these drops and drops a banana in the middle.
fn tripping_world(drops: [Drop]) -> World {
  var world = called_world(1)
  world.apply(:rain(drops))
  world.apply(:banana(middle))
  world
}

test "a tripped probe that a line has missed is still there to be printed" {
  line = near_miss(each(false, true))
  var world = tripping_world(line)
  run_for(edit world, 420)
  expect world.ground == unhindered(line)
  drops = dab(edit world, :downpour, 130)
  world = world.after_the_rain()
  expect major(world).activity == :playing_dead(:headstand)
  figure = major(world).figure()
  for hollow, due in unhindered(line + drops).levels {
    expect world.ground.levels[hollow] == if is_sheltered(hollow, [figure]) { 0 } else { due }
  }

  run_for(edit world, 300)
  expect world.is_at_rest() and falls_in(world) == [0, 0, 1, 0, 0]
}

test "if nothing else comes, it waits out its twelve seconds and goes home" {
  var world = tripping_world(near_miss(each(false, true)))
  while not major(world).is_down() { world.step() }
  run_for(edit world, 690)
  expect major(world).activity == :kicking(:headstand)
  run_for(edit world, 450)
  expect major(world).is_at_attention() and major(world).falls == 1
}

test "a tripped probe that has been printed gets up within three seconds" {
  var world = tripping_world([])
  while not major(world).is_down() { world.step() }
  drops = dab(edit world, :downpour, 130)
  world = world.after_the_rain()
  expect major(world).is_down() and world.ground != unhindered(drops)
  run_for(edit world, 180)
  expect not major(world).is_down()
}

// A small dab of any rain or light, which may land on a probe, beside it or well away from it.
fn dab_around(probe: Probe, tick: Int, edit rng: random.Rng) -> List<Drop> {
  spot = probe.stance.hips + xy(rng.float() * 220.0, 0).rotated(rng.float() * 360.0)
  radius: Radius = 10 + rng.below(30)
  rain = Rain.all.get(rng.below(4)) else return light_along(:pale, radius, [spot], start: tick)
  stroke(rain, radius, spot, spot, tick)
}

test "only what lands on a tripped probe cuts its wait short, and only what's near prolongs it" {
  set_time_limit(120s)
  is_called = each(false, true)
  var hits = 0, near_misses = 0
  for seed in 0..60 {
    var world = dry_world(seed), rng = random.new(seed)
    if is_called { world.apply(:whistle) }
    world.apply(:banana(anywhere(edit rng)))
    while not world.crew.probes.any(probe => probe.is_down()) { world.step() }
    index = world.crew.probes.find_where(probe => probe.is_down()) else panic("one is down")
    fell = copy world.tick
    var is_hit = false, last_near = fell
    dab_ticks = List.filled_by(1 + seed % 2, _ => fell + rng.below(400))
    while world.crew.probes[index].is_down() {
      probe = copy world.crew.probes[index]
      if dab_ticks.has(world.tick) { world.apply(:rain(dab_around(probe, world.tick, edit rng))) }
      landing = world.sky.filter(drop => drop.lands == world.tick + 1)
      if is_splashed(probe, landing) { is_hit = true }
      if world.sky.any(drop => is_near(drop, probe.stance.hips, 160)) { last_near = world.tick }
      expect world.tick <= last_near + 90 or (not is_hit and world.tick < fell + 720)
      world.step()
    }

    expect is_hit or world.tick >= fell + 720
    if is_hit { hits += 1 } else if last_near > fell { near_misses += 1 }
  }

  expect hits >= 10 and near_misses >= 10
}
