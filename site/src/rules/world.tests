import random
import ./cloud { Brush, Cloud, Radius, Rain }
import ./ground { center_of }
import ./scenes {
  anywhere, dab, drop_at, dry_world, falls_in, is_splashed, light_along, run_for, stroke,
  unhindered, wet_world,
}
import ./sunbeam { Tone }
import ./vector { xy }

test "a shower prints each fallen probe's outline, and is untouched everywhere else" {
  var world = dry_world(each(0..6))
  drops = stroke(:shower, 110, xy(150, 300), xy(970, 300), 0)
  world.apply(:release(drops))
  run_for(edit world, 299)
  expect world.ground.is_dry() and world.crew.probes.all(probe => probe.is_down())
  parts = world.crew.figures().flat_map(figure => figure.parts)

  run_for(edit world, 900)
  expect world.is_at_rest()
  var kept_dry = 0
  for hollow, level in unhindered(drops).levels {
    is_covered = level > 0 and parts.any(part => part.covers(center_of(hollow)))
    expect world.ground.levels[hollow] == if is_covered { 0 } else { level }
    if is_covered { kept_dry += 1 }
  }

  expect kept_dry > 800
}

test "a decoy drizzle keeps the probes out of a later stroke" {
  var world = dry_world(each(0..12))
  _ = dab(edit world, :drizzle, 40, spot: xy(100, 100))
  run_for(edit world, 90)
  drops = stroke(:shower, 80, xy(600, 400), xy(1000, 400), world.tick)
  world.apply(:release(drops))
  run_for(edit world, 1500)
  for hollow, level in unhindered(drops).levels {
    if level > 0 { expect world.ground.levels[hollow] == level }
  }
}

test "drying out takes the hanging rain too, and the probes give up" {
  var world = dry_world(1)
  world.apply(:release(stroke(:shower, 80, xy(300, 300), xy(600, 300), 0)))
  run_for(edit world, each(5, 60, 200, 315))
  world.apply(:dry_out)
  run_for(edit world, 900)
  expect world.ground.is_dry() and world.is_at_rest()
}

// Lands a stroke on dry ground. It counts the hollows that got only part of their rain, and those
// that got none of it.
fn blurred_and_dry(rain: Rain, from: Vector, to: Vector, seed: Int) -> (Int, Int) {
  var world = dry_world(seed), blurred = 0, dry = 0
  drops = stroke(rain, 100, from, to, 0)
  world.apply(:release(drops))
  levels = world.after_the_rain().ground.levels
  for hollow, due in unhindered(drops).levels {
    if 0 < levels[hollow] < due { blurred += 1 }
    if levels[hollow] == 0 and due > 0 { dry += 1 }
  }

  (blurred, dry)
}

test "a downpour that the probes only just reach still has crisp silhouettes" {
  (blurred, dry) = blurred_and_dry(:downpour, xy(795, 74), xy(902, 372), 29)
  expect blurred == 0
  expect dry > 400
}

// One probe covers some 250 hollows, so probes that kept out of the rain wouldn't pass.
test "strokes all over the ground get three or more silhouettes on average, and no blur" {
  set_time_limit(120s)
  rain = each(Rain.drizzle, Rain.shower, Rain.downpour)
  var rng = random.new(5), all_dry = 0
  for seed in 0..60 {
    ends = List.filled_by(2, _ => anywhere(edit rng))
    (blurred, dry) = blurred_and_dry(rain, ends[0], ends[1], seed)
    expect blurred == 0 and dry > 0
    all_dry += dry
  }

  expect all_dry / 60 > 750
}

// This goes by the hollows that are really sheltered, and not by `splash_range`.
fn step_crisply(edit world: World) {
  before = copy world.crew.probes
  landing = world.sky.filter(drop => drop.lands == world.tick + 1)
  world.step()
  if landing.is_empty() { return }
  for index, probe in world.crew.probes {
    is_still = probe.is_down() and probe.stance == before[index].stance
    expect is_still or not is_splashed(probe, landing)
  }
}

// Where a gesture goes is left to the seed, since generated numbers would crowd into a corner.
type Gesture =
  | flick(Rain, Radius)
  | hold(Rain, Radius, ticks: u8)
  | shine(Tone, Radius)
  | banana
  | whistle
  | pause(ticks: u8)

test "whatever is drawn, only a probe that lies still blocks rain" (
  gestures: List<Gesture>,
  seed: u16,
) {
  set_time_limit(120s)
  var world = dry_world(seed), rng = random.new(seed)
  for gesture in gestures[..min(gestures.size, 8)] {
    spots = List.filled_by(2, _ => anywhere(edit rng))
    match gesture {
      :flick(rain, radius) =>
        world.apply(:release(stroke(rain, radius, spots[0], spots[1], world.tick)))
      :hold(rain, radius, ticks) => {
        var cloud = Cloud(Brush { rain, radius }, world.tick, seed)
        world.apply(:release(cloud.move_to(spots[0], world.tick)))
        for _ in 0..ticks {
          world.apply(:release(cloud.linger(world.tick)))
          step_crisply(edit world)
        }
      }
      :shine(tone, radius) =>
        world.apply(:release(light_along(tone, radius, spots, start: world.tick)))
      :banana => world.apply(:banana(spots[0]))
      :whistle => world.apply(:whistle)
      :pause(ticks) => for _ in 0..ticks { step_crisply(edit world) }
    }
  }

  while not world.is_at_rest() and world.tick < 10_000 { step_crisply(edit world) }
  expect world.is_at_rest()
}

fn with_falls(counts: [u32]) -> World {
  var crew = Crew(1)
  crew.set_falls(counts)
  World(Ground(), crew)
}

test "falls that were added or struck out elsewhere count here too" {
  var merged = with_falls([2, 3, 5, 2, 0])
  merged.take_in(with_falls([2, 2, 2, 2, 2]), with_falls([4, 2, 3, 0, 0]))
  expect falls_in(merged) == [4, 3, 6, 0, 0]
}

test "rain and light take effect as they arrive, and in a tie the rain is first" {
  (rain_lands, left) = each((39, 75), (40, 75), (41, 105))

  // They hang over the first hollow, in a corner that no probe gets to in time.
  var drops: List<Drop> = [
    drop_at(2, 2, load: :light(75), lands: 40),
    drop_at(2, 2, load: :rain(30), lands: rain_lands),
  ]
  if each(false, true) { drops.reverse() }
  var world = wet_world(1, level: 200)
  world.apply(:release(drops))
  expect world.after_the_rain().ground.levels[0] == left
}

// These figures were recorded and not worked out, so any change in what the probes do will show.
test "the same rain, light, banana and luck always give the same puddles" {
  (seed, rain) = each((0, 427_387), (1, 424_189), (2, 424_227), (3, 413_190))
  var world = dry_world(seed)
  world.apply(:release(stroke(:shower, 100, xy(100, 40), xy(1000, 400), 0)))
  run_for(edit world, 30)
  world.apply(:banana(xy(200, 560)))
  run_for(edit world, 270)
  world.apply(:release(light_along(:pale, 80, [xy(900, 100), xy(300, 300)], start: world.tick)))
  while not world.is_at_rest() { world.step() }
  expect world.tick == 1098 and world.ground.levels.sum(level => Int(level)) == rain
}
