import ./ground { center_of }
import ./scenes { dry_world, run_for, stroke }
import ./vector { xy }

// What the drops would leave if there were no probes.
fn unhindered(drops: [Drop]) -> Ground {
  var ground = Ground()
  ground.catch_drops(drops, [])
  ground
}

test "a shower prints each fallen probe's outline, and is untouched everywhere else" {
  var world = dry_world(each(0..6))
  drops = stroke(:shower, 110, xy(150, 300), xy(970, 300), 0)
  world.apply(:rain(drops))
  run_for(edit world, 299)
  expect world.ground.is_dry() and world.crew.probes.all(probe => probe.is_down())
  parts = world.crew.figures().flat_map(figure => figure.parts)

  run_for(edit world, 900)
  expect world.is_at_rest()
  var kept_dry = 0
  for hollow, level in unhindered(drops).levels {
    is_covered = level > 0 and parts.any(part => part.covers(center_of(hollow)))
    expect world.ground.levels[hollow] == if is_covered { 0 } else { level }
    if is_covered { kept_dry += 1 }
  }

  expect kept_dry > 800
}

test "a decoy drizzle keeps the probes out of a later stroke" {
  var world = dry_world(each(0..12))
  world.apply(:rain(stroke(:drizzle, 40, xy(100, 100), xy(100, 100), 0)))
  run_for(edit world, 90)
  drops = stroke(:shower, 80, xy(600, 400), xy(1000, 400), world.tick)
  world.apply(:rain(drops))
  run_for(edit world, 1500)
  for hollow, level in unhindered(drops).levels {
    if level > 0 { expect world.ground.levels[hollow] == level }
  }
}

test "drying out takes the hanging rain too, and the probes give up" {
  var world = dry_world(1)
  world.apply(:rain(stroke(:shower, 80, xy(300, 300), xy(600, 300), 0)))
  run_for(edit world, each(5, 60, 200, 315))
  world.apply(:dry_out)
  run_for(edit world, 900)
  expect world.ground.is_dry() and world.is_at_rest()
}

test "a row of peels leaves a row of probes on their heads, waiting for rain" {
  var world = dry_world(each(0..3))
  peels = List.filled_by(5, index => xy(120.0 + 220.0 * F64(index), 580))
  for peel in peels { world.apply(:peel(peel)) }
  run_for(edit world, 2)
  expect world.peels().sorted_by(peel => peel.x) == peels

  run_for(edit world, 700)
  expect world.peels().is_empty()
  for index, probe in world.crew.probes.sorted_by(probe => probe.stance.hips.x) {
    expect probe.activity == :kicking(:headstand) and probe.feet().distance_to(peels[index]) < 8.0
  }
}

test "every peel trips someone, wherever it's dropped" (spots: List<(i16, i16)>) {
  var world = dry_world(1)
  peels = spots[..min(spots.size, 8)]
  for (x, y) in peels { world.apply(:peel(xy(F64(x), F64(y)))) }
  run_for(edit world, 2800)
  expect world.is_at_rest() and world.crew.probes.sum(probe => probe.falls) == peels.size
}
