// Strokes of light, with the probes in their way.
import ./cloud { Radius }
import ./figure { Figure }
import ./ground { Ground, center_of, hollow_count, is_sheltered }
import ./scenes {
  draw, dry_world, glide, light_along, major, run_for, stroke, unhindered, wet_ground, wet_world,
}
import ./sunbeam { Tone }
import ./vector { Vector, xy }
import ./world { World }

fn shine(edit world: World, tone: Tone, radius: Radius, path: [Vector]) {
  draw(edit world, light_along(tone, radius, path, start: world.tick))
}

// Lets everything land, and gives the figures of those that lay still for it.
fn figures_printed(edit world: World) -> List<Figure> {
  var figures = List<Figure>()
  while not world.sky.is_empty() {
    before = copy world.crew.probes
    world.step()
    for index, probe in world.crew.probes {
      if probe.activity is :playing_dead(_) and before[index].activity != probe.activity {
        figures.push(probe.figure())
      }
    }
  }

  figures
}

// A Dry stroke on a full lake. Gives the number of hollows that stayed dark inside it.
fn expect_print(ground: Ground, from: Vector, to: Vector, radius: F64, figures: [Figure]) -> Int {
  var dark = 0
  for hollow, level in ground.levels {
    distance = center_of(hollow).distance_to_segment(from, to)
    if distance > radius + 5.0 { expect level == 255 }
    if distance > radius - 5.0 { continue }
    expect level == if is_sheltered(hollow, figures) { 255 } else { 0 }
    if level == 255 { dark += 1 }
  }

  dark
}

test "nothing dries for five seconds, and then a stripe does, but for the probes' shadows" {
  var world = wet_world(each(0..6))
  (from, to) = (xy(200, 300), xy(800, 300))
  shine(edit world, :dry, 100, glide(from, to, 600))
  run_for(edit world, 300 - world.tick)
  expect world.ground == wet_ground(255)
  early = world.crew.probes
    .filter(probe => probe.activity is :playing_dead(_))
    .map(probe => probe.figure())
  figures = early + figures_printed(edit world)
  expect world.tick <= 60 + 330
  expect expect_print(world.ground, from, to, 100, figures) > 400
}

test "gray sunbeams turn banded showers into an even wash, and leave dry silhouettes dry" {
  set_time_limit(120s)
  var world = dry_world(each(0..3))
  lines = [0.0, 150.0, 300.0, 450.0, 600.0]
  for y in lines {
    draw(edit world, stroke(:shower, 100, xy(0, y), xy(1120, y), world.tick))
  }

  var figures = figures_printed(edit world)
  banded = copy world.ground.levels
  expect banded.count(level => level > 150) > 1000 and banded.count(level => level == 0) > 400

  for y in lines {
    shine(edit world, :gray, 100, glide(xy(0, y), xy(1120, y), 2000))
  }

  figures += figures_printed(edit world)
  for hollow, level in world.ground.levels {
    if not is_sheltered(hollow, figures) { expect level == 75 }
    if banded[hollow] == 0 { expect level == 0 }
  }

  expect world.ground.levels.count(level => level == 75) > hollow_count * 3 / 4
}

test "a tripped probe waits for the light, and leaves its dark figure" {
  var world = wet_world(each(0..4))
  spot = xy(560, 300)
  world.apply(:banana(spot))

  // After the longer pause, it would have got up before the light arrived.
  run_for(edit world, each(150, 700))
  shine(edit world, :dry, 130, [spot])
  figures = figures_printed(edit world)
  expect major(world).activity == :playing_dead(:headstand)
  expect expect_print(world.ground, spot, spot, 130, figures) > 200
}

test "a downpour that overtakes a sunbeam is dried by it" {
  var world = dry_world(each(0..12))
  spot = xy(500, 300)
  shine(edit world, :dry, 130, [spot])
  run_for(edit world, 14)
  draw(edit world, stroke(:downpour, 50, spot, spot, 15))
  run_for(edit world, 284)
  expect not world.ground.is_dry() and world.after_the_rain().ground.is_dry()
}

test "a drizzle that a sunbeam overtakes all stays" {
  var world = dry_world(each(0..12))
  spot = xy(500, 300)
  drizzle = stroke(:drizzle, 50, spot, spot, 0)
  draw(edit world, drizzle)
  run_for(edit world, 14)
  shine(edit world, :dry, 130, [spot])
  var expected = Ground()
  expected.catch_drops(drizzle, figures_printed(edit world))
  expect world.ground == expected and not expected.is_dry()
}

test "a decoy of light or of drizzle keeps the probes out of a later sunbeam" {
  set_time_limit(120s)
  var world = wet_world(each(0..40))
  (corner, from, to) = (xy(60, 540), xy(650, 300), xy(1050, 300))
  is_light = each(true, false)
  draw(
    edit world,
    if is_light {
      light_along(:dry, 60, [corner])
    } else {
      stroke(:drizzle, 60, corner, corner, 0)
    },
  )
  run_for(edit world, 119)
  shine(edit world, :dry, 60, glide(from, to, 1000))
  for hollow, level in world.after_the_rain().ground.levels {
    if center_of(hollow).distance_to_segment(from, to) <= 55.0 { expect level == 0 }
  }
}

test "a decoy of light keeps the probes out of a later shower" {
  var world = dry_world(each(0..12))
  shine(edit world, :dry, 60, [xy(60, 540)])
  run_for(edit world, 119)
  shower = stroke(:shower, 60, xy(650, 300), xy(1050, 300), world.tick)
  draw(edit world, shower)
  expect world.after_the_rain().ground == unhindered(shower)
}

test "wisps rise only from hollows that have just dried, and then fade" {
  level = u8(each(75, 76))
  var world = wet_world(1, level: level), risen = 0
  shine(edit world, :gray, 130, [xy(560, 300)])
  while not world.is_at_rest() {
    before = copy world.ground.levels
    world.step()
    for wisp in world.wisps.filter(wisp => wisp.born == world.tick) {
      (x, y) = wisp.spot.rounded()
      hollow = Int(y) / 4 * 140 + x / 8
      expect world.ground.levels[hollow] < before[hollow]
      risen += 1
    }
  }

  expect world.wisps.is_empty() and if level == 75 { risen == 0 } else { risen > 20 }
}
