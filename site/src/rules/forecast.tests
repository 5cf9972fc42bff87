import ./cloud { Brush }
import ./scenes { draw, drop_at, glide, light_along, rain_along, wet_world }
import ./world { World }

test "the next landing ignores rain that's elsewhere" {
  sky = [drop_at(100, 100, lands: 90), drop_at(110, 100, lands: 70), drop_at(500, 100, lands: 10)]
  expect next_landing(sky, xy(100, 100), 50) == 70
  expect next_landing(sky, xy(300, 100), 50) is none
}

test "an earlier stroke wins over a nearer and heavier one" {
  sky = [
    drop_at(100, 100, stroke_began: 9),
    drop_at(105, 100, stroke_began: 9),
    drop_at(900, 500, stroke_began: 2),
  ]
  expect best_spot(sky, 0, xy(100, 100), 6, []) == xy(900, 500)
  expect best_spot([], 0, xy(100, 100), 6, []) is none
}

test "a probe picks a spot of its own, if it can get there in time" {
  sky = [drop_at(100, 100), drop_at(900, 100)]
  expect best_spot(sky, 0, xy(100, 0), 6, [xy(110, 100)]) == xy(900, 100)
  expect best_spot(sky, 150, xy(100, 0), 6, [xy(110, 100)]) == xy(100, 100)
}

test "a probe would rather lie whole in a crowd than be cut off by any edge" {
  (x, y) = each((560, 20), (560, 100), (560, 590), (30, 300), (1090, 300))
  sky = List.filled(100, drop_at(i16(x), i16(y))) + [drop_at(800, 120)]
  expect best_spot(sky, 0, xy(560, 0), 6, [xy(800, 120)]) == xy(800, 120)
}

test "a probe settles for lying nearly whole, or else for whatever the stroke has" {
  expect best_spot([drop_at(500, 20), drop_at(900, 90)], 0, xy(500, 0), 6, [xy(900, 90)])
    == xy(900, 90)
  expect best_spot([drop_at(500, 20)], 0, xy(500, 0), 6, []) == xy(500, 20)
}

test "a probe goes to the far rim of a sunbeam on the horizon" {
  spot = best_spot(light_along(:dry, 130, [xy(0, 0), xy(1120, 0)]), 0, xy(560, 0), 6, [])
    else panic("it has a spot")
  expect 120.0 <= spot.y <= 135.0
}

// How many probes lie 80 or more from every edge as a stroke's last drops land.
fn count_lying_inside(take world: World, drops: [Drop]) -> Int {
  draw(edit world, drops)
  world.after_the_rain().crew.probes.count(probe => {
    hips = probe.stance.hips
    probe.is_down() and 80.0 <= hips.x <= 1040.0 and 80.0 <= hips.y <= 520.0
  })
}

test "under a stroke along the top, three probes in five lie well inside the picture" {
  set_time_limit(120s)
  (is_light, level) = (each(false, true), u8(each(0, 255)))
  (shower, path) = (Brush { rain: :shower, radius: 100 }, glide(xy(0, 80), xy(1120, 80), 1120))
  counts = List.filled_by(40, seed => {
    drops = if is_light {
      light_along(:dry, 100, path)
    } else {
      rain_along(shower, path, seed: seed)
    }

    count_lying_inside(wet_world(seed, level: level), drops)
  })

  expect counts.sum() >= 120
}
