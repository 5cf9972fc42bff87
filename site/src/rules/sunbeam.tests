import random
import ./ground { Ground }
import ./scenes { glide, light_along, wet_ground }
import ./vector { xy }

fn on_a_lake(glints: [Drop]) -> Ground {
  var lake = wet_ground(255)
  lake.catch_light(glints, [])
  lake
}

fn expect_clean_edge(ground: Ground, corners: [Vector], radius: Int, tone: Int) {
  for hollow, level in ground.levels {
    var distance = center_of(hollow).distance_to(corners[0])
    for index in 1..corners.size {
      distance =
        min(distance, center_of(hollow).distance_to_segment(corners[index - 1], corners[index]))
    }

    if distance <= F64(radius - 5) { expect level == tone }
    if distance > F64(radius + 5) { expect level == 255 }
    expect level == tone or level == 255
  }
}

test "a stripe has exactly its tone and a clean edge, whether it's slow or quick" {
  set_time_limit(120s)
  (tone, level) = each((Tone.dry, 0), (Tone.pale, 20), (Tone.gray, 75))
  radius: Radius = each(10, 100)
  (from, to) = (xy(200, 300), xy(800, 300))
  glints = light_along(tone, radius, glide(from, to, each(30.0, 600.0)))
  expect_clean_edge(on_a_lake(glints), [from, to], radius, level)
}

test "drawing twice, or holding still for six seconds, dries no further" {
  (tone, level) = each((Tone.pale, 20), (Tone.gray, 75))
  (from, to) = (xy(200, 300), xy(800, 300))
  once = light_along(tone, 100, glide(from, to, 600))
  expect light_along(tone, 100, glide(from, to, 600) + List.filled(360, to)) == once
  twice = once + light_along(tone, 100, glide(to, from, 600))
  expect_clean_edge(on_a_lake(twice), [from, to], 100, level)
}

// In units a second.
type Speed = Int where 1000 <= it <= 100_000

// Some corners are on the very edge of the ground.
test "any path has a clean edge, at any size" (radius: Radius, speed: Speed, seed: u16) {
  set_time_limit(120s)
  var rng = random.new(seed)
  corners = List.filled_by(1 + rng.below(4), _ => {
    xy(
      (rng.float() * 1400.0 - 140.0).clamp(0.0, 1120.0),
      (rng.float() * 800.0 - 100.0).clamp(0.0, 600.0),
    )
  })

  var path: List<Vector> = [corners[0]]
  for index in 1..corners.size {
    path += glide(corners[index - 1], corners[index], F64(speed))
  }

  expect_clean_edge(on_a_lake(light_along(:pale, radius, path)), corners, radius, 20)
}

test "coming back sends more light to ground that the beam had left" {
  (from, to) = (xy(200, 300), xy(800, 300))
  back = light_along(:dry, 50, [from, to, from]).filter(glint => glint.born == 2)
  for hollow, level in on_a_lake(back).levels {
    if center_of(hollow).distance_to_segment(from, xy(690, 300)) <= 45.0 { expect level == 0 }
  }
}
