import random
import ./scenes { drop_at }

// Sends a probe after one drop, and gives its state at each tick.
fn errand(character: Character, sky: [Drop], seed: Int, ground: Ground = Ground()) -> List<Probe> {
  var probe = Probe(character), rng = random.new(seed)
  probe.set_off(sky[0].spot())
  List.filled_by(1000, tick => {
    probe.step(sky.filter(drop => drop.lands >= tick), ground, tick, edit rng)
    probe
  })
}

test "a probe is flat under the rain as it lands, and then measures it and goes home" (seed: u8) {
  for character in Character.all {
    states = errand(character, [drop_at(560, 350, lands: 300)], seed)
    expect states[300].activity is :playing_dead(_)
    expect states[300].stance.hips.distance_to(xy(560, 350)) < 40.0
    expect states[300..].any(probe => probe.activity == :measuring)
    expect states[999].is_at_ease() and states[999].falls == 1
    expect states[999].stance.hips == Probe(character).stance.hips
  }
}

test "a probe that comes too late still goes home" (seed: u8) {
  states = errand(:huggins, [drop_at(1050, 550, lands: 30)], seed)
  expect not states[30].is_down() and states[999].is_at_ease()
}

test "a probe overshoots on a lake, and falls" {
  var lake = Ground()
  lake.catch_drop(drop_at(560, 400, spread: 255, load: :rain(255)), [])
  sky = [drop_at(560, 350, lands: 300)]
  (on_sand, on_lake) = (errand(:major, sky, 1), errand(:major, sky, 1, ground: lake))
  expect on_lake[300].last_mishap?.cause == :lake and on_sand[300].last_mishap?.cause != :lake
  expect on_lake[300].stance.hips.y > on_sand[300].stance.hips.y + 30.0
}

test "a tumble hops, slides to a stop and stays in the picture" {
  (start, velocity) = (xy(500, 300), xy(5, 0))
  expect tumbled_to(start, velocity, 16).y.is_near(266.25, 0.01)
  expect tumbled_to(start, velocity, tumble_ticks).distance_to(xy(548, 304.5)) < 0.1
  expect tumbled_to(xy(1070, 550), xy(5, 5), tumble_ticks) == xy(1075, 555)
}

test "a fallen probe keeps still through a long gap between two drops" {
  states = errand(
    each(Character.huggins, Character.spud),
    [drop_at(560, 350, lands: 300), drop_at(560, 350, lands: 700)],
    1,
  )
  expect states[300..=700].all(probe => probe.stance == states[300].stance)
  expect states[760].stance != states[300].stance
}
