// Helpers that several files' tests share.
import random
import ./cast { Character }
import ./cloud { Brush, Cloud, Radius, Rain }
import ./crew { Crew }
import ./drop { Drop, Load }
import ./film { Shot }
import ./ground { Ground, center_of, hollow_count, hollows_around, middle, reaches }
import ./probe { Probe }
import ./reel { Direction, Reel }
import ./sunbeam { Sunbeam, Tone }
import ./vector { Vector, xy }
import ./world { World }

pub fn dry_world(seed: Int) -> World { World(Ground(), Crew(seed)) }

pub fn wet_ground(level: u8) -> Ground {
  Ground.from_levels(List.filled(hollow_count, level)) else panic("it has every hollow")
}

pub fn wet_world(seed: Int, level: u8 = 255) -> World { World(wet_ground(level), Crew(seed)) }

// Dry ground, just as the whistle has been blown.
pub fn called_world(seed: Int) -> World {
  var world = dry_world(seed)
  world.apply(:whistle)
  world
}

pub fn probe_of(world: World, character: Character) -> read Probe {
  world.crew.probes[Int(character)]
}

// His post is the nearest to the middle of the ground, so he's the one that most tests trip.
pub fn major(world: World) -> read Probe { probe_of(world, :major) }

pub fn falls_in(world: World) -> List<Int> { world.crew.probes.map(probe => probe.falls) }

pub fn is_home(probe: Probe) -> Bool {
  probe.is_at_attention() and probe.stance.hips == Probe(probe.character).stance.hips
}

pub fn are_home(world: World) -> Bool { world.crew.probes.all(probe => is_home(probe)) }

pub fn anywhere(edit rng: random.Rng) -> Vector { xy(rng.float() * 1120.0, rng.float() * 600.0) }

// One drop that no cloud made.
pub fn drop_at(
  x: i16,
  y: i16,
  spread: u8 = 10,
  load: Load = :rain(100),
  lands: Int = 300,
  stroke_began: Int = 0,
) -> Drop {
  Drop { x, y, spread, load, born: 0, lands, stroke_began }
}

// The drops of a straight stroke that's drawn in an instant.
pub fn stroke(rain: Rain, radius: Radius, from: Vector, to: Vector, tick: Int) -> List<Drop> {
  var cloud = Cloud(Brush { rain, radius }, tick, 1)
  var drops = cloud.move_to(from, tick)
  drops.append(cloud.move_to(to, tick))
  drops
}

// Releases a dab, and gives its drops.
pub fn dab(edit world: World, rain: Rain, radius: Radius, spot: Vector = middle) -> List<Drop> {
  drops = stroke(rain, radius, spot, spot, world.tick)
  world.apply(:release(drops))
  drops
}

// Where a steady hand is at each tick. `speed` is in units a second.
pub fn glide(from: Vector, to: Vector, speed: F64) -> List<Vector> {
  ticks = (from.distance_to(to) / speed * 60.0).ceil().to_int_clamped()
  List.filled_by(ticks, tick => from + (to - from).with_length(speed * F64(tick) / 60.0)) + [to]
}

// What a cloud lets go of in each tick, if it spends one at each point in turn, from `start` on.
pub fn rain_by_tick(
  brush: Brush,
  path: [Vector],
  start: Int = 0,
  seed: Int = 1,
) -> List<List<Drop>> {
  var cloud = Cloud(brush, start, seed), released = List<List<Drop>>()
  for done, point in path {
    drops = cloud.move_to(point, start + done)
    released.push(drops + cloud.linger(start + done))
  }

  released
}

// All of that cloud's drops.
pub fn rain_along(brush: Brush, path: [Vector], start: Int = 0, seed: Int = 1) -> List<Drop> {
  rain_by_tick(brush, path, start: start, seed: seed).flat_map(drops => drops)
}

// The glints of a sunbeam that's led in the same way.
pub fn light_along(tone: Tone, radius: Radius, path: [Vector], start: Int = 0) -> List<Drop> {
  var beam = Sunbeam(tone, radius, start, 1), glints = List<Drop>()
  for done, point in path { glints.append(beam.move_to(point, start + done)) }
  glints
}

// What the drops would leave if there were no probes.
pub fn unhindered(drops: [Drop]) -> Ground {
  var ground = Ground()
  ground.catch_drops(drops, [])
  ground
}

// Whether any of the drops reaches a hollow that the probe covers.
pub fn is_splashed(probe: Probe, drops: [Drop]) -> Bool {
  figure = probe.figure()
  drops.any(drop => {
    hollows_around(drop.x, drop.y, drop.spread)
      .any(hollow => reaches(drop, hollow) and figure.covers(center_of(hollow)))
  })
}

pub fn run_for(edit world: World, ticks: Int) {
  for _ in 0..ticks { world.step() }
}

// Releases each drop in the tick that it was born, as the page does.
pub fn draw(edit world: World, drops: [Drop]) {
  last = drops.last() else return
  for tick in world.tick..=last.born {
    world.apply(:release(drops.filter(drop => drop.born == tick)))
    world.step()
  }
}

// Plays a film through, and gives each frame that shows.
pub fn frames_of(film: List<Shot>, direction: Direction) -> List<World> {
  var reel = Reel(film, direction), frames = List<World>()
  while reel.frame() is some(still) {
    frames.push(still)
    reel.advance()
  }

  frames
}
