// Helpers that several files' tests share.
import ./cloud { Brush, Cloud, Radius, Rain }
import ./crew { Crew }
import ./drop { Drop }
import ./film { Shot }
import ./ground { Ground, center_of, hollow_count, hollows_around, reaches }
import ./probe { Probe }
import ./reel { Direction, Reel }
import ./sunbeam { Sunbeam, Tone }
import ./vector { Vector }
import ./world { World }

pub fn dry_world(seed: Int) -> World { World(Ground(), Crew(seed)) }

pub fn wet_ground(level: u8) -> Ground {
  Ground.from_levels(List.filled(hollow_count, level)) else panic("it has every hollow")
}

pub fn wet_world(seed: Int, level: u8 = 255) -> World { World(wet_ground(level), Crew(seed)) }

// The drops of a straight stroke that's drawn in an instant.
pub fn stroke(rain: Rain, radius: Radius, from: Vector, to: Vector, tick: Int) -> List<Drop> {
  var cloud = Cloud(Brush { rain, radius }, tick, 1)
  var drops = cloud.move_to(from, tick)
  drops.append(cloud.move_to(to, tick))
  drops
}

// Where a steady hand is at each tick. `speed` is in units a second.
pub fn glide(from: Vector, to: Vector, speed: F64) -> List<Vector> {
  ticks = (from.distance_to(to) / speed * 60.0).ceil().to_int_clamped()
  List.filled_by(ticks, tick => from + (to - from).with_length(speed * F64(tick) / 60.0)) + [to]
}

// The glints of a sunbeam that spends a tick at each point in turn, from the tick `start`.
pub fn light_along(tone: Tone, radius: Radius, path: [Vector], start: Int = 0) -> List<Drop> {
  var beam = Sunbeam(tone, radius, start, 1), glints = List<Drop>()
  for done, point in path { glints.append(beam.move_to(point, start + done)) }
  glints
}

// What the drops would leave if there were no probes.
pub fn unhindered(drops: [Drop]) -> Ground {
  var ground = Ground()
  ground.catch_drops(drops, [])
  ground
}

// Whether any of the drops reaches a hollow that the probe covers.
pub fn is_splashed(probe: Probe, drops: [Drop]) -> Bool {
  figure = probe.figure()
  drops.any(drop => {
    hollows_around(drop.x, drop.y, drop.spread)
      .any(hollow => reaches(drop, hollow) and figure.covers(center_of(hollow)))
  })
}

pub fn run_for(edit world: World, ticks: Int) {
  for _ in 0..ticks { world.step() }
}

// Releases each drop in the tick that it was born, as the page does.
pub fn draw(edit world: World, drops: [Drop]) {
  last = drops.last() else return
  for tick in world.tick..=last.born {
    world.apply(:rain(drops.filter(drop => drop.born == tick)))
    world.step()
  }
}

// Plays a film through, and gives each frame that shows.
pub fn frames_of(film: List<Shot>, direction: Direction) -> List<World> {
  var reel = Reel(film, direction), frames = List<World>()
  while reel.frame() is some(still) {
    frames.push(still)
    reel.advance()
  }

  frames
}
