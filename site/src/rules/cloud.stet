// The brush. A cloud turns a stroke into drops.
import math
import random
import ./drop { Drop, ticks_per_second, widest_spread }
import ./vector { Vector, xy }

// Lighter drops hang for longer, which makes drizzle the best decoy.
pub table Rain | weight: u8 | hang_seconds: Int {
  drizzle      | 9          | 7
  shower       | 31         | 5
  downpour     | 84         | 4
}

pub const smallest_radius = 10
pub const largest_radius = 130
pub type Radius = Int where smallest_radius <= it <= largest_radius

pub data Brush { rain: Rain, radius: Radius }

// A small cloud has small drops, so that it can draw a fine line.
pub fn spread_of(radius: Radius) -> u8 { u8(7 + radius / 5) }

// At this spacing, the splashes add up to an almost level coat.
fn Brush.spacing(self) -> F64 { F64(spread_of(@radius)) * 0.75 }

// A cloud is held still once it has stayed this long within `tremble` of where it stopped.
const ticks_to_settle = ticks_per_second / 2
const tremble = 10.0

// A cloud that's held still adds another coat of rain in this many ticks.
const ticks_per_coat = 100.0

// The lattice is askew, or a stroke that's nearly level would have steps in its edge.
const lattice_angle = 31.7

// No hand is steady, so ground at a cloud's rim keeps slipping out from under it and back. The
// cloud has only left a point once it's this far clear.
pub const wobble = 10.0

const golden_angle = 137.507764
const silver_ratio = 2.41421356

// A point where a cloud may have stopped, and the ticks that it has stayed near there since.
type Stop { spot: Vector, ticks: Int = 0 }

// One stroke. Drops that were scattered at random would give blotches, so a cloud lays a lattice
// over the ground, and lets go of a drop at each point that it comes to. `coated` has those
// that it hasn't left since.
pub type Cloud {
  pub readonly brush: Brush,
  began: Int,
  rng: random.Rng,
  lattice_origin: Vector,
  pub readonly position: Vector? = none,
  coated: List<Vector> = [],
  stops: List<Stop> = [],
  drips: Int = 0,
  drips_owed: F64 = 0.0,
}

fn Cloud.is_held_still(self) -> Bool { @stops.any(stop => stop.ticks >= ticks_to_settle) }

pub fn Cloud.new(brush: Brush, tick: Int, seed: Int) -> Cloud {
  var rng = random.new(seed)
  lattice_origin = xy(rng.float(), rng.float()) * brush.spacing()
  Cloud { brush, began: tick, rng, lattice_origin }
}

// Every drop hangs for several seconds, and its splash is no wider than the probes allow for.
spec fn is_slow_rain(drop: Drop, tick: Int) -> Bool {
  3 * ticks_per_second <= drop.lands - tick <= 10 * ticks_per_second
    and drop.spread <= widest_spread
}

// Moves in a straight line, and rains on all that it comes to.
pub fn Cloud.move_to(edit self, to: Vector, tick: Int) -> List<Drop> {
  claim every drop in result { is_slow_rain(drop, tick) }

  from = replace(edit @position, to) else to
  radius = F64(@brush.radius)
  var drops = List<Drop>()
  for point in @lattice_around(from, to) {
    if point.distance_to_segment(from, to) <= radius and not @coated.has(point) {
      @coated.push(point)
      drops.push(@release(point, tick))
    }
  }

  @coated.retain(point => point.distance_to(to) <= radius + wobble)

  // A hand never quite stops, so until the cloud is held still, any point may prove to be the one.
  @stops.retain(stop => stop.spot.distance_to(to) <= tremble)
  if not @is_held_still() { @stops.push(Stop { spot: to }) }
  drops
}

// Lets one tick pass, and drips if it's held still. The drops spiral like a sunflower's seeds, to
// fall evenly.
pub fn Cloud.linger(edit self, tick: Int) -> List<Drop> {
  claim every drop in result { is_slow_rain(drop, tick) }

  // Until it's held still it doesn't drip, and nothing is owed for the wait.
  claim if not old @is_held_still() {
    result.is_empty() and identical(@drips_owed, old @drips_owed)
  }

  is_dripping = @is_held_still()
  for edit stop in @stops { stop.ticks += 1 }
  if not is_dripping { return [] }

  center = @position else return []
  radius = F64(@brush.radius)
  @drips_owed += math.pi * (radius / @brush.spacing()).powi(2) / ticks_per_coat
  var drops = List<Drop>()
  while @drips_owed >= 1.0 {
    distance = radius * (F64(@drips) * silver_ratio).floor_mod(1.0).sqrt()
    drops.push(@release(center + xy(distance, 0).rotated(F64(@drips) * golden_angle), tick))
    @drips += 1
    @drips_owed -= 1.0
  }

  drops
}

fn Cloud.lattice_around(self, from: Vector, to: Vector) -> List<Vector> {
  var points = List<Vector>()
  (start, end) = (from.rotated(-lattice_angle), to.rotated(-lattice_angle))
  (left, right) = @lattice_span(start.x, end.x)
  (top, bottom) = @lattice_span(start.y, end.y)
  for row in top..=bottom {
    for column in left..=right {
      point = @lattice_origin + xy(F64(column), F64(row)) * @brush.spacing()
      points.push(point.rotated(lattice_angle))
    }
  }

  points
}

// The first and last lines of the lattice that the cloud can touch between two coordinates.
fn Cloud.lattice_span(self, from: F64, to: F64) -> (Int, Int) {
  (radius, spacing) = (F64(@brush.radius), @brush.spacing())
  first = ((min(from, to) - radius) / spacing).floor()
  last = ((max(from, to) + radius) / spacing).floor()
  (first.to_int_clamped(), last.to_int_clamped())
}

fn Cloud.release(edit self, point: Vector, tick: Int) -> Drop {
  (x, y) = point.rounded()
  Drop {
    x,
    y,
    spread: spread_of(@brush.radius),
    load: :rain(@brush.rain.weight),
    born: tick,
    lands: tick + @brush.rain.hang_seconds * ticks_per_second + @rng.below(ticks_per_second / 2),
    stroke_began: @began,
  }
}
