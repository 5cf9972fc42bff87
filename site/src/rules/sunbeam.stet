// The brush that dries. A sunbeam turns a stroke into glints.
import random
import ./cloud { Radius, spread_of, wobble }
import ./drop { Drop, ticks_per_second, widest_spread }
import ./ground { Hollow, center_of, hollows_around, is_lit }
import ./vector { Vector }

// `level` is the most rain that a lit hollow keeps.
pub table Tone | title: Str | level: u8 {
  gray         | "Gray"     | 75
  pale         | "Pale"     | 20
  dry          | "Dry"      | 0
}

// Glints are round, so the edge that they make may be this far out either way, before rounding.
const slack = 2.0

// A long move is made in legs, so that only the hollows near it are looked at.
const longest_leg = 200.0

// One stroke. `lit` has the hollows that it has sent light to, and hasn't left since.
pub type Sunbeam {
  tone: Tone,
  pub readonly radius: Radius,
  began: Int,
  rng: random.Rng,
  pub readonly position: Vector? = none,
  lit: Set<Hollow> = Set(),
}

pub fn Sunbeam.new(tone: Tone, radius: Radius, tick: Int, seed: Int) -> Sunbeam {
  Sunbeam { tone, radius, began: tick, rng: random.new(seed) }
}

// Every glint has the stroke's tone, hangs for five to five and a half seconds, and is no wider
// than the probes allow for.
spec fn is_slow_light(glint: Drop, tone: Tone, tick: Int) -> Bool {
  glint.load == :light(tone.level)
    and 5 * ticks_per_second < glint.lands - tick <= 11 * ticks_per_second / 2
    and glint.spread <= widest_spread
}

// Moves in a straight line, and sends light to all that it comes to.
pub fn Sunbeam.move_to(edit self, to: Vector, tick: Int) -> List<Drop> {
  claim every glint in result { is_slow_light(glint, old @tone, tick) }
  claim @tone == old @tone and @radius == old @radius

  from = replace(edit @position, to) else to
  legs = max((from.distance_to(to) / longest_leg).ceil().to_int_clamped(), 1)
  stride = (to - from) / F64(legs)
  var glints = List<Drop>()
  for leg in 0..legs {
    start = from + stride * F64(leg)
    glints.append(@shine_along(start, start + stride, tick))
  }

  reach = F64(@radius) + wobble
  @lit.retain(hollow => center_of(hollow).distance_to(to) <= reach)
  glints
}

// Each hollow that's still unlit gets a glint, which lights its neighbors too. One near the rim is
// drawn in toward the path, so that it doesn't spill over.
fn Sunbeam.shine_along(edit self, from: Vector, to: Vector, tick: Int) -> List<Drop> {
  claim every glint in result { is_slow_light(glint, old @tone, tick) }
  claim @tone == old @tone and @radius == old @radius

  radius = F64(@radius)
  furthest = radius + slack - F64(spread_of(@radius))
  (x, y) = ((from + to) / 2.0).rounded()
  reach = u8((from.distance_to(to) / 2.0 + radius).ceil().to_int_clamped())
  var glints = List<Drop>()
  for hollow in hollows_around(x, y, reach) {
    offset = center_of(hollow).offset_from_segment(from, to)
    if offset.length() > radius - slack or @lit.has(hollow) { continue }
    spot = center_of(hollow) - offset.with_length(max(offset.length() - furthest, 0.0))
    glints.push(@release(spot, tick))
  }

  glints
}

fn Sunbeam.release(edit self, spot: Vector, tick: Int) -> Drop {
  (x, y) = spot.rounded()
  glint = Drop {
    x,
    y,
    spread: spread_of(@radius),
    load: :light(@tone.level),
    born: tick,

    // Some of this tick has gone already, so the five seconds count from the next.
    lands: tick + 1 + 5 * ticks_per_second + @rng.below(ticks_per_second / 2),
    stroke_began: @began,
  }

  for hollow in hollows_around(x, y, glint.spread) {
    if is_lit(glint, hollow) { @lit.add(hollow) }
  }

  glint
}
