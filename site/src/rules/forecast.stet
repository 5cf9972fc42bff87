// What a probe can tell by looking at the sky.
import ./anatomy { longest_reach }
import ./drop { Drop }
import ./ground
import ./vector { Vector, xy }

// Probes would like this much room to themselves, though they'll settle for none.
const elbow_room = 190.0

// A probe wants to arrive this many ticks early.
const head_start = 70.0

// With its hips this far from the edge, a probe is whole in many poses, and nearly so in the rest.
pub const usual_reach = 80.0

// The tick at which rain next lands within `reach` of a point, or none if none is hanging there.
pub fn next_landing(sky: [Drop], point: Vector, reach: F64) -> Int? {
  claim (result is none) == every drop in sky { not is_near(drop, point, reach) }
  claim if result is some(first) {
    every drop in sky {
      if is_near(drop, point, reach) { first <= drop.lands }
    }
  }

  var earliest: Int? = none
  for drop in sky {
    if is_near(drop, point, reach) { earliest = min(drop.lands, earliest else drop.lands) }
  }

  earliest
}

pub fn is_near(drop: Drop, point: Vector, reach: F64) -> Bool {
  drop.spot().distance_to(point) <= reach
}

// Chooses where to run. It's always under the oldest stroke that's still in the air, which is what
// makes a decoy work. There it prefers a spot where it would lie whole in the picture, then one
// that it can reach in time, then one that's away from those that are `taken`, and then one that's
// well inside the shower.
pub fn best_spot(sky: [Drop], tick: Int, from: Vector, speed: F64, taken: [Vector]) -> Vector? {
  oldest = try sky.min_by(drop => drop.stroke_began)
  shower = sky.filter(drop => drop.stroke_began == oldest.stroke_began)
  best = try sample(clear_of_edges(shower), 40).max_by(drop => {
    spot = spot_under(drop)
    is_in_time = from.distance_to(spot) / speed + head_start <= F64(drop.lands - tick)
    room = min(taken.map(other => other.distance_to(spot)).min() else elbow_room, elbow_room)
    (is_in_time, room.to_int_clamped() / 50, shower.count(other => is_near(other, spot, 90)))
  })

  in_view(spot_under(best))
}

// Where a probe would lie to catch a drop. Light is at full strength beyond the middles of its
// outermost glints, so a probe takes the side of one that's away from the picture's edge.
fn spot_under(drop: Drop) -> Vector {
  spot = drop.spot()
  if not drop.is_glint() { return spot }
  whole = xy(
    spot.x.clamp(longest_reach, F64(ground.width) - longest_reach),
    spot.y.clamp(longest_reach, F64(ground.height) - longest_reach),
  )

  spread = F64(drop.spread)
  if spot.distance_to(whole) <= spread { whole } else { spot + (whole - spot).with_length(spread) }
}

// The drops that a probe would lie whole under, or all of them if there are none.
fn clear_of_edges(shower: [Drop]) -> List<Drop> {
  for margin in [longest_reach, usual_reach] {
    clear = shower.filter(drop => distance_to_edge(spot_under(drop)) >= margin)
    if not clear.is_empty() { return clear }
  }

  shower
}

// It's negative for a point that's off the ground.
fn distance_to_edge(point: Vector) -> F64 {
  min(min(point.x, F64(ground.width) - point.x), min(point.y, F64(ground.height) - point.y))
}

// Picks about `count` drops from all through a shower.
fn sample(shower: [Drop], count: Int) -> List<Drop> {
  var picked = List<Drop>()
  for index in 0..shower.size by shower.size / count + 1 { picked.push(shower[index]) }
  picked
}

// The nearest point at which a fallen probe would be mostly in the picture.
pub fn in_view(point: Vector) -> Vector {
  margin = 45.0
  xy(
    point.x.clamp(margin, F64(ground.width) - margin),
    point.y.clamp(0.0, F64(ground.height) - margin),
  )
}
