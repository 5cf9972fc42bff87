// What a probe can tell by looking at the sky.
import ./drop { Drop }
import ./ground
import ./vector { Vector, xy }

// Probes would like this much room to themselves, though they'll settle for none.
const elbow_room = 190.0

// A probe wants to arrive this many ticks early.
const head_start = 70.0

// The tick at which rain next lands within `reach` of a point, or none if none is hanging there.
pub fn next_landing(sky: [Drop], point: Vector, reach: F64) -> Int? {
  claim (result is none) == every drop in sky { not is_near(drop, point, reach) }
  claim if result is some(first) {
    every drop in sky {
      if is_near(drop, point, reach) { first <= drop.lands }
    }
  }

  var earliest: Int? = none
  for drop in sky {
    if is_near(drop, point, reach) { earliest = min(drop.lands, earliest else drop.lands) }
  }

  earliest
}

pub fn is_near(drop: Drop, point: Vector, reach: F64) -> Bool {
  drop.spot().distance_to(point) <= reach
}

// Chooses where to run. It's always under the oldest stroke that's still in the air, which is what
// makes a decoy work. There it prefers a spot that it can reach in time, then one that's away from
// those that are `taken`, and then one that's well inside the shower.
pub fn best_spot(sky: [Drop], tick: Int, from: Vector, speed: F64, taken: [Vector]) -> Vector? {
  oldest = try sky.min_by(drop => drop.stroke)
  shower = sky.filter(drop => drop.stroke == oldest.stroke)
  best = try sample(shower, 40).max_by(drop => {
    spot = drop.spot()
    is_in_time = from.distance_to(spot) / speed + head_start <= F64(drop.lands - tick)
    room = min(taken.map(other => other.distance_to(spot)).min() else elbow_room, elbow_room)
    (is_in_time, room.to_int_clamped() / 50, shower.count(other => is_near(other, spot, 90)))
  })

  in_view(best.spot())
}

// Picks about `count` drops from all through a shower.
fn sample(shower: [Drop], count: Int) -> List<Drop> {
  var picked = List<Drop>()
  for index in 0..shower.size by shower.size / count + 1 { picked.push(shower[index]) }
  picked
}

// The nearest point at which a fallen probe would be mostly in the picture.
pub fn in_view(point: Vector) -> Vector {
  margin = 45.0
  xy(
    point.x.clamp(margin, F64(ground.width) - margin),
    point.y.clamp(0.0, F64(ground.height) - margin),
  )
}
