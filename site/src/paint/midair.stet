// How a drop hangs in the air, which is the same for rain and for light.
import ../rules/drop { Drop }

pub const cloud_height = 135.0

// A drop spends its last few ticks flattening out, before it runs into the hollows.
pub const splat_ticks = 8

const most_drops_shown = 1000.0

// How much of its time in the air a drop has had, from 0 to 1.
pub fn progress(drop: Drop, tick: Int) -> F64 {
  min(F64(tick - drop.born) / F64(drop.lands - splat_ticks - drop.born), 1.0)
}

// A drop pops out of the cloud, dawdles for most of its time, and then hurries at the end.
pub fn height_of(drop: Drop, tick: Int) -> F64 {
  done = progress(drop, tick)
  cloud_height * (0.15 * (1.0 - done).powi(12) + 0.3 * (1.0 - done) + 0.55 * (1.0 - done.powi(5)))
}

pub fn size_of(drop: Drop) -> F64 {
  match drop.load {
    :rain(weight) => (1.0 + F64(drop.spread) * 0.1) * F64(weight).sqrt().sqrt()
    :light(_) => 6.0 + F64(drop.spread) * 0.2
  }
}

// A wild scribble can put many thousands of drops in the air. They all land, but only about
// `most_drops_shown` are painted. Each has a rank that doesn't change, so none flickers.
pub fn is_shown(drop: Drop, drop_count: Int) -> Bool {
  phase_of(drop).floor_mod(1.0) * F64(drop_count) < most_drops_shown
}

// A number that's as good as random, and always the same for one drop.
pub fn phase_of(drop: Drop) -> F64 {
  F64(drop.x) * 1.7549 + F64(drop.y) * 2.5698 + F64(drop.lands)
}
