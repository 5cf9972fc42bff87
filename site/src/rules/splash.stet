// The world's claims say that a probe lies still whenever a drop lands near it. This shows that
// "near" takes in every drop that the probe could block.
import ./anatomy { longest_reach }
import ./drop { Drop, widest_spread }
import ./forecast { is_near }
import ./ground { Hollow, center_of, reaches }
import ./probe { Probe, splash_range }
import ./vector { Vector }

pub proof fn a_probe_only_blocks_drops_that_are_near(probe: Probe, drop: Drop, hollow: Hollow) {
  require drop.spread <= widest_spread and probe.figure().reach <= longest_reach
  claim if reaches(drop, hollow) and probe.figure().covers(center_of(hollow)) {
    is_near(drop, probe.stance.hips, splash_range)
  }

  (hips, center) = (probe.stance.hips, center_of(hollow))
  if reaches(drop, hollow) and probe.figure().covers(center) {
    prove hips.distance_to(center) <= longest_reach
    ground.a_splash_is_round(drop, hollow)
    reach_and_spread_are_in_range(hips, center, drop.spot())
  }
}

// This is the triangle inequality, with room for rounding.
proof fn reach_and_spread_are_in_range(hips: Vector, center: Vector, spot: Vector) {
  require center.x.abs() <= 1e5, center.y.abs() <= 1e5, spot.x.abs() <= 1e5, spot.y.abs() <= 1e5
  require hips.distance_to(center) <= longest_reach
  require spot.distance_to(center) <= F64(widest_spread)
  claim spot.distance_to(hips) <= splash_range

  (ux, uy) = (center.x - hips.x, center.y - hips.y)
  (vx, vy) = (center.x - spot.x, center.y - spot.y)
  (wx, wy) = (hips.x - spot.x, hips.y - spot.y)
  prove ux * ux + uy * uy <= 14401.0
  prove ux * ux <= 14401.0 and uy * uy <= 14401.0
  prove ux.abs() <= 121.0 and uy.abs() <= 121.0
  prove hips.x.abs() <= 1e6 and hips.y.abs() <= 1e6
  prove vx * vx + vy * vy <= 1090.0
  prove vx.abs() <= 34.0 and vy.abs() <= 34.0
  prove wx.abs() <= 156.0 and wy.abs() <= 156.0
  square_of_difference(ux, vx, wx)
  square_of_difference(uy, vy, wy)
  prove (1.25 * ux * ux + 5.0 * vx * vx + 1.0) + (1.25 * uy * uy + 5.0 * vy * vy + 1.0) <= 24000.0
  prove wx * wx + wy * wy <= 25000.0
}

// The two sides differ by a square, and the 1 is for rounding.
proof fn square_of_difference(u: F64, v: F64, w: F64) {
  require u.abs() <= 200.0, v.abs() <= 200.0, w.abs() <= 500.0, (w - (v - u)).abs() <= 1e-6
  claim w * w <= 1.25 * u * u + 5.0 * v * v + 1.0

  prove (0.5 * u + 2.0 * v) * (0.5 * u + 2.0 * v) >= 0.0
}
