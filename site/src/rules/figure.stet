// The outline of a probe. The same figure is painted on the screen and held up against the rain,
// which is why a silhouette matches its pose.
import ./vector { Vector }

pub type Finish = paint | metal | foil | panel

// A polygon that's padded all round by `radius`. One corner makes a disc, and two make a rod.
pub data Part { corners: List<Vector>, radius: F64, finish: Finish }

pub fn Part.covers(self, point: Vector) -> Bool {
  var previous = @corners.last() else return false
  var is_inside = false
  for corner in @corners {
    if point.distance_to_segment(previous, corner) <= @radius { return true }
    if passes_right_of(point, previous, corner) { is_inside = not is_inside }
    previous = corner
  }

  is_inside
}

// A point is inside a polygon if an odd number of its edges pass to the point's right.
fn passes_right_of(point: Vector, from: Vector, to: Vector) -> Bool {
  if (from.y > point.y) == (to.y > point.y) { return false }
  point.x < from.x + (to.x - from.x) * (point.y - from.y) / (to.y - from.y)
}

// The parts go from back to front, and none is further than `reach` from `center`.
pub type Figure { pub readonly parts: List<Part>, center: Vector, pub readonly reach: F64 }

pub fn Figure.new(center: Vector, take parts: List<Part>) -> Figure {
  var reach = 0.0
  for part in parts {
    for corner in part.corners { reach = max(reach, center.distance_to(corner) + part.radius) }
  }

  Figure { parts, center, reach }
}

pub fn Figure.covers(self, point: Vector) -> Bool {
  @center.distance_to(point) <= @reach and @parts.any(part => part.covers(point))
}
