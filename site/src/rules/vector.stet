// A position or a velocity in the picture, with y pointing down.
pub data Vector { x: F64 = 0.0, y: F64 = 0.0 }
pub Vector is vector

pub fn xy(x: F64, y: F64) -> Vector { Vector { x, y } }

pub fn Vector.length(self) -> F64 { (@x * @x + @y * @y).sqrt() }

pub fn Vector.distance_to(self, other: Vector) -> F64 { (other - self).length() }

// The nearest whole coordinates to a point that's in or near the picture.
pub fn Vector.rounded(self) -> (i16, i16) {
  (i16(@x.round().to_int_clamped()), i16(@y.round().to_int_clamped()))
}

// The same direction at another length. A vector of zero has no direction, and stays zero.
pub fn Vector.with_length(self, length: F64) -> Vector {
  if @length() == 0.0 { self } else { self * (length / @length()) }
}

// A positive angle turns clockwise on the screen.
pub fn Vector.rotated(self, degrees: F64) -> Vector {
  (sin, cos) = (degrees.to_radians().sin(), degrees.to_radians().cos())
  xy(@x * cos - @y * sin, @x * sin + @y * cos)
}

// Landing rain spends most of its time here, and calling `offset_from_segment` would slow it.
pub fn Vector.distance_to_segment(self, from: Vector, to: Vector) -> F64 {
  (along, offset) = (to - from, self - from)
  length_squared = along.x * along.x + along.y * along.y
  if length_squared == 0.0 { return offset.length() }
  share = (offset.x * along.x + offset.y * along.y) / length_squared
  offset.distance_to(along * share.clamp(0.0, 1.0))
}

// The way to here from the segment's nearest point.
pub fn Vector.offset_from_segment(self, from: Vector, to: Vector) -> Vector {
  (along, offset) = (to - from, self - from)
  length_squared = along.x * along.x + along.y * along.y
  if length_squared == 0.0 { return offset }
  share = (offset.x * along.x + offset.y * along.y) / length_squared
  offset - along * share.clamp(0.0, 1.0)
}
