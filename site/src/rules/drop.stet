import ./vector { Vector, xy }

// All of the rules count time in ticks, so that they come out the same on every screen.
pub const ticks_per_second = 60

// No drop in the sky has a larger `spread`. The probes rely on that to know when to keep still.
pub const widest_spread = 33

// A drop never changes. It hangs over (x, y) from the tick `born` to the tick `lands`, and then
// wets the hollows within `spread` of there. `weight` is what a hollow in the very middle gets.
// The drops of one stroke share a `stroke`, which is higher for a later one.
pub data Drop { x: i16, y: i16, spread: u8, weight: u8, born: Int, lands: Int, stroke: Int }

pub fn Drop.spot(self) -> Vector { xy(F64(@x), F64(@y)) }

// The rain that this drop brings to a point, which thins out toward the rim of its splash.
pub fn Drop.share_at(self, x: i16, y: i16) -> Int {
  claim result >= 0
  claim if (Int(x) - @x).abs() >= @spread or (Int(y) - @y).abs() >= @spread { result == 0 }
  claim if x == @x and y == @y and @spread > 0 { result == @weight }

  (across, down) = (Int(x) - @x, Int(y) - @y)
  if across.abs() >= @spread or down.abs() >= @spread { return 0 }
  rim = Int(@spread) * @spread
  max(rim - across * across - down * down, 0) * @weight / rim
}
