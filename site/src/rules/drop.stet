import ./vector { Vector, xy }

// All of the rules count time in ticks, so that they come out the same on every screen.
pub const ticks_per_second = 60

// No drop in the sky has a larger `spread`. The probes rely on that to know when to keep still.
pub const widest_spread = 33

// `weight` is the rain that a hollow in the very middle gets, and `tone` is the most that a lit one
// keeps. A drop of light is called a glint. The probes can't tell it from rain.
pub type Load = rain(weight: u8) | light(tone: u8)

// A drop never changes. It hangs over (x, y) from the tick `born` to the tick `lands`, and then
// wets or dries the hollows within `spread` of there.
// `stroke_began` is the tick at which its stroke began, which also tells one stroke from another.
pub data Drop { x: i16, y: i16, spread: u8, load: Load, born: Int, lands: Int, stroke_began: Int }

pub fn Drop.spot(self) -> Vector { xy(F64(@x), F64(@y)) }

pub fn Drop.is_glint(self) -> Bool { @load is :light(_) }

// The tick at which the start of its stroke lands, to within half a second.
pub fn Drop.stroke_lands(self) -> Int { @stroke_began + (@lands - @born) }

// The rain that this drop brings to a point, which thins out toward the rim of its splash.
pub fn Drop.share_at(self, x: i16, y: i16) -> Int {
  claim result >= 0
  claim if (Int(x) - @x).abs() >= @spread or (Int(y) - @y).abs() >= @spread { result == 0 }
  claim match @load {
    :rain(weight) => if x == @x and y == @y and @spread > 0 { result == weight }
    :light(_) => result == 0
  }

  :rain(weight) = @load else return 0
  (across, down) = (Int(x) - @x, Int(y) - @y)
  if across.abs() >= @spread or down.abs() >= @spread { return 0 }
  rim = Int(@spread) * @spread
  max(rim - across * across - down * down, 0) * weight / rim
}

// The most rain that this drop leaves at a point. Light is as strong at its rim as in its middle.
pub fn Drop.ceiling_at(self, x: i16, y: i16) -> u8 {
  spec distance_squared = (Int(x) - @x) * (Int(x) - @x) + (Int(y) - @y) * (Int(y) - @y)
  claim match @load {
    :light(tone) if distance_squared < Int(@spread) * @spread => result == tone
    else => result == 255
  }

  :light(tone) = @load else return u8.max_value()
  (across, down) = (Int(x) - @x, Int(y) - @y)
  if across.abs() >= @spread or down.abs() >= @spread { return u8.max_value() }
  if across * across + down * down < Int(@spread) * @spread { tone } else { u8.max_value() }
}
