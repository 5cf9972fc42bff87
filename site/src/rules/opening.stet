// The stroke that draws itself on a first visit, to show what the page does.
import math
import ./cloud { Brush }
import ./vector { Vector, xy }

pub const brush = Brush { rain: :shower, radius: 125 }

const stroke_ticks = 70

// Where its cloud is at a tick, or none once it's over.
pub fn position(tick: Int) -> Vector? {
  if tick > stroke_ticks { return none }
  progress = F64(tick) / F64(stroke_ticks)
  xy(150.0 + 820.0 * progress, 300.0 + 115.0 * (progress * math.tau).sin())
}
