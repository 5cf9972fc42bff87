// Paints the cloud and the rain that's still in the air.
import browser
import ../rules/cloud { Brush, Rain }
import ../rules/drop { Drop }
import ../rules/vector { Vector, xy }
import ./pen { Pen, fill_circle, fill_ellipse, ink, stroke_circle }

pub const cloud_height = 135.0

// How much of its time in the air a drop has had, from 0 to 1.
fn progress(drop: Drop, tick: Int) -> F64 { F64(tick - drop.born) / F64(drop.lands - drop.born) }

// A drop pops out of the cloud, dawdles for most of its time, and then hurries at the end.
fn height_of(drop: Drop, tick: Int) -> F64 {
  done = progress(drop, tick)
  cloud_height * (0.15 * (1.0 - done).powi(12) + 0.3 * (1.0 - done) + 0.55 * (1.0 - done.powi(5)))
}

fn size_of(drop: Drop) -> F64 {
  (1.0 + F64(drop.spread) * 0.085) * F64(drop.weight).sqrt().sqrt()
}

// The shadows show where a stroke is going to land.
pub fn paint_shadows(pen: Pen, sky: [Drop], tick: Int) {
  pen.fill_style = "rgb(150 84 24 / 0.2)"
  for drop in sky {
    size = size_of(drop) * (0.6 + 0.5 * progress(drop, tick))
    if drop.y > 0 { fill_ellipse(pen, drop.spot(), size, size * 0.6) }
  }
}

pub fn paint_drops(pen: Pen, sky: [Drop], tick: Int) {
  for drop in sky {
    height = height_of(drop, tick)
    phase = F64(drop.x) * 1.7 + F64(drop.y) * 2.9 + F64(drop.lands)
    sway = (F64(tick) * 0.045 + phase).sin() * height * 0.06
    center = drop.spot() + xy(sway, -height * (1.0 + 0.1 * phase.cos()))
    size = size_of(drop) * min(F64(tick - drop.born + 2) / 10.0, 1.0) * (0.9 + 0.2 * phase.sin())
    wobble = 0.17 * (F64(tick) * 0.15 + phase).sin()
    pen.fill_style = "rgb(58 31 16 / 0.82)"
    fill_ellipse(pen, center, size * (1.0 + wobble), size * (1.0 - wobble))
    pen.fill_style = "#ffdf9e"
    fill_circle(pen, center - xy(size, size) * 0.33, size * 0.26)
  }
}

// Rings the ground that the cloud would rain on. The ring is in two colors, to show on a lake too.
pub fn paint_footprint(pen: Pen, aim: Vector, brush: Brush) {
  pen.save()
  pen.line_width = 2
  pen.stroke_style = "#fff6e0"
  stroke_circle(pen, aim, F64(brush.radius))
  pen.set_line_dash([5, 7])
  pen.stroke_style = "#8a4514"
  stroke_circle(pen, aim, F64(brush.radius))
  pen.restore()
}

table cloud_color(rain: Rain) -> Str {
  :drizzle  => "#fff8ea"
  :shower   => "#dcc6b0"
  :downpour => "#8a746c"
}

// The center and the radius of each puff, for a cloud whose radius is 1.
const puffs: List<(Vector, F64)> = [
  (xy(-0.72, 0.08), 0.28),
  (xy(0.74, 0.08), 0.27),
  (xy(-0.34, -0.14), 0.38),
  (xy(0.22, -0.2), 0.44),
  (xy(-0.3, 0.16), 0.3),
  (xy(0.06, 0.18), 0.3),
  (xy(0.42, 0.14), 0.3),
]

// `breath` makes the puffs swell and shrink in turn, as it grows.
pub fn paint_cloud(pen: Pen, aim: Vector, brush: Brush, breath: F64) {
  size = 22.0 + F64(brush.radius) * 0.9
  for (color, margin) in [(ink, 2.4), (cloud_color(brush.rain), 0.0)] {
    pen.fill_style = color
    for index, (center, radius) in puffs {
      swell = 1.0 + 0.05 * (breath + F64(index) * 2.0).sin()
      fill_circle(pen, aim + xy(0, -cloud_height) + center * size, radius * size * swell + margin)
    }
  }
}
