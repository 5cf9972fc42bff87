// Paints Titan's orange sky, with Saturn and the far hills, and the litter on its ground.
import browser
import math { pi }
import ../rules/ground
import ../rules/vector { Vector, xy }
import ./pen { Pen, fill_circle, ink }

pub const sky_height = 184

pub fn paint_sky(pen: Pen) {
  haze = pen.create_linear_gradient(0, -sky_height, 0, 0)
  haze.add_color_stop(0, "#b9561c")
  haze.add_color_stop(0.55, "#e68f34")
  haze.add_color_stop(1, "#f6c26a")
  pen.fill_style = haze
  pen.fill_rect(0, -sky_height - 2, ground.width, sky_height + 2)
  paint_saturn(pen)
  paint_hills(pen, "#e2a050", 40, 1.0)
  paint_hills(pen, "#c67f3b", 17, 4.0)
}

fn paint_saturn(pen: Pen) {
  center = xy(1035, -130)
  pen.fill_style = "#f3bd72"
  fill_circle(pen, center, 29)
  pen.stroke_style = "#fbdca2"
  for (radius, thickness) in [(49.0, 5.0), (62.0, 2.0)] {
    // The gap in each ring is where it passes behind the planet.
    gap = (28.0 / radius).asin()
    pen.line_width = thickness
    pen.begin_path()
    pen.ellipse(center.x, center.y, radius, radius * 0.22, -0.35, gap - pi / 2.0, 1.5 * pi - gap)
    pen.stroke()
  }
}

fn paint_hills(pen: Pen, color: Str, height: F64, phase: F64) {
  pen.fill_style = color
  pen.begin_path()
  pen.move_to(0, 0)
  for x in 0..=ground.width by 10 {
    along = F64(x) / 70.0 + phase
    pen.line_to(x, -height * (1.0 + 0.35 * along.sin() + 0.2 * (along * 2.3).sin()))
  }

  pen.line_to(ground.width, 0)
  pen.fill()
}

pub fn paint_banana(pen: Pen, spot: Vector) {
  skin = Path2D("M-3-30h7q1 24 26 24q-12 11-24 0q1 13-9 17q-6-8-3-17q-12 10-24-1q26 0 27-23z")
  pen.save()
  pen.translate(spot.x, spot.y)
  pen.fill_style = "#ffdd33"
  pen.fill(skin)
  pen.stroke_style = ink
  pen.line_width = 2.2
  pen.line_join = :round
  pen.stroke(skin)
  pen.restore()
}
