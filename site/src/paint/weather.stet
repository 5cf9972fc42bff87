// Paints the cloud, and the rain that's still in the air.
import browser
import math
import ../rules/cloud { Brush, Rain }
import ../rules/drop { Drop }
import ../rules/vector { Vector, xy }
import ./midair { cloud_height, height_of, is_shown, phase_of, progress, size_of, splat_ticks }
import ./pen { Pen, fill_ellipse, ink, start_afresh, stroke_circle }

// The shadows show where rain is going to land.
pub fn paint_shadows(pen: Pen, sky: [Drop], tick: Int) {
  pen.fill_style = "rgb(150 84 24 / 0.16)"
  for drop in sky {
    if drop.is_glint() or drop.y < 0 or not is_shown(drop, sky.size) { continue }
    size = size_of(drop) * (0.6 + 0.5 * progress(drop, tick))
    fill_ellipse(pen, drop.spot(), size, size * 0.6)
  }
}

// There may be thousands of drops in the air, so each is a copy of this one picture.
pub fn paint_drop_sprite(pen: Pen) {
  start_afresh(pen, 48, 60)
  glass = pen.create_linear_gradient(10, 10, 34, 58)
  glass.add_color_stop(0, "rgb(150 200 210 / 0.45)")
  glass.add_color_stop(1, "rgb(24 62 88 / 0.85)")
  pen.fill_style = glass
  pen.stroke_style = "#16293a"
  pen.line_width = 3
  pen.line_join = :round
  outline = Path2D("M24 3 C29 15 45 22 45 37 A21 20 0 0 1 3 37 C3 22 19 15 24 3 Z")
  pen.fill(outline)
  pen.stroke(outline)
  pen.fill_style = "white"
  fill_ellipse(pen, xy(15, 33), 4.5, 6.5)
}

pub fn paint_drops(pen: Pen, sprite: HTMLCanvasElement, sky: [Drop], tick: Int) {
  for drop in sky {
    if drop.is_glint() or not is_shown(drop, sky.size) { continue }
    (height, phase) = (height_of(drop, tick), phase_of(drop))
    sway = (F64(tick) * 0.045 + phase).sin() * height * 0.06
    center = drop.spot() + xy(sway, -height * (1.0 + 0.1 * phase.cos()))
    size = size_of(drop) * min(F64(tick - drop.born + 2) / 10.0, 1.0) * (0.9 + 0.3 * phase.sin())
    wobble = 0.16 * (F64(tick) * 0.15 + phase).sin()
    splat = F64(max(tick + splat_ticks - drop.lands, 0)) / F64(splat_ticks)
    (across, down) = (size * (1.0 + wobble + 1.4 * splat), size * (1.25 - wobble - 0.5 * splat))
    pen.draw_image(sprite, center.x - across, center.y - down, 2.0 * across, 2.0 * down)
  }
}

// Rings the ground that's under the brush. The ring is in two colors, to show on a lake too.
pub fn paint_footprint(pen: Pen, aim: Vector, radius: Int) {
  pen.save()
  pen.line_width = 2
  pen.stroke_style = "#fff6e0"
  stroke_circle(pen, aim, F64(radius))
  pen.set_line_dash([5, 7])
  pen.stroke_style = "#8a4514"
  stroke_circle(pen, aim, F64(radius))
  pen.restore()
}

table cloud_color(rain: Rain) -> Str {
  :drizzle  => "#f2f7f7"
  :shower   => "#b4c7ce"
  :downpour => "#667c8c"
}

// The center and the radius of each puff, for a cloud whose radius is 1.
const puffs: List<(Vector, F64)> = [
  (xy(-0.72, 0.08), 0.28),
  (xy(0.74, 0.08), 0.27),
  (xy(-0.34, -0.14), 0.38),
  (xy(0.22, -0.2), 0.44),
  (xy(-0.3, 0.16), 0.3),
  (xy(0.06, 0.18), 0.3),
  (xy(0.42, 0.14), 0.3),
]

// A cloud that isn't raining is see-through, so as not to hide the picture.
pub fn paint_idle_cloud(pen: Pen, aim: Vector, brush: Brush) {
  paint_footprint(pen, aim, brush.radius)
  pen.save()
  pen.global_alpha = 0.6
  pen.fill_style = cloud_color(brush.rain)
  pen.fill(cloud_outline(aim, brush, 0))
  pen.restore()
}

pub fn paint_raining_cloud(pen: Pen, aim: Vector, brush: Brush, tick: Int) {
  paint_footprint(pen, aim, brush.radius)
  outline = cloud_outline(aim, brush, tick)
  pen.stroke_style = ink
  pen.line_width = 5
  pen.stroke(outline)
  pen.fill_style = cloud_color(brush.rain)
  pen.fill(outline)
}

// The puffs swell and shrink in turn as the ticks go by.
fn cloud_outline(aim: Vector, brush: Brush, tick: Int) -> Path2D {
  size = 22.0 + F64(brush.radius) * 0.9
  outline = Path2D()
  for index, (offset, share) in puffs {
    center = aim + xy(0, -cloud_height) + offset * size
    radius = share * size * (1.0 + 0.05 * (F64(tick) * 0.12 + F64(index) * 2.0).sin())
    outline.move_to(center.x + radius, center.y)
    outline.arc(center.x, center.y, radius, 0, math.tau)
  }

  outline
}
