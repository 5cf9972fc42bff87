// Paints the sunbeam and its light, and the wisps that it raises.
import browser
import math
import ../rules/drop { Drop }
import ../rules/vector { Vector, xy }
import ../rules/wisp { Wisp, wisp_ticks }
import ./midair { cloud_height, height_of, is_shown, phase_of, size_of }
import ./pen { Pen, fill_circle, ink, start_afresh }
import ./weather { paint_footprint }

const gold = "#ffc81e"

// It has a dark edge to show on sand, and a bright heart to show on a lake.
pub fn paint_glint_sprite(pen: Pen) {
  start_afresh(pen, 60, 60)
  outline = Path2D("M30 2 Q34 26 58 30 Q34 34 30 58 Q26 34 2 30 Q26 26 30 2 Z")
  pen.stroke_style = "#b86a00"
  pen.line_width = 4
  pen.line_join = :round
  pen.stroke(outline)
  pen.fill_style = gold
  pen.fill(outline)
  pen.fill_style = "#fffbe0"
  fill_circle(pen, xy(30, 30), 4)
}

// A glint twinkles where a drop would wobble, and comes straight down.
pub fn paint_glints(pen: Pen, sprite: HTMLCanvasElement, sky: [Drop], tick: Int) {
  for glint in sky {
    if not glint.is_glint() or not is_shown(glint, sky.size) { continue }
    phase = phase_of(glint)
    center = glint.spot() - xy(0, height_of(glint, tick) * (1.0 + 0.25 * phase.cos()))
    size = size_of(glint) * (0.75 + 0.35 * (F64(tick) * 0.1 + phase * 3.0).sin())
    pen.draw_image(sprite, center.x - size, center.y - size, 2.0 * size, 2.0 * size)
  }
}

// A small sun, whose beam widens to the ground that it lights. Until it shines it's see-through,
// so as not to hide the picture.
pub fn paint_sunbeam(pen: Pen, aim: Vector, radius: Int, is_shining: Bool = false) {
  (sun, reach) = (aim - xy(0, cloud_height + 15.0), F64(radius))
  pen.save()
  pen.global_alpha = if is_shining { 1.0 } else { 0.6 }

  // The beam's sides just touch the footprint.
  touch = (reach / sun.distance_to(aim)).asin()
  pen.begin_path()
  pen.move_to(sun.x, sun.y)
  pen.arc(aim.x, aim.y, reach, -touch, math.pi + touch)
  pen.fill_style = "rgb(255 200 30 / 0.25)"
  pen.fill()
  paint_sun(pen, sun)
  pen.restore()
  paint_footprint(pen, aim, radius)
}

fn paint_sun(pen: Pen, center: Vector) {
  pen.begin_path()
  for corner in 0..24 {
    point = center + xy(if corner % 2 == 0 { 30.0 } else { 20.0 }, 0).rotated(15.0 * F64(corner))
    pen.line_to(point.x, point.y)
  }

  pen.close_path()
  pen.stroke_style = ink
  pen.line_width = 4
  pen.stroke()
  pen.fill_style = gold
  pen.fill()
}

// It's white with a gray edge, to show on both a lake and sand.
pub fn paint_wisp_sprite(pen: Pen) {
  start_afresh(pen, 40, 80)
  curl = Path2D("M20 73 C44 56 14 48 14 38 C14 26 34 22 18 7")
  pen.line_cap = :round
  pen.stroke_style = "#a8987c"
  pen.line_width = 12
  pen.stroke(curl)
  pen.stroke_style = "white"
  pen.line_width = 7
  pen.stroke(curl)
}

pub fn paint_wisps(pen: Pen, sprite: HTMLCanvasElement, wisps: [Wisp], tick: Int) {
  pen.save()
  for wisp in wisps {
    progress = F64(tick - wisp.born) / F64(wisp_ticks)
    sway = 6.0 * (progress * 5.0 + wisp.spot.x).sin()
    pen.global_alpha = 1.0 - progress * progress
    pen.draw_image(sprite, wisp.spot.x + sway - 10.0, wisp.spot.y - 20.0 - 70.0 * progress, 20, 40)
  }

  pen.restore()
}
