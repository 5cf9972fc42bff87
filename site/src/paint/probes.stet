// Paints the probes.
import browser
import ../rules/anatomy { eyes_of }
import ../rules/cast { Character }
import ../rules/figure { Finish }
import ../rules/probe { Probe }
import ../rules/vector { Vector, xy }
import ./pen { Pen, fill_circle, ink }

const outline_width = 2.2

table color_of(finish: Finish, character: Character) -> Str {
  :metal | _        => "#f4f1ea"
  :foil  | _        => "#f7bb2e"
  :panel | _        => "#3f63ad"
  :paint | :huggins => "#e04b34"
  :paint | :doris   => "#2fb0a6"
  :paint | :major   => "#87a63f"
  :paint | :spud    => "#a98be0"
  :paint | :brolly  => "#f07fa8"
}

// Those that are down lie under the rest, and a nearer one hides a further one.
pub fn paint_crew(pen: Pen, probes: [Probe], interest: Vector) {
  for probe in probes.sorted_by(probe => (not probe.is_down(), probe.stance.hips.y)) {
    paint_probe(pen, probe, interest)
  }
}

// Its eyes follow `interest`, unless it's at attention.
pub fn paint_probe(pen: Pen, probe: Probe, interest: Vector) {
  pen.line_join = :round
  pen.line_cap = :round

  // The outline is inside each part, so that what's painted is just what blocks the rain.
  for part in probe.figure().parts {
    paint_part(pen, part.corners, part.radius, ink)
    paint_part(
      pen,
      part.corners,
      part.radius - outline_width,
      color_of(part.finish, probe.character),
    )
  }

  for (center, radius) in eyes_of(probe.character) {
    eye = probe.stance.place(center)
    paint_part(pen, [eye], radius, ink)
    paint_part(pen, [eye], radius - 1.6, "white")
    if probe.activity is :playing_dead(_) {
      paint_cross(pen, eye, radius * 0.35)
    } else {
      gaze = if probe.is_down() {
        xy(1, 0).rotated(F64(probe.age) * 14.0 + center.x * 9.0)
      } else if probe.is_at_attention() {
        Vector {}
      } else {
        interest - eye
      }

      paint_part(pen, [eye + gaze.with_length(radius * 0.32)], radius * 0.42, ink)
    }
  }
}

fn paint_part(pen: Pen, corners: [Vector], radius: F64, color: Str) {
  pen.fill_style = color
  if corners is [center] { return fill_circle(pen, center, radius) }
  pen.stroke_style = color
  pen.line_width = 2.0 * radius
  pen.begin_path()
  for corner in corners { pen.line_to(corner.x, corner.y) }
  if corners.size > 2 {
    pen.close_path()
    pen.fill()
  }

  pen.stroke()
}

fn paint_cross(pen: Pen, center: Vector, size: F64) {
  for arm in [xy(size, size), xy(size, -size)] {
    paint_part(pen, [center - arm, center + arm], 1.1, ink)
  }
}
