// The comic-strip marks around a probe. They're only for show, and block no rain.
import browser
import ../rules/cast { Character }
import ../rules/ground
import ../rules/probe { Cause, Probe }
import ../rules/vector { Vector, xy }
import ./pen { Pen, fill_circle, fill_ellipse, ink, serif }
import ./scenery { sky_height }

table battle_cry(character: Character) -> Str {
  :huggins => "Follow me!"
  :doris   => "Ooh, weather!"
  :major   => "Charge!"
  :spud    => "Liquid!!"
  :brolly  => "Wait for me!"
}

table answer_to_whistle(character: Character) -> Str {
  :huggins => "Fall in!"
  :doris   => "Coming!"
  :major   => "Sir, yes, sir!"
  :spud    => "Is it dinner?"
  :brolly  => "Present!"
}

table finding(character: Character) -> Str {
  :huggins => "Dry here. Odd."
  :doris   => "Just missed it."
  :major   => "Nothing to report."
  :spud    => "It's me-shaped!"
  :brolly  => "Did it rain?"
}

table noise(cause: Cause) -> Str {
  :skid         => "SKRRT!"
  :lake         => "SPLOOSH!"
  :looking_up   => "WHUMP!"
  :banana       => "FWIP!"
  :collision(_) => "CLONK!"
}

// A shadow under one that's upright, and dust behind one that's in a hurry. One that's at attention
// keeps even its shadow off the ground.
pub fn paint_underfoot(pen: Pen, probe: Probe) {
  if probe.is_down() or probe.activity is :tumbling(_, _) | :rising | :at_attention { return }
  pen.fill_style = "rgb(110 58 14 / 0.25)"
  fill_ellipse(pen, probe.feet(), 44, 7)
  if probe.activity is not :galloping(_) | :chasing_banana | :skidding(_) | :hurrying_home {
    return
  }

  for puff in 0..4 {
    age = F64(probe.age % 5 + 5 * puff)
    pen.fill_style = "rgb(255 246 224 / {0.9 - age / 22.0})"
    fill_circle(pen, probe.feet() - probe.velocity * age - xy(0, age * 0.6), 7.0 + age * 0.6)
  }
}

pub fn paint_remark(pen: Pen, probe: Probe) {
  hips = probe.stance.hips
  match probe.activity {
    :galloping(_) if probe.age < 50 =>
      paint_bubble(pen, battle_cry(probe.character), hips - xy(0, 130))
    :hurrying_home if probe.age < 50 =>
      paint_bubble(pen, answer_to_whistle(probe.character), hips - xy(0, 130))
    :measuring if probe.age > 8 => paint_bubble(pen, finding(probe.character), hips - xy(0, 115))
    :tumbling(_, _) => if probe.last_mishap is some(mishap) {
      paint_noise(
        pen,
        noise(mishap.cause),
        hips - xy(0, 85.0 + F64(probe.age)),
        probe.stance.facing.sign * -0.15,
      )
    }
    else => {}
  }
}

fn kept_in_view(center: Vector, width: F64) -> Vector {
  margin = width / 2.0 + 4.0
  xy(center.x.clamp(margin, F64(ground.width) - margin), max(center.y, 20.0 - F64(sky_height)))
}

fn paint_bubble(pen: Pen, words: Str, wanted_center: Vector) {
  pen.font = "italic bold 19px {serif}"
  pen.text_align = :center
  width = pen.measure_text(words).width + 24.0
  center = kept_in_view(wanted_center, width)
  pen.begin_path()
  pen.round_rect(center.x - width / 2.0, center.y - 16.0, width, 32, 14)
  pen.move_to(center.x + 8.0, center.y + 14.0)
  pen.line_to(center.x, center.y + 27.0)
  pen.line_to(center.x - 6.0, center.y + 14.0)
  pen.stroke_style = ink
  pen.line_width = 4
  pen.stroke()
  pen.fill_style = "white"
  pen.fill()
  pen.fill_style = ink
  pen.fill_text(words, center.x, center.y + 6.0)
}

fn paint_noise(pen: Pen, word: Str, wanted_center: Vector, radians: F64) {
  pen.save()
  pen.font = "italic 900 30px Impact, 'Arial Black', sans-serif"
  pen.text_align = :center
  center = kept_in_view(wanted_center, pen.measure_text(word).width)
  pen.translate(center.x, center.y)
  pen.rotate(radians)
  pen.stroke_style = ink
  pen.line_width = 7
  pen.stroke_text(word, 0, 10)
  pen.fill_style = "#ffe14d"
  pen.fill_text(word, 0, 10)
  pen.restore()
}
