// Paints the newspaper page that's saved. Its units are the ground's, from the page's top left.
import browser
import ../rules/cast { Character }
import ../rules/ground { Ground }
import ../rules/probe { Probe }
import ../rules/story { Story }
import ../rules/typesetting { wrap }
import ../rules/vector { xy }
import ./dots { paint_dot }
import ./pen { Pen, fill_circle, ink, paper, serif, start_afresh }
import ./probes { paint_crew }
import ./scenery { sky_height }

pub const page_width = 1200
pub const page_height = 1150
const margin = 40
const photo_top = 232
const horizon = photo_top + sky_height
const photo_bottom = horizon + ground.height

// Gives the pen's canvas this width in pixels, and paints the whole page.
pub fn paint_front_page(pen: Pen, pixel_width: Int, picture: Ground, story: Story) {
  start_afresh(pen, pixel_width, pixel_width * page_height / page_width)
  scale = F64(pixel_width) / F64(page_width)
  pen.scale(scale, scale)
  pen.fill_style = paper
  pen.fill_rect(0, 0, page_width, page_height)
  paint_masthead(pen)
  paint_photograph(pen, picture)
  paint_story(pen, story)
}

fn paint_masthead(pen: Pen) {
  pen.fill_style = ink
  pen.text_align = :center
  pen.font = "900 58px {serif}"
  pen.fill_text("The Titan Tribune", page_width / 2, 84)
  pen.font = "italic 20px {serif}"
  pen.text_align = :left
  pen.fill_text("Saturn edition", margin, 84)
  pen.text_align = :right
  pen.fill_text("−179 °C, rain eventually", page_width - margin, 84)
  pen.fill_rect(margin, 104, ground.width, 4)
  pen.fill_rect(margin, 111, ground.width, 1.5)
}

fn paint_photograph(pen: Pen, picture: Ground) {
  frame = Path2D()
  frame.rect(0, -sky_height, ground.width, sky_height + ground.height)
  pen.save()
  pen.translate(margin, horizon)
  pen.clip(frame)
  paint_printed_sky(pen)
  pen.fill_style = ink
  for hollow, level in picture.levels { paint_dot(pen, hollow, level) }
  pen.fill_rect(0, -2, ground.width, 2)
  paint_crew(pen, Character.all.map(character => Probe(character)), ground.middle)
  pen.stroke_style = ink
  pen.line_width = 4
  pen.stroke(frame)
  pen.restore()
}

// The sky is in a second color, so that its dots aren't taken for rain.
fn paint_printed_sky(pen: Pen) {
  pen.fill_style = "#e68f34"
  for height in 0..=sky_height by 4 {
    radius = 1.0 + 2.3 * F64(height) / F64(sky_height)
    for x in height % 8..=ground.width by 8 {
      fill_circle(pen, xy(F64(x), F64(-height - 2)), radius)
    }
  }
}

// Paints the headline and the caption, over any that were there.
pub fn paint_story(pen: Pen, story: Story) {
  pen.fill_style = paper
  pen.fill_rect(0, 116, page_width, photo_top - 118)
  pen.fill_rect(0, photo_bottom + 2, page_width, page_height - photo_bottom)
  pen.fill_style = ink
  paint_headline(pen, String.to_upper_case(story.headline))
  paint_caption(pen, story.caption)
}

// Both of these use the largest type that fits.
fn paint_headline(pen: Pen, headline: Str) {
  for size in reverse 40..=84 {
    pen.font = "900 {size}px {serif}"
    if fits(pen, headline) { break }
  }

  pen.text_align = :center
  pen.fill_text(headline, page_width / 2, photo_top - 30, max_width: ground.width)
}

fn paint_caption(pen: Pen, caption: Str) {
  for size in reverse 8..=28 {
    pen.font = "italic {size}px {serif}"
    if wrap(caption, words => fits(pen, words)).size <= 3 { break }
  }

  pen.text_align = :left
  for index, line in wrap(caption, words => fits(pen, words)) {
    pen.fill_text(line, margin, photo_bottom + 42 + 35 * index, max_width: ground.width)
  }
}

fn fits(pen: Pen, line: Str) -> Bool { pen.measure_text(line).width <= F64(ground.width) }
