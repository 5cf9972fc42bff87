// Paints the ground as a halftone.
import browser
import ../rules/dot
import ../rules/ground { Ground, Hollow, center_of, hollows_around }
import ./pen { Pen, fill_circle, ink, start_afresh }

const sand = "#f3d9a4"
const dry_hollow = "#e9c98c"
const dry_radius = 1.5
const tile_size = 20

// Paints one hollow's dot, in whatever color the pen has.
pub fn paint_dot(pen: Pen, hollow: Hollow, level: u8) {
  if level > 0 { fill_circle(pen, center_of(hollow), dot.radius(level)) }
}

// Fills a small canvas with a corner of the ground, where every hollow holds `level`. `size` is the
// number of units that it shows each way.
pub fn paint_swatch(pen: Pen, level: u8, size: u8) {
  scale = F64(pen.canvas.width) / F64(size)
  pen.scale(scale, scale)
  pen.fill_style = sand
  pen.fill_rect(0, 0, size, size)
  pen.fill_style = if level == 0 { dry_hollow } else { ink }
  for hollow in hollows_around(0, 0, size) {
    if level == 0 { fill_circle(pen, center_of(hollow), dry_radius) }
    paint_dot(pen, hollow, level)
  }
}

// There are too many dots to paint in every frame. So they're kept on a sheet of their own, where
// only the tiles that differ from `shown` are painted again.
pub type DotSheet { pen: Pen, scale: F64, shown: List<u8> }

// `scale` is the number of pixels to a unit.
pub fn DotSheet.new(pen: Pen, scale: F64) -> DotSheet {
  start_afresh(pen, pixel_at(ground.width, scale), pixel_at(ground.height, scale))
  sheet = DotSheet { pen, scale, shown: Ground().levels }
  for top in 0..ground.height by tile_size {
    for left in 0..ground.width by tile_size { sheet.paint_tile(left, top) }
  }

  sheet
}

pub fn DotSheet.show(edit self, levels: [u8]) {
  var stale = Set<(Int, Int)>()
  for hollow, level in levels {
    if level == @shown[hollow] { continue }
    @shown[hollow] = level
    center = center_of(hollow)
    for left in tiles_under(center.x) {
      for top in tiles_under(center.y) { stale.add((left, top)) }
    }
  }

  for (left, top) in stale { @paint_tile(left, top) }
}

// Where the tiles start that the two sides of a full dot are in.
fn tiles_under(middle: F64) -> [Int; 2] {
  [tile_start(middle - dot.full_radius), tile_start(middle + dot.full_radius)]
}

fn tile_start(position: F64) -> Int { position.to_int_clamped() / tile_size * tile_size }

fn pixel_at(position: Int, scale: F64) -> Int { (F64(position) * scale).round().to_int_clamped() }

// A tile's edges are on whole pixels, so that no seams show.
fn DotSheet.paint_tile(self, left: Int, top: Int) {
  pen = @pen
  (x, y) = (pixel_at(left, @scale), pixel_at(top, @scale))
  pen.save()
  pen.begin_path()
  pen.rect(x, y, pixel_at(left + tile_size, @scale) - x, pixel_at(top + tile_size, @scale) - y)
  pen.clip()
  pen.fill_style = sand
  pen.fill()
  pen.scale(@scale, @scale)

  half = tile_size / 2
  hollows = hollows_around(i16(left + half), i16(top + half), u8(half + 4))
  pen.fill_style = dry_hollow
  for hollow in hollows {
    if @shown[hollow] == 0 { fill_circle(pen, center_of(hollow), dry_radius) }
  }

  pen.fill_style = ink
  for hollow in hollows { paint_dot(pen, hollow, @shown[hollow]) }
  pen.restore()
}
