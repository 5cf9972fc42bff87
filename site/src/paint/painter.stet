// Paints a whole world, from back to front.
import browser
import ../rules/ground
import ../rules/vector { Vector }
import ../rules/world { World }
import ./antics
import ./dots { DotSheet }
import ./pen { Pen, new_sheet }
import ./probes { paint_crew }
import ./scenery { paint_banana, paint_sky, sky_height }
import ./sunlight
import ./weather

// The canvases off the page that a painter copies from.
pub type Sheets { dots: Pen, drop: Pen, glint: Pen, wisp: Pen }

pub fn Sheets.new() -> Sheets {
  Sheets { dots: new_sheet(), drop: new_sheet(), glint: new_sheet(), wisp: new_sheet() }
}

pub fn Sheets.all(self) -> List<Pen> { [@dots, @drop, @glint, @wisp] }

// A painter suits the size that its canvas had when it was made, and is no use once the browser has
// wiped any of its sheets.
pub type Painter { pen: Pen, scale: F64, sheets: Sheets, dots: DotSheet }

pub fn Painter.new(pen: Pen, sheets: Sheets) -> Painter {
  scale = F64(pen.canvas.width) / F64(ground.width)
  weather.paint_drop_sprite(sheets.drop)
  sunlight.paint_glint_sprite(sheets.glint)
  sunlight.paint_wisp_sprite(sheets.wisp)
  Painter { pen, scale, sheets, dots: DotSheet(sheets.dots, scale) }
}

// The probes watch `aim`. This leaves the pen in the ground's units, for whatever goes on top.
pub fn Painter.paint(edit self, world: World, aim: Vector?) {
  horizon = (F64(sky_height) * @scale).round()
  @dots.show(world.ground.levels)
  @pen.reset_transform()
  @pen.draw_image(@sheets.dots.canvas, 0, horizon)
  @pen.set_transform(@scale, 0, 0, @scale, 0, horizon)
  paint_sky(@pen)
  weather.paint_shadows(@pen, world.sky, world.tick)
  for probe in world.crew.probes { antics.paint_underfoot(@pen, probe) }
  for banana in world.bananas() { paint_banana(@pen, banana) }
  paint_crew(@pen, world.crew.probes, aim else ground.middle)
  sunlight.paint_wisps(@pen, @sheets.wisp.canvas, world.wisps, world.tick)
  weather.paint_drops(@pen, @sheets.drop.canvas, world.sky, world.tick)
  sunlight.paint_glints(@pen, @sheets.glint.canvas, world.sky, world.tick)
  for probe in world.crew.probes { antics.paint_remark(@pen, probe) }
}
