// Paints a whole world, from back to front.
import browser
import ../rules/ground
import ../rules/vector { Vector }
import ../rules/world { World }
import ./antics
import ./dots { DotSheet }
import ./pen { Pen }
import ./probes { paint_crew }
import ./scenery { paint_banana, paint_sky, sky_height }
import ./sunlight
import ./weather

// A painter suits the size that its canvas had when it was made, and is no use once the browser has
// wiped any of its `canvases`.
pub type Painter {
  pen: Pen,
  scale: F64,
  dots: DotSheet,
  drop_sprite: HTMLCanvasElement,
  glint_sprite: HTMLCanvasElement,
  wisp_sprite: HTMLCanvasElement,
}

pub fn Painter.new(pen: Pen) -> Painter {
  scale = F64(pen.canvas.width) / F64(ground.width)
  Painter {
    pen,
    scale,
    dots: DotSheet(scale),
    drop_sprite: weather.drop_sprite(),
    glint_sprite: sunlight.glint_sprite(),
    wisp_sprite: sunlight.wisp_sprite(),
  }
}

pub fn Painter.canvases(self) -> List<HTMLCanvasElement> {
  [@pen.canvas, @dots.pen.canvas, @drop_sprite, @glint_sprite, @wisp_sprite]
}

// The probes watch `aim`. This leaves the pen in the ground's units, for whatever goes on top.
pub fn Painter.paint(edit self, world: World, aim: Vector?) {
  horizon = (F64(sky_height) * @scale).round()
  @dots.show(world.ground.levels)
  @pen.reset_transform()
  @pen.draw_image(@dots.pen.canvas, 0, horizon)
  @pen.set_transform(@scale, 0, 0, @scale, 0, horizon)
  paint_sky(@pen)
  weather.paint_shadows(@pen, world.sky, world.tick)
  for probe in world.crew.probes { antics.paint_underfoot(@pen, probe) }
  for banana in world.bananas() { paint_banana(@pen, banana) }
  paint_crew(@pen, world.crew.probes, aim else ground.middle)
  sunlight.paint_wisps(@pen, @wisp_sprite, world.wisps, world.tick)
  weather.paint_drops(@pen, @drop_sprite, world.sky, world.tick)
  sunlight.paint_glints(@pen, @glint_sprite, world.sky, world.tick)
  for probe in world.crew.probes { antics.paint_remark(@pen, probe) }
}
