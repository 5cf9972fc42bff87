// The canvas, which shows the world and takes the artist's strokes.
import browser
import ./paint/dots { DotSheet }
import ./paint/pen { Pen }
import ./paint/probes { paint_probe }
import ./paint/scenery { paint_sky, sky_height }
import ./paint/weather
import ./rules/ground
import ./rules/vector { Vector, xy }
import ./rules/world { World }
import ./studio

// The pointer that's drawing. Any other finger is ignored until this one lifts.
var drawing_pointer: Int? = none

pub view Stage() {
  <canvas
    id="stage"
    role="img"
    aria-label="The surface of Titan"
    on.mount={await keep_painted(element)}
    on.pointerdown={start_drawing(event)}
    on.pointermove={if is_heard(event) { studio.aim_at(ground_point(event)) }}
    on.pointerup={stop_drawing(event)}
    on.pointercancel={stop_drawing(event)}
    on.pointerleave={if @drawing_pointer is none { studio.put_cloud_away() }}
  ></canvas>
}

fn ground_point(event: PointerEvent) -> Vector {
  xy(event.x, event.y) * (F64(ground.width) / event.width) - xy(0, F64(sky_height))
}

fn is_heard(event: PointerEvent) -> Bool {
  @drawing_pointer is none or @drawing_pointer == event.id
}

fn start_drawing(event: PointerEvent) {
  if event.button != 0 or not is_heard(event) { return }
  @drawing_pointer = event.id
  studio.press(ground_point(event))
}

fn stop_drawing(event: PointerEvent) {
  if @drawing_pointer != event.id { return }
  @drawing_pointer = none
  studio.lift()
}

// A button that's let go in another window may never be reported.
task stop_drawing_on_blur {
  loop {
    await Window.wait_for(["blur"])
    @drawing_pointer = none
    studio.lift()
  }
}

fn keep_painted(canvas: HTMLCanvasElement) {
  pen = canvas.get_context("2d") else return
  loop {
    // The canvas has just the screen's own pixels, since scaling a halftone would give it bands.
    width = pixel_width(canvas)
    scale = F64(width) / F64(ground.width)
    canvas.width = width
    canvas.height = width * (sky_height + ground.height) / ground.width
    var sheet = DotSheet(scale)
    while pixel_width(canvas) == width {
      paint(pen, edit sheet, scale, studio.timeline.world)
      _ = await Window.next_frame()
    }
  }
}

fn pixel_width(canvas: HTMLCanvasElement) -> Int {
  (canvas.get_bounding_client_rect().width * window.device_pixel_ratio).round()
    .to_int_clamped(100, 4000)
}

fn paint(pen: Pen, edit sheet: DotSheet, scale: F64, world: World) {
  horizon = (F64(sky_height) * scale).round()
  sheet.show(world.ground.levels)
  pen.reset_transform()
  pen.draw_image(sheet.pen.canvas, 0, horizon)
  pen.set_transform(scale, 0, 0, scale, 0, horizon)
  paint_sky(pen)
  weather.paint_shadows(pen, world.sky, world.tick)
  interest = (studio.aim else xy(560, 400)) - xy(0, weather.cloud_height)
  for probe in world.crew.probes.sorted_by(probe => (not probe.is_down(), probe.stance.hips.y)) {
    paint_probe(pen, probe, interest)
  }

  weather.paint_drops(pen, world.sky, world.tick)
  if studio.aim is some(aim) {
    weather.paint_footprint(pen, aim, studio.brush)
    weather.paint_cloud(pen, aim, studio.brush, F64(world.tick) * 0.1)
  }
}
