// The canvas, which shows the world and takes the artist's strokes.
import browser
import ./brush
import ./paint/painter { Painter, Sheets }
import ./paint/pen { Pen, keep_painted, pixel_width, start_afresh }
import ./paint/scenery { paint_banana, sky_height }
import ./paint/sunlight { paint_sunbeam }
import ./paint/weather
import ./rules/cloud { Brush }
import ./rules/ground
import ./rules/vector { Vector, xy }
import ./studio

const arrow_step = 20.0
const fine_step = 1.0

// The pointer that's drawing. Any other finger is ignored until this one lifts.
var drawing_pointer: Int? = none

pub view Stage() {
  <canvas
    id="stage"
    role="application"
    tabindex="0"
    aria-label="The surface of Titan. The arrow keys move the cloud or the sunbeam, and Space makes it rain or shine."
    on.mount={
      sheets = Sheets()
      await keep_painted(element, sheets: sheets.all(), pen => await paint_frames(pen, sheets))
    }
    on.pointerdown={start_drawing(event)}
    on.pointermove={if is_heard(event) { brush.aim_at(ground_point(event)) }}
    on.pointerup={stop_drawing(event)}
    on.pointercancel={stop_drawing(event)}
    on.pointerleave={if @drawing_pointer is none { brush.stop_aiming() }}
    on.keydown={steer(event)}
    on.keyup={if event.key == " " { release_space() }}
    on.blur={
      release_space()
      brush.stop_aiming()
    }
  ></canvas>
  if studio.replay.is_playing() {
    <p class="replay">
      match studio.replay.direction {
        :backward => "◀◀ That never happened"
        :forward => "▶▶ As we were saying"
      }
    </p>
  }
}

fn ground_point(event: PointerEvent) -> Vector {
  xy(event.x, event.y) * (F64(ground.width) / event.width) - xy(0, F64(sky_height))
}

fn is_heard(event: PointerEvent) -> Bool {
  @drawing_pointer is none or @drawing_pointer == event.id
}

fn start_drawing(event: PointerEvent) {
  if event.button != 0 or not is_heard(event) { return }
  @drawing_pointer = event.id
  brush.press(ground_point(event))
}

fn stop_drawing(event: PointerEvent) {
  if @drawing_pointer != event.id { return }
  @drawing_pointer = none
  studio.lift()
}

table arrow_direction(key: Str) -> Vector? {
  "ArrowLeft"  => xy(-1, 0)
  "ArrowRight" => xy(1, 0)
  "ArrowUp"    => xy(0, -1)
  "ArrowDown"  => xy(0, 1)
  else         => none
}

fn steer(event: KeyEvent) {
  if event.ctrl or event.alt or event.meta or @drawing_pointer is not none { return }
  aim = brush.aim else ground.middle
  if arrow_direction(event.key) is some(direction) {
    event.prevent_default()
    brush.aim_at(aim + direction * if event.shift { fine_step } else { arrow_step })
  } else if event.key == " " {
    event.prevent_default()
    if not event.repeat { brush.press(aim) }
  }
}

fn release_space() {
  if @drawing_pointer is none { studio.lift() }
}

// A button that's let go in another window may never be reported.
task stop_drawing_on_blur {
  loop {
    await Window.wait_for(["blur"])
    @drawing_pointer = none
    studio.lift()
  }
}

// Paints every frame, with a new painter whenever the stage has been resized.
fn paint_frames(pen: Pen, sheets: Sheets) {
  await next_draw()
  loop {
    width = pixel_width(pen.canvas)
    start_afresh(pen, width, width * (sky_height + ground.height) / ground.width)
    var painter = Painter(pen, sheets)
    while pixel_width(pen.canvas) == width {
      painter.paint(studio.replay.frame() else studio.timeline.world, brush.aim)
      paint_cursor(pen)
      _ = await Window.next_frame()
    }
  }
}

fn paint_cursor(pen: Pen) {
  if studio.stroke is some(:cloud(cloud) | :opening(cloud)) and cloud.position is some(position) {
    return weather.paint_raining_cloud(pen, position, cloud.brush, studio.timeline.world.tick)
  }

  if studio.stroke is some(:sunbeam(beam)) and beam.position is some(position) {
    return paint_sunbeam(pen, position, beam.radius, is_shining: true)
  }

  aim = brush.aim else return
  match brush.tool {
    :cloud(rain) => weather.paint_idle_cloud(pen, aim, Brush { rain, radius: brush.radius })
    :banana => paint_banana(pen, aim)
    :sunbeam => paint_sunbeam(pen, aim, brush.radius)
  }
}
