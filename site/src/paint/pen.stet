// What all of the painting shares. Everything is painted in the ground's units, with the origin at
// the left end of the horizon.
import browser
import math { tau }
import ../rules/vector { Vector }

pub type Pen = CanvasRenderingContext2D

pub const ink = "#17110d"
pub const paper = "#f6efdf"
pub const serif = "Georgia, 'Times New Roman', serif"

// A pen for a new canvas that isn't on the page.
pub fn new_sheet() -> Pen {
  canvas = document.create_element("canvas")
  canvas.get_context("2d") else panic("a new canvas has a 2D context")
}

// Blanks the pen's canvas, gives it this size in pixels, and resets the pen.
pub fn start_afresh(pen: Pen, width: Int, height: Int) {
  pen.canvas.width = width
  pen.canvas.height = height
}

// A browser wipes its canvases when it resets its graphics, so each one on the page is painted
// through this. `paint` may paint once, or go on for ever. It's started again from the top whenever
// the canvas has been wiped, or any of the `sheets` that it copies from.
pub fn keep_painted(canvas: HTMLCanvasElement, sheets: [Pen] = [], paint: concurrent fn(Pen)) {
  pen = canvas.get_context("2d") else return
  pens = [pen] + sheets
  loop {
    await race(
      () => await next_wipe(pens),
      () => {
        await paint(pen)
        await until false
      },
    )
  }
}

// Waits until the browser gives back any of these pens' canvases, blank.
fn next_wipe(pens: [Pen]) {
  if pens.size == 1 {
    _ = await pens[0].canvas.next_contextrestored()
  } else {
    await race(() => await next_wipe(pens[..1]), () => await next_wipe(pens[1..]))
  }
}

pub fn fill_circle(pen: Pen, center: Vector, radius: F64) {
  pen.begin_path()
  pen.arc(center.x, center.y, radius, 0, tau)
  pen.fill()
}

pub fn fill_ellipse(pen: Pen, center: Vector, across: F64, down: F64) {
  pen.begin_path()
  pen.ellipse(center.x, center.y, across, down, 0, 0, tau)
  pen.fill()
}

pub fn stroke_circle(pen: Pen, center: Vector, radius: F64) {
  pen.begin_path()
  pen.arc(center.x, center.y, radius, 0, tau)
  pen.stroke()
}

// How many of the screen's own pixels a canvas spans. A halftone gets bands at any other width.
pub fn pixel_width(canvas: HTMLCanvasElement) -> Int {
  (canvas.get_bounding_client_rect().width * window.device_pixel_ratio).round()
    .to_int_clamped(100, 4000)
}
