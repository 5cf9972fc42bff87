// What all of the painting shares. Everything is painted in the ground's units, with the origin at
// the left end of the horizon.
import browser
import math { tau }
import ../rules/vector { Vector }

pub type Pen = CanvasRenderingContext2D

pub const ink = "#17110d"
pub const paper = "#f6efdf"
pub const serif = "Georgia, 'Times New Roman', serif"

// A pen for a new canvas that isn't on the page.
pub fn blank_sheet(width: Int, height: Int) -> Pen {
  canvas = document.create_element("canvas")
  canvas.width = width
  canvas.height = height
  canvas.get_context("2d") else panic("a new canvas has a 2D context")
}

// Paints a canvas now, and again whenever the browser has wiped it by resetting its graphics.
pub fn paint_for_good(canvas: HTMLCanvasElement, paint: fn(Pen)) {
  pen = canvas.get_context("2d") else return
  loop {
    paint(pen)
    _ = await canvas.next_contextrestored()
  }
}

pub fn fill_circle(pen: Pen, center: Vector, radius: F64) {
  pen.begin_path()
  pen.arc(center.x, center.y, radius, 0, tau)
  pen.fill()
}

pub fn fill_ellipse(pen: Pen, center: Vector, across: F64, down: F64) {
  pen.begin_path()
  pen.ellipse(center.x, center.y, across, down, 0, 0, tau)
  pen.fill()
}

pub fn stroke_circle(pen: Pen, center: Vector, radius: F64) {
  pen.begin_path()
  pen.arc(center.x, center.y, radius, 0, tau)
  pen.stroke()
}

// How many of the screen's own pixels a canvas spans. A halftone gets bands at any other width.
pub fn pixel_width(canvas: HTMLCanvasElement) -> Int {
  (canvas.get_bounding_client_rect().width * window.device_pixel_ratio).round()
    .to_int_clamped(100, 4000)
}
