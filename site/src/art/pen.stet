// Short ways to draw on a canvas.
import browser
import math { tau }
import ./color { Color }

pub type Pen = CanvasRenderingContext2D

// Gives the canvas one pixel for each of the screen's, and clears it. The pen then draws in CSS
// pixels, and this returns the width and the height in those.
pub fn fit(canvas: HTMLCanvasElement, pen: Pen) -> (F64, F64) {
  (width, height) = (F64(canvas.client_width), F64(canvas.client_height))
  ratio = min(window.device_pixel_ratio, 2.0)
  columns = (width * ratio).to_int_clamped(1, 8192)
  rows = (height * ratio).to_int_clamped(1, 8192)
  if canvas.width != columns or canvas.height != rows {
    canvas.width = columns
    canvas.height = rows
  }

  pen.set_transform(ratio, 0, 0, ratio, 0, 0)
  pen.clear_rect(0, 0, width, height)
  (width, height)
}

// Runs `draw` with the origin moved to (x, y), and the axes turned by `angle`.
pub fn at(pen: Pen, x: F64, y: F64, angle: F64, draw: fn()) {
  pen.save()
  pen.translate(x, y)
  pen.rotate(angle)
  draw()
  pen.restore()
}

// `outline` is written as an SVG path.
pub fn shape(pen: Pen, outline: Str, color: Color) {
  pen.fill_style = color.css()
  pen.fill(Path2D(outline))
}

pub fn line(pen: Pen, path: Str, color: Color, width: F64, opacity: F64 = 1.0) {
  pen.stroke_style = color.css(opacity: opacity)
  pen.line_width = width
  pen.line_cap = :round
  pen.line_join = :round
  pen.stroke(Path2D(path))
}

pub fn oval(pen: Pen, x: F64, y: F64, radii: (F64, F64), color: Color, opacity: F64 = 1.0) {
  pen.fill_style = color.css(opacity: opacity)
  pen.begin_path()
  pen.ellipse(x, y, radii.0, radii.1, 0, 0, tau)
  pen.fill()
}

pub fn dot(pen: Pen, x: F64, y: F64, radius: F64, color: Color, opacity: F64 = 1.0) {
  oval(pen, x, y, (radius, radius), color, opacity: opacity)
}
