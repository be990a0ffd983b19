// A few strokes that all the pictures use.
import browser
import math { tau }
import ./stage { Point }

pub type Pen = CanvasRenderingContext2D

// Sizes a canvas to be sharp on this screen, and gives a pen that draws on it in the stage's units.
pub fn pen_for(canvas: HTMLCanvasElement, height: F64 = stage.height) -> Pen? {
  sharpness = (F64(window.inner_width) * window.device_pixel_ratio / stage.width).clamp(1.0, 2.0)
  canvas.width = (stage.width * sharpness).floor()
  canvas.height = (height * sharpness).floor()
  pen = try canvas.get_context("2d")
  pen.scale(sharpness, sharpness)
  pen.line_cap = :round
  pen.line_join = :round
  pen
}

pub fn oval(pen: Pen, center: Point, across: F64, down: F64, color: Str) {
  pen.fill_style = color
  pen.begin_path()
  pen.ellipse(center.x, center.y, across, down, 0, 0, tau)
  pen.fill()
}

// An oval that fades away toward its edge. `rgb` is three numbers, such as "90 140 60".
pub fn glow(pen: Pen, center: Point, across: F64, down: F64, rgb: Str, opacity: F64) {
  pen.save()
  pen.translate(center.x, center.y)
  pen.scale(across, down)
  fading = pen.create_radial_gradient(0, 0, 0.45, 0, 0, 1)
  fading.add_color_stop(0, "rgb({rgb} / {opacity})")
  fading.add_color_stop(1, "rgb({rgb} / 0)")
  pen.fill_style = fading
  pen.fill_rect(-1, -1, 2, 2)
  pen.restore()
}

// Fills a band right across the picture, blending evenly through the colors from top to bottom.
pub fn wash(pen: Pen, top: F64, bottom: F64, colors: [Str]) {
  blend = pen.create_linear_gradient(0, top, 0, bottom)
  for i, color in colors { blend.add_color_stop(F64(i) / F64(colors.size - 1), color) }
  pen.fill_style = blend
  pen.fill_rect(0, top, stage.width, bottom - top)
}

// Fills a shape that's written as an SVG path.
pub fn shape(pen: Pen, outline: Str, color: Str) {
  pen.fill_style = color
  pen.fill(Path2D(outline))
}

pub fn stroke(pen: Pen, color: Str, width: F64) {
  pen.stroke_style = color
  pen.line_width = width
  pen.stroke()
}

pub fn ring(pen: Pen, corners: [Point], color: Str, width: F64) {
  pen.begin_path()
  for corner in corners { pen.line_to(corner.x, corner.y) }
  pen.close_path()
  stroke(pen, color, width)
}

pub fn stroke_path(pen: Pen, path: Path2D, color: Str, width: F64) {
  pen.stroke_style = color
  pen.line_width = width
  pen.stroke(path)
}

pub fn label(pen: Pen, text: Str, center: Point, size: F64, color: Str) {
  pen.font = "bold {size}px system-ui, sans-serif"
  pen.text_align = :center
  pen.text_baseline = :middle
  pen.fill_style = color
  pen.fill_text(text, center.x, center.y)
}
