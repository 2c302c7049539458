// Small helpers for drawing on a canvas.
import browser
import math { tau }
import ../rules/plane { Point, point }

pub type Pen = CanvasRenderingContext2D

pub const chalk = "#fff3d1"

// Each channel runs from 0 to 255.
pub data Color { r: F64, g: F64, b: F64 }
pub Color is vector

pub fn hex(code: u32) -> Color {
  Color { r: F64(code >> 16), g: F64((code >> 8) & 255), b: F64(code & 255) }
}

pub fn Color.mix(self, other: Color, share: F64) -> Color {
  self + (other - self) * share.clamp(0.0, 1.0)
}

pub fn Color.css(self, opacity: F64 = 1.0) -> Text {
  "rgb({@r.round()} {@g.round()} {@b.round()} / {opacity.to_fixed(3)})"
}

pub fn pen_of(canvas: HTMLCanvasElement) -> Pen {
  canvas.get_context("2d") else panic("every canvas here is 2D")
}

// A pen for a new canvas that isn't in the page.
pub fn blank_sheet(width: Int, height: Int) -> Pen {
  canvas = document.create_element("canvas")
  canvas.width = width
  canvas.height = height
  pen_of(canvas)
}

// Wipes a canvas that's in the page, keeps it as sharp as the screen, and returns its size. The pen
// then draws in CSS pixels.
pub fn start_picture(pen: Pen) -> Point {
  canvas = pen.canvas
  size = point(F64(canvas.client_width), F64(canvas.client_height))
  ratio = min(window.device_pixel_ratio, 2.0)
  (width, height) = ((size.x * ratio).to_int_clamped(), (size.y * ratio).to_int_clamped())
  if canvas.width != width { canvas.width = width }
  if canvas.height != height { canvas.height = height }
  pen.set_transform(ratio, 0, 0, ratio, 0, 0)
  pen.clear_rect(0, 0, size.x, size.y)
  size
}

// Runs `draw`, and then puts the pen's settings back as they were.
pub fn briefly(pen: Pen, draw: fn()) {
  pen.save()
  draw()
  pen.restore()
}

// Adds a closed shape to the pen's path.
pub fn add_polygon(pen: Pen, corners: [Point]) {
  for i, corner in corners {
    if i == 0 { pen.move_to(corner.x, corner.y) } else { pen.line_to(corner.x, corner.y) }
  }

  pen.close_path()
}

pub fn gradient_between(pen: Pen, from: Point, to: Point) -> CanvasGradient {
  pen.create_linear_gradient(from.x, from.y, to.x, to.y)
}

pub fn start_circle(pen: Pen, center: Point, radius: F64) {
  pen.begin_path()
  pen.arc(center.x, center.y, radius, 0, tau)
}

// Writes a caption that's centered above a pixel, and kept below the top of the picture.
pub fn write(pen: Pen, caption: Str, at: Point) {
  briefly(pen, () => {
    pen.font = "600 14px system-ui, sans-serif"
    pen.text_align = :center
    pen.fill_style = chalk
    pen.shadow_color = "black"
    pen.shadow_blur = 5
    pen.fill_text(caption, at.x, max(at.y, 13.0))
  })
}
