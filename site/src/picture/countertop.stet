// Draws the empty counter: three slabs in a brass rail, on a dark cabinet.
import browser
import math { tau }
import vectors { vec3 }
import ../rules/plane { Point, point, toward }
import ../rules/surface { Surface, half_depth, half_length, slab_width }
import ./camera { Camera }
import ./grain
import ./pen { Pen, add_polygon, blank_sheet, briefly, hex }

const texels_a_millimeter = 4.0
const rail_width = 2.6
pub const rail_height = 3
const cabinet_margin = 8.0

pub data Slab { surface: Surface, texture: HTMLCanvasElement }

pub fn cut_slab(surface: Surface) -> Slab {
  width = (slab_width * texels_a_millimeter).to_int_clamped()
  height = (2.0 * half_depth * texels_a_millimeter).to_int_clamped()
  var bytes = List.filled(width * height * 4, u8(255))
  for texel in 0..width * height {
    x = F64(texel % width) / texels_a_millimeter - slab_width / 2.0
    y = F64(texel / width) / texels_a_millimeter - half_depth
    color = grain.color_at(surface, x, y)
    bytes[texel * 4] = u8(color.r.to_int_clamped(0, 255))
    bytes[texel * 4 + 1] = u8(color.g.to_int_clamped(0, 255))
    bytes[texel * 4 + 2] = u8(color.b.to_int_clamped(0, 255))
  }

  sheet = blank_sheet(width, height)
  sheet.put_image_data(ImageData(Uint8ClampedArray(bytes), width, height), 0, 0)
  Slab { surface, texture: sheet.canvas }
}

pub fn draw(pen: Pen, camera: Camera, slabs: [Slab]) {
  draw_cabinet(pen, camera)
  draw_slabs(pen, camera, slabs)
  at_height(pen, camera, 0.0, () => etch_rosette(pen))
  draw_rail(pen, camera)
}

pub fn draw_slabs(pen: Pen, camera: Camera, slabs: [Slab]) {
  at_height(pen, camera, 0.0, () => for slab in slabs { draw_slab(pen, slab) })
}

// Lets `draw` work in the counter's own millimeters, on a level sheet at this height.
pub fn at_height(pen: Pen, camera: Camera, height: F64, draw_level: fn()) {
  middle = camera.spot(point(0, 0))
  along = camera.shift(camera.spot(point(1, 0)) - middle)
  across = camera.shift(camera.spot(point(0, 1)) - middle)
  origin = camera.pixel(middle + vec3(0.0, 0.0, height))
  briefly(pen, () => {
    pen.transform(along.x, along.y, across.x, across.y, origin.x, origin.y)
    draw_level()
  })
}

// Keeps what `draw_there` paints to the part of one slab that's seen over a rail of this height.
pub fn within_slab(pen: Pen, camera: Camera, surface: Surface, rail: Int, draw_there: fn()) {
  briefly(pen, () => {
    clip_to(pen, camera, 0.0, surface.center().x, slab_width)
    clip_to(pen, camera, F64(rail), 0.0, 2.0 * half_length)
    draw_there()
  })
}

// Clips to a level strip that runs from the back of the slabs to their front.
fn clip_to(pen: Pen, camera: Camera, height: F64, middle: F64, width: F64) {
  pen.begin_path()
  at_height(pen, camera, height, () => {
    pen.rect(middle - width / 2.0, -half_depth, width, 2.0 * half_depth)
  })

  pen.clip()
}

fn start_border(pen: Pen, margin: F64) {
  (x, y) = (half_length + margin, half_depth + margin)
  pen.begin_path()
  pen.round_rect(-x, -y, 2.0 * x, 2.0 * y, margin * 0.7)
}

// The cabinet and the rail are stacked from thin layers, so that they have sides from any angle.
fn draw_cabinet(pen: Pen, camera: Camera) {
  for depth in reverse 0..12 {
    at_height(pen, camera, -F64(depth), () => {
      side = hex(0x5a3a24).mix(hex(0x120a06), F64(depth).sqrt() / 3.0)
      pen.fill_style = (if depth == 0 { hex(0x2c1a10) } else { side }).css()
      start_border(pen, cabinet_margin)
      pen.fill()
    })
  }
}

fn draw_rail(pen: Pen, camera: Camera) {
  for height in 0..=rail_height {
    at_height(pen, camera, F64(height), () => {
      start_border(pen, rail_width / 2.0)
      pen.line_width = rail_width
      pen.stroke_style = hex(0x3d2a0e).mix(hex(0x86642a), F64(height) / 2.0).css()
      if height == 0 {
        pen.shadow_color = "black"
        pen.shadow_blur = 5.0 * camera.scale
      }

      if height == rail_height { pen.stroke_style = polished_brass(pen) }
      pen.stroke()
    })
  }
}

fn polished_brass(pen: Pen) -> CanvasGradient {
  brass = pen.create_linear_gradient(-half_length, -half_depth, half_length, half_depth)
  for i, color in ["#a67c34", "#f6df9c", "#b0863a", "#e6c778", "#96702c", "#d2ae5c"] {
    brass.add_color_stop(F64(i) / 5.0, color)
  }

  brass
}

fn draw_slab(pen: Pen, slab: Slab) {
  left = slab.surface.center().x - slab_width / 2.0
  pen.draw_image(slab.texture, left, -half_depth, slab_width, 2.0 * half_depth)
  pen.line_width = 0.7
  pen.stroke_style = polished_brass(pen)
  pen.stroke_rect(left, -half_depth, slab_width, 2.0 * half_depth)
}

// The glass is etched with the kind of looping pattern that banknotes have.
fn etch_rosette(pen: Pen) {
  pen.begin_path()
  for strand in 0..6 {
    shift = tau * F64(strand) / 6.0
    add_polygon(pen, wavy_ring(37.0, 5.0, 12.0, shift))
    add_polygon(pen, wavy_ring(20.0, 10.0, 6.0, shift))
  }

  pen.line_width = 0.22
  pen.stroke_style = "rgb(170 240 225 / 0.17)"
  pen.stroke()
}

fn wavy_ring(radius: F64, swing: F64, waves: F64, shift: F64) -> List<Point> {
  List.filled_by(240, i => {
    angle = tau * F64(i) / 240.0
    toward(angle) * (radius + swing * (angle * waves + shift).sin())
  })
}

// Each slab's name is gilded along whichever of its edges is nearest the viewer.
pub fn draw_names(pen: Pen, camera: Camera) {
  to_edge = if camera.yaw == 0.0 { half_depth } else { slab_width / 2.0 }
  pen.font = "{max(11.0, 4.6 * camera.scale)}px Georgia, serif"
  pen.letter_spacing = "0.35em"
  pen.text_align = :center
  pen.fill_style = "rgb(246 223 156 / 0.85)"
  for surface in Surface.all {
    at = camera.pixel(camera.spot(surface.center()) + vec3(0.0, to_edge - 8.0, 0.0))
    pen.fill_text(surface.label.upper_ascii(), at.x, at.y)
  }
}
