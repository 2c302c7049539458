// Draws the picture of each face once, to be squashed and turned wherever a coin is drawn.
import browser
import ../rules/currency { Design, Face, Kind, Origin }
import ../rules/draft { Draft }
import ../rules/plane { point }
import ./dies { Luster, luster }
import ./lettering { Lettering, fill_lettering, motto_step, name_step }
import ./outline { outline }
import ./pen { Pen, add_polygon, blank_sheet, briefly, start_circle }

const picture_size = 320

pub type Faces { pictures: Map<Kind, List<HTMLCanvasElement>> }

pub fn Faces.new() -> Faces { Faces { pictures: Map() } }

// Draws the faces of any of these that it lacks, and lets go of all others.
pub fn Faces.keep(edit self, kinds: [Kind]) {
  @pictures.retain((kind, _) => kinds.has(kind))
  for kind in kinds {
    if not @pictures.has(kind) { @pictures[kind] = both_faces(kind) }
  }
}

pub fn Faces.picture(self, kind: Kind, face: Face) -> HTMLCanvasElement {
  if @pictures.get(kind) is some(both) { both[Int(face)] } else { both_faces(kind)[Int(face)] }
}

fn both_faces(kind: Kind) -> List<HTMLCanvasElement> {
  Face.all.map(face => draw_face(kind.design, kind.origin, kind.motto, face))
}

// A draft may be too shrill to be a Kind, but it looks as its trial would.
pub fn preview(drafted: Draft, face: Face) -> HTMLCanvasElement {
  draw_face(drafted.design, :trial, drafted.motto(), face)
}

fn lettering_of(origin: Origin, motto: Str, face: Face) -> Lettering {
  if face == :tails {
    return Lettering { words: "FREE PORT OF WHIRL", step: motto_step }
  }

  Lettering { words: motto, step: if origin is :stock(_) { motto_step } else { name_step } }
}

fn draw_face(design: Design, origin: Origin, motto: Str, face: Face) -> HTMLCanvasElement {
  lettering = lettering_of(origin, motto, face)
  pen = blank_sheet(picture_size, picture_size)
  half = F64(picture_size) / 2.0
  pen.set_transform(half / 100.0, 0, 0, half / 100.0, half, half)
  pen.text_align = :center
  metal = luster(design.metal)
  draw_blank(pen, design, metal)

  pen.global_composite_operation = :source_atop
  emboss(pen, metal, () => {
    fill_rim(pen, design)
    pen.fill(Path2D(dies.beads() + dies.mint_mark()))
    if face == :heads {
      fill_heads(pen, design, lettering)
    } else {
      fill_tails(pen, design, lettering)
    }
  })

  pen.global_composite_operation = :destination_out
  start_circle(pen, point(0, 0), design.hole() * 100.0)
  pen.fill()
  pen.canvas
}

// New metal has spokes of light and shade, which collectors call cartwheel luster.
fn draw_blank(pen: Pen, design: Design, metal: Luster) {
  spokes = pen.create_conic_gradient(0.6, 0, 0)
  for i, light in [0.52, 0.36, 0.28, 0.4, 0.6, 0.42, 0.3, 0.38, 0.52] {
    spokes.add_color_stop(F64(i) / 8.0, metal.lit(light).css())
  }

  pen.fill_style = spokes
  pen.begin_path()
  add_polygon(pen, outline(design.edge).map(corner => corner * 100))
  pen.fill()
}

// Whatever `fill` draws is raised, by drawing its shadow, its lit edge and then its top.
fn emboss(pen: Pen, metal: Luster, fill: fn()) {
  for (offset, light) in [(1.5, 0.0), (0.8, 0.1), (-0.7, 1.0), (0.0, 0.7)] {
    briefly(pen, () => {
      pen.translate(offset, offset)
      pen.fill_style = metal.lit(light).css()
      pen.shadow_color = metal.shade.css(0.8)
      pen.shadow_blur = if light == 0.0 { 7 } else { 0 }
      fill()
    })
  }
}

fn fill_rim(pen: Pen, design: Design) {
  pen.begin_path()
  for radius in [99.0, 93.0] {
    add_polygon(pen, outline(design.edge).map(corner => corner * radius))
  }

  add_polygon(pen, outline(:smooth).map(corner => corner * (design.hole() * 122.0)))
  pen.fill(:evenodd)
}

fn fill_heads(pen: Pen, design: Design, lettering: Lettering) {
  pen.fill(Path2D(dies.emblem(design.emblem)), :evenodd)
  fill_lettering(pen, lettering)
}

fn fill_tails(pen: Pen, design: Design, lettering: Lettering) {
  fill_lettering(pen, lettering)
  if design.has_hole and design.value >= 10 {
    // Two digits have to fit between the ring round the hole and the beads.
    pen.font = "bold 32px 'Times New Roman', serif"
    for x in [-43, 43] { pen.fill_text("{design.value}", x, 10.7, 32) }
  } else if design.has_hole {
    pen.font = "bold 48px 'Times New Roman', serif"
    for x in [-42, 42] { pen.fill_text("{design.value}", x, 16) }
  } else {
    pen.font = "bold 88px 'Times New Roman', serif"
    pen.fill_text("{design.value}", 0, 29)
  }
}
