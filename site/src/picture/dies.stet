// What's raised on each coin, and the colors of the metals. Drawings are SVG paths, on a coin whose
// radius is 100.
import math { tau }
import ../rules/currency { Metal, Stock }
import ../rules/plane { Point, point, toward }
import ./pen { Color, hex }

pub data Luster { shade: Color, body: Color, gleam: Color }

pub fn luster(metal: Metal) -> Luster {
  (shade, body, gleam) = color_codes(metal)
  Luster { shade: hex(shade), body: hex(body), gleam: hex(gleam) }
}

table color_codes(metal: Metal) -> (u32, u32, u32) {
  :tin    => (0x3d454a, 0x939fa5, 0xdde6ea)
  :copper => (0x51210f, 0xc9713f, 0xffd0ad)
  :bronze => (0x33290f, 0x9c8445, 0xe8d9a0)
  :nickel => (0x46423a, 0xb3ac9a, 0xf7f2e2)
  :gold   => (0x6b4308, 0xe5ae32, 0xfff2b8)
  :silver => (0x464c59, 0xc3c9d4, 0xffffff)
}

// The metal's color in a light from 0, which is deep shade, to 1.
pub fn Luster.lit(self, light: F64) -> Color {
  if light < 0.5 { @shade.mix(@body, light * 2.0) } else { @body.mix(@gleam, light * 2.0 - 1.0) }
}

pub fn emblem(stock: Stock) -> Text {
  match stock {
    :minnow => fish + disc(point(-33, -4), 4.5) + disc(point(-22, -38), 5) + disc(point(-8, -48), 3)
    :tide => wave + ripple(28) + ripple(42)
    :compass => star(point(0, 0), 8, [60, 25, 44, 25])
    :tower => keep
    :sol => star(point(0, 0), 16, [58, 30, 47, 30]) + disc(point(0, 0), 26) + sun_face()
    :moon => crescent + star(point(20, -8), 5, [20, 8]) + star(point(42, 16), 4, [8, 3])
  }
}

const fish = "M-52 0Q-32-27-4-22L10-33 14-17Q24-12 30-6L52-23Q44 0 52 23L30 6Q22 13 10 18L6 31-6 22Q-32 26-52 0Z"

const wave =
  "M-52 18C-30 14-34-44 8-46C30-47 44-32 40-16C34-27 14-28 10-12C6 6 30 18 52 12L50 21H-50Z"

const keep = "M-30-46h12v9h12v-9h12v9h12v-9h12v22l-8 7 4 53h9v9h-70v-9h9l4-53-8-7ZM-9 36V19a9 9 0 0 1 18 0V36ZM-4-4v-13a4 4 0 0 1 8 0v13Z"
const crescent = "M16-50A52 52 0 1 0 37 37A46 46 0 0 1 16-50Z"

fn ripple(y: Int) -> Text {
  "M-32 {y}q8-5 16 0t16 0 16 0 16 0v6q-8 5-16 0t-16 0-16 0-16 0Z"
}

fn sun_face() -> Text {
  disc(point(0, 0), 22)
    + disc(point(-8, -5), 3)
    + disc(point(8, -5), 3)
    + "M-11 6Q0 20 11 6Q0 12-11 6Z"
}

fn disc(center: Point, radius: F64) -> Text {
  half = "a{radius} {radius} 0 1 0"
  "M{center.x - radius} {center.y}{half} {2.0 * radius} 0{half} {-2.0 * radius} 0Z"
}

// The tips and the notches between them take their distances from `reaches` in turn.
fn star(center: Point, tips: Size, reaches: [F64]) -> Text {
  corners = List.filled_by(tips * 2, i => {
    corner = center + toward(tau * (F64(i) / F64(tips * 2) - 0.25)) * reaches[i % reaches.size]
    "{corner.x.to_fixed(2)} {corner.y.to_fixed(2)}"
  })

  "M{corners.join("L")}Z"
}

// The ring of beads that's round the middle of every face.
pub fn beads() -> Text {
  List.filled_by(48, i => disc(toward(tau * F64(i) / 48.0) * 63.0, 1.7)).join("")
}

// The three stars beneath the lettering.
pub fn mint_mark() -> Text {
  [0.2, 0.25, 0.3].map(share => star(toward(tau * share) * 76.0, 5, [7, 3])).join("")
}
