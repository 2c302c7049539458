// Writes words round the top of a face, on a coin whose radius is 100.
import browser
import math { tau }
import unicode
import ./pen { Pen, blank_sheet, briefly }

// The angles from one letter to the next. A name has more room, since its letters may all be wide.
pub const motto_step = tau / 27.0
pub const name_step = tau / 21.0

// Any wider, the lettering would run into the stars beneath it.
const widest_lettering = 19.0 * motto_step

// A line is centered between the beads and the rim, and is at most this tall.
const line_radius = 76.0
const line_height = 19.0

// How many pixels a line has to each unit of length, while it's being bent.
const sharpness = 2

pub data Lettering { words: Text, step: F64 }

pub fn fill_lettering(pen: Pen, lettering: Lettering) {
  if can_stand_apart(lettering.words) {
    fill_letters(pen, lettering)
  } else {
    fill_line(pen, lettering.words)
  }
}

// Whether the words still read properly if they're set a letter at a time, from left to right. A
// saved name may have U+202E in it, which turns round whatever comes after it.
fn can_stand_apart(words: Str) -> Bool {
  (_, turned) = words.cut_text("\u{202e}")
  (turned else "").is_empty()
    and not words.chars.any(char => is_right_to_left(char) or is_joined(char))
}

// Unicode keeps these blocks for such scripts.
fn is_right_to_left(char: Char) -> Bool {
  Int(char) is 0x590..=0x8ff | 0xfb1d..=0xfdff | 0xfe70..=0xfefc | 0x10800..=0x10fff
    | 0x1e800..=0x1efff
}

fn is_joined(char: Char) -> Bool { unicode.script(char) is :mongolian | :phags_pa }

fn fill_letters(pen: Pen, lettering: Lettering) {
  pen.font = "bold 20px Georgia, serif"
  letters = unicode.graphemes(lettering.words).list()

  // Capitals can outnumber a name's letters, since ß becomes SS. Then they're squeezed.
  squeeze = min(1.0, widest_lettering / (F64(letters.size) * lettering.step))
  for i, letter in letters {
    briefly(pen, () => {
      pen.rotate((F64(i) - F64(letters.size - 1) / 2.0) * lettering.step * squeeze)
      pen.scale(squeeze, 1)
      pen.fill_text(letter, 0, -69, 26)
    })
  }
}

// The browser orders and joins the letters in a straight line, which is then bent round the rim in
// slivers that overlap. That's done on a sheet of its own, so that they cast just one shadow.
fn fill_line(pen: Pen, words: Str) {
  pen.font = "bold 24px Georgia, serif"
  line = straight_line(pen, words)
  bent = blank_sheet(200 * sharpness, 200 * sharpness)
  bent.translate(100 * sharpness, 100 * sharpness)
  radius = line_radius * F64(sharpness)
  for x in 0..line.width by 2 {
    briefly(bent, () => {
      bent.rotate((F64(x) + 1.5 - F64(line.width) / 2.0) / radius)
      top = -radius - F64(line.height) / 2.0
      bent.draw_image(line, x, 0, 3, line.height, -1.5, top, 3, line.height)
    })
  }

  pen.draw_image(bent.canvas, -100, -100, 200, 200)
}

// The words in the pen's font and color, made small enough to fit round a face.
fn straight_line(pen: Pen, words: Str) -> HTMLCanvasElement {
  size = pen.measure_text(words)
  (above, below) = (size.actual_bounding_box_ascent, size.actual_bounding_box_descent)
  shrink = line_height / max(above + below, line_height)
  length = min(size.width * shrink, widest_lettering * line_radius)

  // The margins are for strokes that overhang.
  sheet = blank_sheet((length + 20.0).to_int_clamped() * sharpness, 24 * sharpness)
  sheet.font = pen.font
  sheet.fill_style = pen.fill_style.as_text() else panic("lettering has a plain color")
  sheet.text_align = :center
  sheet.translate(F64(sheet.canvas.width) / 2.0, F64(sheet.canvas.height) / 2.0)
  sheet.scale(shrink * F64(sharpness), shrink * F64(sharpness))
  sheet.fill_text(words, 0, (above - below) / 2.0, length / shrink)
  sheet.canvas
}
