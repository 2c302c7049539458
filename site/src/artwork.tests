// These tests tell which face is drawn by comparing it with the tray, where every coin shows heads.
// They read a value by comparing it with the ten digits.
import test_tabs { BrowserTab, TestColor, css }
import ./helpers { design, listed, open_counter, point_over, strike_as }
import ./rules/currency { Face, Kind, first_six }
import ./rules/plane { Point, point, toward }
import ./rules/samples { compass, grandest }
import ./views { View, close_up_view, counter_view }

with test_tabs

// A face as it's drawn on a canvas. Its center and its radii are in pixels.
data Disc { tab: BrowserTab, canvas: Text, center: Point, radii: Point }

// A face that fills its canvas.
fn filling(tab: BrowserTab, canvas: Str) -> Disc {
  box = tab.bounding_box(canvas)
  middle = point(box.width, box.height) / 2
  Disc { tab, canvas, center: middle, radii: middle }
}

// The upper face of a coin that lies flat at the center of a view.
fn lying_in(view: View, kind: Kind) -> Disc {
  center = view.pixel(point(0, 0), height: kind.design.thickness())
  radii = view.span(point(1, 1) * F64(kind.design.radius()))
  Disc { tab: view.tab, canvas: view.canvas, center, radii }
}

// A spot is measured from the face's center, in shares of its radius.
fn Disc.color_at(self, spot: Point) -> TestColor {
  at = @center + spot * @radii
  @tab.color_at(@canvas, at.x, at.y)
}

// The colors at points all over the middle of a face. Reversing the list gives those of the face
// turned upside down.
fn colors_of(disc: Disc) -> List<TestColor> {
  half = List.filled_by(40, i => toward(2.4 * F64(i)) * (0.28 + 0.007 * F64(i)))
  (half + half.reversed().map(spot => -spot)).map(spot => disc.color_at(spot))
}

fn in_tray(tab: BrowserTab, place: Int) -> List<TestColor> {
  colors_of(filling(tab, css(".tray label:nth-of-type({place + 1}) canvas")))
}

// How much lighter each point is than the average.
fn relief(colors: [TestColor]) -> List<F64> {
  average = F64(colors.sum(color => color.g)) / F64(colors.size)
  colors.map(color => F64(color.g) - average)
}

fn depth(colors: [TestColor]) -> F64 {
  (relief(colors).sum(light => light * light) / F64(colors.size)).sqrt()
}

// This is 1 for two faces with the same relief, and about 0 for unrelated ones.
fn likeness(one: [TestColor], other: [TestColor]) -> F64 {
  (first, second) = (relief(one), relief(other))
  List.filled_by(one.size, i => first[i] * second[i]).sum() / F64(one.size) / depth(one)
    / depth(other)
}

// How much redder and bluer than green a face is, which tells the metals apart.
fn tint(colors: [TestColor]) -> Point {
  (red, blue) = (colors.sum(color => color.r - color.g), colors.sum(color => color.b - color.g))
  point(F64(red), F64(blue)) / F64(colors.size)
}

// Rolls coins and slaps them at once, until one is said to show this face. Since it was aimed at
// the front, its picture is either upright or upside down.
fn lay(tab: BrowserTab, kind: Kind, face: Face) {
  if kind.label != "Trial" { tab.click(kind.label) }
  for _ in 0..30 {
    tab.press("c")
    point_over(tab, 0, 0)
    tab.pointer_down()
    point_over(tab, 0, 60)
    tab.pointer_up()
    tab.press("x")
    if listed(tab) == ["{kind.label}, {face.name} on glass"] { return }
  }

  panic("no {kind.label} came up {face.name}")
}

test "each coin has the face that it's said to show, on the counter and in the close-up" {
  set_time_limit(240s)
  tab = open_counter()
  tab.resize(1280, 800, pixel_ratio: 2.0)
  tray = List.filled_by(6, place => in_tray(tab, place))
  for place, kind in first_six {
    for face in Face.all {
      lay(tab, kind, face)
      for view in [counter_view(tab), close_up_view(tab)] {
        (drawn, heads) = (colors_of(lying_in(view, kind)), tray[place])
        like_heads = max(likeness(drawn, heads), likeness(drawn.reversed(), heads))
        expect (like_heads > 0.6) == (face == :heads)
        gaps = tray.map(other => (tint(other) - tint(drawn)).length())
        expect gaps.min() == gaps[place]
      }
    }
  }
}

test "the mint shows the emblem and the metal that are set, and another picture for tails" {
  set_time_limit(240s)
  tab = open_counter()
  tab.resize(1280, 800, pixel_ratio: 2.0)
  tray = List.filled_by(6, place => in_tray(tab, place))
  tab.click("Mint")
  for place, kind in first_six {
    other = (place + 1) % 6
    tab.type("Emblem", kind.label)
    tab.type("Metal", first_six[other].design.metal.name)
    heads = colors_of(filling(tab, css("#mint-heads")))
    tails = colors_of(filling(tab, css("#mint-tails")))
    expect likeness(heads, tray[place]) > 0.6 and likeness(tails, tray[place]) < 0.6
    for drawn in [heads, tails] {
      gaps = tray.map(coin => (tint(coin) - tint(drawn)).length())
      expect gaps.min() == gaps[other]
    }
  }
}

// The colors along the band where the lettering is.
fn lettering_of(disc: Disc) -> List<TestColor> {
  List.filled_by(120, i => disc.color_at(toward(-2.8 + 0.02 * F64(i)) * 0.76))
}

test "a struck coin has its name round its heads, and is drawn with the face it's said to show" {
  set_time_limit(240s)
  tab = open_counter()
  tab.resize(1280, 800, pixel_ratio: 2.0)
  tab.click("Mint")
  design(tab, 50, 40, "gold", "smooth edge")
  previews = ["ÉCU D'OR", "ROD UCÉ", ""].map(name => {
    tab.type("Name", name)
    lettering_of(filling(tab, css("#mint-heads")))
  })

  strike_as(tab, " Écu d'or ")
  in_the_tray = lettering_of(filling(tab, css(".tray .chosen canvas")))
  expect previews.map(preview => likeness(in_the_tray, preview) > 0.7) == [true, false, false]

  kind = Kind { ..grandest, label: "Écu d'or" }
  heads = in_tray(tab, 6)
  for face in Face.all {
    lay(tab, kind, face)
    drawn = colors_of(lying_in(counter_view(tab), kind))
    like_heads = max(likeness(drawn, heads), likeness(drawn.reversed(), heads))
    expect (like_heads > 0.6) == (face == :heads) and tint(drawn).y < -40.0
  }
}

// The colors where a short name is, at the top of a face.
fn short_name_of(disc: Disc) -> List<TestColor> {
  List.filled_by(120, i => {
    disc.color_at(toward(-1.9 + 0.011 * F64(i / 2)) * (if i % 2 == 0 { 0.7 } else { 0.77 }))
  })
}

// test/lettering.mjs reads the name in the mint and in the tray.
test "a Hebrew name is on the counter as the mint shows it, on a trial and after a reload" {
  set_time_limit(240s)
  tab = open_counter()
  tab.resize(1280, 800, pixel_ratio: 2.0)
  tab.click("Mint")
  design(tab, 50, 40, "gold", "smooth edge")
  previews = ["םולש", "שלום"].map(name => {
    tab.type("Name", name)
    short_name_of(filling(tab, css("#mint-heads")))
  })

  for label in ["Trial", "שלום"] {
    if label == "Trial" {
      tab.focus("Hole")
    } else {
      tab.click("Strike")
      tab.reload()
    }

    lay(tab, Kind { ..grandest, label }, :heads)
    disc = lying_in(counter_view(tab), grandest)
    either_way_up = [disc, Disc { ..disc, radii: -disc.radii }].map(short_name_of)
    expect previews.map(preview => either_way_up.any(drawn => likeness(drawn, preview) > 0.6))
      == [false, true]
  }
}

// The digits of a bold Times, each 8 dots wide and 10 high.
const digit_rows = [
  "..####.. ....#... .#####.. .#####.. .....##. .######. ...####. .####### ..####.. ..####..",
  ".##..##. ..###... .#...##. .#..###. ....###. .######. ..##..#. .######. .##..##. .##..##.",
  ".##..##. ...##... .#...##. .#...##. ...#.##. .#...... .##...#. .#....#. .##..##. ###..##.",
  ".##..##. ...##... .....##. .....##. ...#.##. .#...... .##..... .....#.. .##..##. ###..##.",
  ".##..##. ...##... ....###. ..####.. ..#..##. .#####.. .#####.. .....#.. ..####.. .##..##.",
  ".##..##. ...##... ....##.. ....###. .#...##. .....##. .##..##. ....#... .##..##. .######.",
  ".##..##. ...##... ...#.... .....##. ######## .....##. .##..### ....#... .##..##. .....##.",
  ".##..##. ...##... ..#..... .....##. ######## .....##. .##..##. ...##... .##..##. .#...##.",
  ".##..##. ...##... .######. .#...##. .....##. .#...##. .##..##. ..##.... .##..##. .#..##..",
  "..####.. .######. .######. .#####.. .....##. .#####.. ..####.. ..##.... ..####.. .####...",
]

fn gray(light: Int) -> TestColor { TestColor { r: light, g: light, b: light, a: 255 } }

fn dots_of(digit: Int) -> List<TestColor> {
  digit_rows.flat_map(row => List.filled_by(8, x => gray(Int(row[9 * digit + x] == '#'))))
}

// The dots of a digit on a face. `x` is how far it is to the right of the center, and `height` how
// tall it is, as shares of the coin's radius.
fn dots_drawn(disc: Disc, x: F64, height: F64) -> List<TestColor> {
  lights = List.filled_by(80, i => {
    dot = point((F64(i % 8) - 3.5) * 0.0917, (F64(i / 8) - 4.5) * 0.1) * height
    disc.color_at(point(x, 0) + dot).g
  })

  // A raised digit is pale and even, so this levels the shadows and glints around it. In the mint
  // it has no sheen, and is so even that the two levels could be one.
  ranked = lights.sorted()
  lights.map(light => gray(light.clamp(min(ranked[40], ranked[68] - 8), ranked[68])))
}

// The digit that these dots are most like, or "?" if they're like none.
fn digit_in(dots: [TestColor]) -> Text {
  scores = List.filled_by(10, digit => likeness(dots, dots_of(digit)))
  best = scores.find_where(score => score > 0.6 and score == scores.max())
  best.map(digit => "{digit}") else "?"
}

test "each coin's tails shows its value, and the Compass has it on each side of its hole" {
  set_time_limit(240s)
  tab = open_counter()
  tab.resize(1600, 1000, pixel_ratio: 2.0)
  for place, kind in first_six {
    value = ["1", "2", "55", "10", "20", "50"][place]
    (apart, height) = if kind == compass { (0.84, 0.327) } else { (0.44, 0.6) }
    lay(tab, kind, :tails)
    drawn = List.filled_by(value.size, i => {
      x = (F64(i) - F64(value.size - 1) / 2.0) * apart
      dots_drawn(lying_in(counter_view(tab), kind), x, height)
    })

    upright = drawn.map(dots => digit_in(dots)).join("")
    upside_down = drawn.reversed().map(dots => digit_in(dots.reversed())).join("")
    expect upright == value or upside_down == value
  }
}

// The ring round a hole ends at 0.244 of the radius, and the beads begin at 0.613.
test "a design's tails has its value, and with a hole it's on each side, between ring and beads" {
  set_time_limit(240s)
  tab = open_counter()
  tab.click("Mint")
  tails = filling(tab, css("#mint-tails"))
  for (value, has_hole, shown) in [
    ("86", false, "86"), ("99", true, "9999"), ("25", true, "2525"),
  ] {
    places: List<F64> = if has_hole { [-0.51, -0.35, 0.35, 0.51] } else { [-0.22, 0.22] }
    height = if has_hole { 0.218 } else { 0.6 }
    tab.type("Value", value)
    if tab.is_checked("Hole") != has_hole { tab.click("Hole") }
    digits = places.map(x => digit_in(dots_drawn(tails, x, height)))
    expect digits.join("") == shown
    expect (tails.color_at(point(0, 0)).a == 0) == has_hole
  }
}
