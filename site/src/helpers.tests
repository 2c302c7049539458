import json
import test_tabs { BrowserTab, TestColor, css, open_blank_tab, wait }
import ./rules/plane { point }
import ./rules/purse { Saved }
import ./views { coins, counter_view }

// Opens the page with its first three coins at rest. Having few frames makes a long wait quick.
pub fn open_counter() -> BrowserTab {
  tab = open_blank_tab()
  tab.set_reduced_motion(true)
  tab.visit("/")
  tab.set_frame_rate(5)
  wait(200ms)
  tab
}

pub fn described(tab: BrowserTab) -> Text { tab.name_of(coins) }

// The pixel for a place on the counter in a wide window.
pub fn pixel_of(tab: BrowserTab, x: F64, y: F64) -> (F64, F64) {
  pixel = counter_view(tab).pixel(point(x, y))
  (pixel.x, pixel.y)
}

pub fn color_over(tab: BrowserTab, x: F64, y: F64) -> TestColor {
  counter_view(tab).color_over(point(x, y))
}

// What the page says of each coin, oldest first.
pub fn listed(tab: BrowserTab) -> List<Text> {
  described(tab).split('.').list().filter(part => not part.is_blank()).map(part => "{part.trim()}")
}

pub fn point_over(tab: BrowserTab, x: F64, y: F64) {
  (left, top) = pixel_of(tab, x, y)
  tab.point_at(coins, left, top)
}

pub fn press_for(tab: BrowserTab, x: F64, y: F64, time: Duration) {
  point_over(tab, x, y)
  tab.pointer_down()
  wait(time)
  tab.pointer_up()
}

// Drags to the right along the counter's middle. 90 mm is full strength.
pub fn roll_right(tab: BrowserTab, from: F64, drag: F64) {
  point_over(tab, from, 0)
  tab.pointer_down()
  point_over(tab, from + drag, 0)
  tab.pointer_up()
}

// The coins' states, oldest first. A coin that shows either face is "flat".
pub fn states_of(tab: BrowserTab) -> List<Text> {
  listed(tab).map(coin => {
    ["rolling", "spinning", "settling"].first_where(state => coin.contains(state)) else "flat"
  })
}

// The ledger's heads and tails, added up.
pub fn tallied(tab: BrowserTab) -> Int {
  tab.texts(css(".tally"))[0].words().list().filter_map(word => word.to_int()).sum()
}

// Sets the mint's sliders, in millimeters and tenths of one, and its metal and edge.
pub fn design(tab: BrowserTab, diameter: Int, gauge: Int, metal: Str, edge: Str) {
  tab.type("Diameter", "{diameter}")
  tab.type("Thickness", "{gauge}")
  tab.type("Metal", metal)
  tab.type("Edge", edge)
}

// All that the mint says of its design, apart from the name.
pub fn settings(tab: BrowserTab) -> Text {
  chosen = ["Metal", "Edge", "Emblem", "Value"].map(field => tab.value(field))
  hole = if tab.is_checked("Hole") { "hole" } else { "no hole" }
  (tab.texts(css(".mint b")) + chosen + [hole] + tab.texts(css(".mint output"))).join(", ")
}

// Why the mint says that a design can't be tried or struck, if it does.
pub fn complaint(tab: BrowserTab) -> Text { tab.texts(css(".mint [role=alert]")).join("") }

// The rows of the ledger, without its heading.
pub fn ledger_rows(tab: BrowserTab) -> List<Text> { tab.texts(css(".book tr"))[1..] }

pub fn has_no_record(tab: BrowserTab) -> Bool {
  ledger_rows(tab).all(row => row.ends_with(" – – –"))
}

// The close-up's figures, each with its unit.
pub data Readout { laps: Text, turns: Text, tilt: Text, speed: Text, time: Text }

pub fn readout(tab: BrowserTab) -> Readout {
  [laps, turns, tilt, speed, time] = tab.texts(css(".loupe dd")) else panic("there are five")
  Readout { laps, turns, tilt, speed, time }
}

pub fn tray_names(tab: BrowserTab) -> List<Text> { tab.texts(css(".tray strong")) }
pub fn chosen_name(tab: BrowserTab) -> Text { tab.texts(css(".tray .chosen strong")).join(", ") }

// Strikes the mint's design under this name, after opening the mint if it's closed.
pub fn strike_as(tab: BrowserTab, name: Str) {
  if tab.is_enabled("Mint") { tab.click("Mint") }
  tab.type("Name", name)
  tab.click("Strike")
}

pub fn melt_chosen(tab: BrowserTab) {
  for step in ["Melt", "Melt it"] { tab.click(step) }
}

// The names of the saved coins. These are exact, where the page's own text has its spaces run
// together.
pub fn saved_names(tab: BrowserTab) -> List<Text> {
  text = tab.stored(:local, "coins") else panic("the coins are saved")
  (json.decode<Saved>(text) catch _ { panic("they can be read") }).coins.map(coin => coin.name)
}
