import test_tabs { BoundingBox, BrowserTab, css, wait }
import ./helpers { coins, open_counter, states_of }

with test_tabs

const full = "The counter is full of moving coins. Slap one, or let one settle."
const toast = css(".toast")

fn controls_of(tab: BrowserTab) -> List<BoundingBox> {
  tab.bounding_boxes(css("main :is(button, label):not(.toast *)"))
}

fn layout_of(tab: BrowserTab) -> List<BoundingBox> { controls_of(tab) + [tab.bounding_box(coins)] }

fn is_in_sight(box: BoundingBox, width: Int, height: Int) -> Bool {
  box.x >= 0.0
    and box.y >= 0.0
    and box.x + box.width <= F64(width)
    and box.y + box.height <= F64(height)
}

fn expect_to_hide_nothing(tab: BrowserTab) {
  notice = tab.bounding_box(toast)
  expect controls_of(tab).filter(control => control.overlaps(notice)) == []
}

// Scrolls no further than it takes to see Spin, and taps it twelve times.
fn fill_counter(width: Int, height: Int) -> BrowserTab {
  tab = open_counter()
  tab.resize(width, height)
  tab.press("c")
  spin = tab.bounding_box("Spin")
  tab.scroll_by(css("html"), 0, max(0.0, spin.y + spin.height - F64(height)).ceil())
  for _ in 0..12 { tab.tap("Spin") }
  tab
}

test "the notice of a full counter is in sight, hides no button, and moves nothing" {
  set_time_limit(120s)
  (width, height) = each((390, 720), (390, 800), (360, 640), (800, 380), (1280, 800))
  tab = fill_counter(width, height)
  before = layout_of(tab)
  tab.tap("Spin")
  expect tab.has_text(css("[aria-live=polite] .toast"), full)
  expect is_in_sight(tab.bounding_box(toast), width, height) and layout_of(tab) == before
  expect_to_hide_nothing(tab)
  wait(5200ms)
  expect not tab.is_visible(full) and layout_of(tab) == before
}

// Whatever is on top there gets the touch.
fn touch_middle_of(tab: BrowserTab, box: BoundingBox) {
  page = tab.bounding_box(css("html"))
  tab.finger_down(css("html"), box.x + box.width / 2.0 - page.x, box.y + box.height / 2.0 - page.y)
  tab.finger_up()
}

test "while it shows, one tap on Slap all lays all twelve flat" {
  tab = fill_counter(390, 800)
  tab.tap("Spin")
  touch_middle_of(tab, tab.bounding_box("Slap all"))
  expect tab.is_visible(full) and states_of(tab) == List.filled(12, "flat")
}
