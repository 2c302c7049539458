import test_tabs { BoundingBox, BrowserTab, css, wait }
import ./helpers { open_counter, states_of }
import ./views { coins }

with test_tabs

const full = "The counter is full of moving coins. Slap one, or let one settle."
const toast = css(".toast")

fn controls_of(tab: BrowserTab) -> List<BoundingBox> {
  tab.bounding_boxes(css("main :is(button, label):not(.toast *)"))
}

fn layout_of(tab: BrowserTab) -> List<BoundingBox> { controls_of(tab) + [tab.bounding_box(coins)] }

fn is_in_sight(box: BoundingBox, width: Int, height: Int) -> Bool {
  box.x >= 0.0
    and box.y >= 0.0
    and box.x + box.width <= F64(width)
    and box.y + box.height <= F64(height)
}

fn expect_to_hide_nothing(tab: BrowserTab) {
  for notice in tab.bounding_boxes(toast) {
    expect controls_of(tab).filter(control => control.overlaps(notice)) == []
  }
}

// Scrolls no further than it takes to see Spin, and taps it twelve times.
fn fill_counter(width: Int, height: Int) -> BrowserTab {
  tab = open_counter()
  tab.resize(width, height)
  tab.press("c")
  spin = tab.bounding_box("Spin")
  tab.scroll_by(css("html"), 0, max(0.0, spin.y + spin.height - F64(height)).ceil())
  for _ in 0..12 { tab.tap("Spin") }
  tab
}

test "the notice of a full counter is in sight, hides no button, and moves nothing" {
  set_time_limit(120s)
  (width, height) = each((390, 720), (390, 800), (360, 640), (800, 380), (1280, 800))
  tab = fill_counter(width, height)
  before = layout_of(tab)
  tab.tap("Spin")
  expect tab.has_text(css("[aria-live=polite] .toast"), full)
  expect is_in_sight(tab.bounding_box(toast), width, height) and layout_of(tab) == before
  expect_to_hide_nothing(tab)
  wait(5200ms)
  expect not tab.is_visible(full) and layout_of(tab) == before
}

// Whatever is on top there gets the touch.
fn touch_middle_of(tab: BrowserTab, box: BoundingBox) {
  page = tab.bounding_box(css("html"))
  tab.finger_down(css("html"), box.x + box.width / 2.0 - page.x, box.y + box.height / 2.0 - page.y)
  tab.finger_up()
}

test "while the notice shows, one tap on Slap all lays all twelve flat" {
  set_time_limit(120s)
  tab = fill_counter(390, 800)
  tab.tap("Spin")
  touch_middle_of(tab, tab.bounding_box("Slap all"))
  expect tab.is_visible(full) and states_of(tab) == List.filled(12, "flat")
}

// A key may be pressed wherever the page is scrolled to, and it may be scrolled while the notice
// shows. The steps are shorter than a button is tall.
test "the notice hides no control, however often it's given and wherever the page is scrolled" {
  set_time_limit(240s)
  (width, height) = each((320, 530), (568, 320), (768, 950), (1280, 620))
  is_minting = each(false, true)
  tab = open_counter()
  tab.resize(width, height)
  for step in ["Slow motion", "Minnow"] { tab.click(step) }
  if is_minting { tab.click("Mint") }
  for _ in 0..15 { tab.press("s") }
  tab.scroll_by(css("html"), 0, -1000)
  for step in 0..30 {
    if step % 10 == 9 { tab.press("s") }
    wait(200ms)
    expect_to_hide_nothing(tab)

    // Beside the mint in the lowest window, the buttons and the tray can leave it no room at all.
    counter = tab.bounding_box(coins)
    may_lack_room = is_minting and height == 320 and counter.y + counter.height < 70.0
    expect is_in_sight(tab.bounding_box(toast), width, height) or may_lack_room
    tab.scroll_by(css("html"), 0, 30)
  }
}

// The counter fills this window, so the notice has to lie over it.
test "a touch on any part of the notice goes to the coin beneath it" {
  set_time_limit(120s)
  tab = fill_counter(800, 380)
  tab.tap("Spin")
  (notice, counter) = (tab.bounding_box(toast), tab.bounding_box(coins))
  for share in [0.03, 0.5, 0.93] {
    (x, y) =
      (notice.x + share * notice.width - counter.x, notice.y + notice.height - 3.0 - counter.y)
    tab.press("c")
    for state in ["settling", "flat"] {
      tab.finger_down(coins, x, y)
      tab.finger_up()
      expect tab.is_visible(full) and states_of(tab) == [state]
    }
  }
}
