import test_tabs { BrowserTab, TestColor, css, open_tab }

pub const coins = css("#coins")

// Few frames make a long wait quick.
pub fn open_counter() -> BrowserTab {
  tab = open_tab("/")
  tab.set_frame_rate(10)
  tab
}

pub fn described(tab: BrowserTab) -> Text { tab.name_of(coins) }

// The pixel for a place on the counter in a wide window, worked out without the page's camera.
pub fn pixel_of(tab: BrowserTab, x: F64, y: F64) -> (F64, F64) {
  box = tab.bounding_box(coins)
  scale = box.width / 332.0
  (box.width / 2.0 + x * scale, box.height / 2.0 + y * 0.7895 * scale)
}

pub fn color_over(tab: BrowserTab, x: F64, y: F64) -> TestColor {
  (left, top) = pixel_of(tab, x, y)
  tab.color_at(coins, left, top)
}
