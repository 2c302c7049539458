// Where a place is drawn, on the counter and in the close-up. This is worked out apart from the
// page's cameras, so that a slip in those can't move the tests along with the picture.
import test_tabs { BrowserTab, TestColor, css }
import ./rules/plane { Point, point }

pub const coins = css("#coins")

// How far above the counter the eye is, in radians.
const counter_elevation = 0.91
const close_up_elevation = 0.5

// The millimeters across the counter's picture, and from the top of the close-up to its foot. The
// close-up takes in more for a coin that's larger than a Moon, which no test looks at there.
const wide_width = 332.0
const phone_width = 184.0
const close_up_height = 60.0

// Places are measured from `center`, in millimeters to the viewer's right and toward them. `scale`
// is the pixels for each millimeter.
pub data View { tab: BrowserTab, canvas: Text, center: Point, scale: F64, elevation: F64 }

// Its center is the middle of the counter.
pub fn counter_view(tab: BrowserTab, is_phone: Bool = false) -> View {
  box = tab.bounding_box(coins)
  center = point(box.width, box.height) / 2
  scale = box.width / if is_phone { phone_width } else { wide_width }
  View { tab, canvas: coins, center, scale, elevation: counter_elevation }
}

// Its center is the place beneath the coin that's watched.
pub fn close_up_view(tab: BrowserTab) -> View {
  canvas = css("#close-up")
  box = tab.bounding_box(canvas)
  center = point(box.width / 2.0, box.height * 0.75)
  View { tab, canvas, center, scale: box.height / close_up_height, elevation: close_up_elevation }
}

// The pixels that a level step takes up. A depth is foreshortened.
pub fn View.span(self, step: Point) -> Point { step * point(1.0, @elevation.sin()) * @scale }

pub fn View.pixel(self, place: Point, height: F64 = 0.0) -> Point {
  @center + @span(place) - point(0.0, height * @elevation.cos() * @scale)
}

pub fn View.color_over(self, place: Point) -> TestColor {
  at = @pixel(place)
  @tab.color_at(@canvas, at.x, at.y)
}

// The same view, with its places measured from this one.
pub fn View.around(self, place: Point) -> View { View { ..self, center: @pixel(place) } }
