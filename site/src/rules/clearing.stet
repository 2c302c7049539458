// Finds room in the window for something that mustn't hide any control.

// The rows of pixels that a control takes up, counted from the top of the window.
pub data Span { top: Int, bottom: Int }

// The highest place in the window for the top of something this tall.
pub fn highest_clearing(height: Int, taken: [Span]) -> Int {
  claim result >= 0
  claim every span in taken { result >= span.bottom or result + height <= span.top }

  var top = 0
  while taken.first_where(span => top < span.bottom and span.top < top + height) is some(span) {
    top = span.bottom
  }

  top
}

expect highest_clearing(50, []) == 0
expect highest_clearing(50, [Span { top: 50, bottom: 80 }, Span { top: -40, bottom: -10 }]) == 0
expect highest_clearing(50, [Span { top: 70, bottom: 99 }, Span { top: -5, bottom: 21 }]) == 99
