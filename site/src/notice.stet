// The notice of a full counter. The page scrolls, so a button may be anywhere in the window, and
// the notice has to look for a place that's clear.
import browser
import widgets/toasts
import ./rules/clearing { Span, highest_clearing }

pub action say_counter_is_full() {
  restart if running

  toasts.show("The counter is full of moving coins. Slap one, or let one settle.")
  await next_draw()
  while document.query_selector(".toast") is not none {
    place(document.element("div.toasts"))
    _ = await Window.next_frame()
  }
}

// It's as wide as the counter, which keeps it off the mint and the buttons when they're beside it.
fn place(list: HTMLDivElement) {
  counter = document.element("canvas#coins").get_bounding_client_rect()
  list.style.set_property("width", "{counter.width}px")
  taken = document.query_selector_all("button, label")
    .map(control => control.get_bounding_client_rect())
    .filter(box => box.left < counter.right and box.right > counter.left)
    .map(box => Span {
      top: box.top.floor().to_int_clamped(),
      bottom: box.bottom.ceil().to_int_clamped(),
    })

  top = highest_clearing(list.offset_height, taken)
  list.style.set_property("--toasts-inset", "{top}px auto auto {counter.left}px")
}
