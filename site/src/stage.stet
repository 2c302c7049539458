// The counter as it appears in the page.
import browser
import ./artwork
import ./picture/camera { Camera }
import ./picture/countertop
import ./picture/pen { pen_of, start_picture }

fn paint_countertop(canvas: HTMLCanvasElement) {
  pen = pen_of(canvas)
  size = start_picture(pen)
  camera = Camera.fitting(size.x, size.y)
  countertop.draw(pen, camera, artwork.slabs)
  countertop.draw_names(pen, camera)
}

pub view Stage() {
  <div class="stage">
    <canvas
      id="countertop"
      aria-hidden="true"
      on.mount={ResizeObserver(_ => paint_countertop(element)).observe(element)}
    ></canvas>
  </div>
}
