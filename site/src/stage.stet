// The counter as it appears in the page. The coins have a canvas of their own, so that the slabs
// beneath needn't be painted for every frame.
import browser
import ./artwork
import ./picture/camera { Camera }
import ./picture/countertop
import ./picture/pen { pen_of, start_picture }
import ./picture/scene
import ./play
import ./words

// This is none until the stage has been measured.
var camera: Camera? = none

fn paint_countertop(canvas: HTMLCanvasElement) {
  pen = pen_of(canvas)
  size = start_picture(pen)
  fitted = Camera.fitting(size.x, size.y)
  countertop.draw(pen, fitted, artwork.slabs)
  countertop.draw_names(pen, fitted)
  @camera = fitted
}

task paint_coins {
  restart on @camera, play.counter, play.clock

  fitted = @camera else return
  pen = pen_of(document.element("canvas#coins"))
  _ = start_picture(pen)
  scene.draw_coins(pen, fitted, play.counter.coins, artwork.faces, 1.0)
}

pub view Stage() {
  <div class="stage">
    <canvas
      id="countertop"
      aria-hidden="true"
      on.mount={ResizeObserver(_ => paint_countertop(element)).observe(element)}
    ></canvas>
    <canvas id="coins" role="img" aria-label={words.describe_all(play.counter.coins)}></canvas>
  </div>
}
