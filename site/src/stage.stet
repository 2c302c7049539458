// The counter as it appears in the page. The coins have a canvas of their own, so that the slabs
// beneath needn't be painted for every frame.
import browser
import ./artwork
import ./hand
import ./picture/aim
import ./picture/camera { Camera }
import ./picture/countertop
import ./picture/pen { pen_of, start_picture }
import ./picture/scene
import ./play
import ./words

// This is none until the stage has been measured.
pub var camera: Camera? = none

fn paint_countertop(canvas: HTMLCanvasElement) {
  pen = pen_of(canvas)
  size = start_picture(pen)
  fitted = Camera.fitting(size.x, size.y)
  countertop.draw(pen, fitted, artwork.slabs)
  countertop.draw_names(pen, fitted)
  @camera = fitted
}

task paint_coins {
  restart on @camera, play.counter, play.marks, hand.grips

  fitted = @camera else return
  pen = pen_of(document.element("canvas#coins"))
  _ = start_picture(pen)
  faces = artwork.faces()
  play.marks.draw_tracks(pen, fitted)
  scene.draw_coins(pen, fitted, play.counter.coins, faces, play.pace, rail: countertop.rail_height)
  play.marks.draw_ripples(pen, fitted, play.counter.coins)
  for _, grip in hand.grips { aim.draw(pen, fitted, grip.flick(), faces) }
}

pub view Stage() {
  <div class="stage">
    <canvas
      id="countertop"
      aria-hidden="true"
      on.mount={ResizeObserver(_ => paint_countertop(element)).observe(element)}
    ></canvas>
    <canvas
      id="coins"
      role="img"
      aria-label={words.describe_all(play.counter.coins)}
      class.holding={not hand.grips.is_empty()}
      on.pointerdown={if @camera is some(camera) { hand.press(event, camera) }}
      on.pointermove={if @camera is some(camera) { hand.drag(event, camera) }}
      on.pointerup={hand.release(event)}
      on.pointercancel={hand.interrupt(event)}
      // A long press winds up a spin, so it mustn't open a menu.
      on.contextmenu={if not hand.grips.is_empty() { event.prevent_default() }}
    ></canvas>
  </div>
}
