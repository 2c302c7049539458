// A close look at the coin that was flicked last, with its state and its figures.
import browser
import ./artwork
import ./chart { Chart }
import ./picture/camera { Camera }
import ./picture/countertop
import ./picture/pen { pen_of, start_picture }
import ./picture/scene
import ./play
import ./rules/coin { Coin }
import ./rules/motion { State }
import ./rules/plane { point }
import ./stage
import ./words

live watched = play.counter.find(play.trace.id)

task paint_close_up {
  restart on @watched, stage.camera

  yaw = stage.camera?.yaw else return
  pen = pen_of(document.element("canvas#close-up"))
  size = start_picture(pen)

  // A low camera shows the gap beneath a coin that's nearly flat. It stands back from one that's
  // larger than a Moon, whose top would be cut off.
  target = @watched?.place else point(0, 0)
  camera = Camera {
    target,
    origin: size * point(0.5, 0.75),
    scale: size.y / max(60.0, 2.7 * (@watched?.radius() else 0.0)),
    yaw,
    elevation: 0.5,
  }

  countertop.draw_slabs(pen, camera, artwork.slabs)
  if @watched is some(coin) {
    scene.draw_coins(pen, camera, [coin], artwork.faces(), play.pace)
  }
}

pub view Loupe() {
  <aside class="loupe" aria-label="The last coin flicked">
    <canvas id="close-up" aria-hidden="true"></canvas>
    <div class="readings">
      <h2 aria-live="polite" aria-atomic="true">
        if @watched is some(coin) {
          // A saved name may hold an override, which mustn't turn the words after it round.
          <bdi dir="ltr">{coin.kind.label}</bdi>", {words.describe(coin)}"
        } else {
          "No coin to watch"
        }
      </h2>
      if @watched is some(coin) {
        <Figures coin={coin}/>
      } else {
        <p class="muted">"Flick a coin to follow it from close up."</p>
      }
    </div>
    if @watched is not none {
      <div class="history"><small>"Laps and turns a second"</small><Chart trace={play.trace}/></div>
    }
  </aside>
}

view Figures(coin: Coin) {
  <ol aria-label="State">
    for state in State.all {
      <li aria-current={state == coin.state()}>{state.name}</li>
    }
  </ol>
  <dl>
    <div class="laps">
      <dt>"Contact point"</dt>
      <dd>{coin.motion.laps_a_second().to_fixed(1)}<small>" laps/s"</small></dd>
    </div>
    <div class="turns">
      <dt>"Face"</dt>
      <dd>{coin.face_rate().to_fixed(2)}<small>" turns/s"</small></dd>
    </div>
    <div><dt>"Tilt"</dt><dd>"{coin.motion.degrees().to_fixed(1)}°"</dd></div>
    <div><dt>"Speed"</dt><dd>"{coin.motion.millimeters_a_second().to_fixed(0)} mm/s"</dd></div>
    <div><dt>"Time"</dt><dd>{words.seconds(coin.age)}</dd></div>
  </dl>
}
