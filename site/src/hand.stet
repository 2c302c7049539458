// What each finger is doing on the counter.
import math { tau }
import ./minting
import ./picture/camera { Camera }
import ./picture/pose { coin_at }
import ./play
import ./rules/currency { Face }
import ./rules/grip { Grip, Luck }
import ./rules/motion { Turn }
import ./rules/plane { point }
import ./rules/press { Press }

// The coin that each pointer holds.
pub var grips = Map<Int, Grip>()

// The latest presses that slapped a coin.
var slaps: List<Press> = []

pub fn fresh_luck() -> Luck {
  heading = tau * F64(Random.below(360)) / 360.0
  Luck { top: Face.all[Random.below(2)], turn: Turn.all[Random.below(2)], heading }
}

// A press slaps a moving coin. Unless it's the second half of a double tap, it otherwise picks up a
// flat one, or takes one from the tray.
pub fn press(event: PointerEvent, camera: Camera) {
  if event.button != 0 or event.ctrl { return }
  pixel = point(event.x, event.y)
  pressed = Press { place: camera.place(pixel), time: event.time_stamp }
  touched = coin_at(pixel, play.counter.coins, camera)
  if touched is some(coin) and coin.is_moving() {
    @slaps = @slaps.filter(slap => pressed.is_soon_after(slap)) + [pressed]
    return play.slap(coin.id)
  }

  if @slaps.any(slap => pressed.repeats(slap)) { return }
  if touched is some(coin) { play.pick_up(coin.id) }
  kind = touched?.kind else (minting.next_piece() else return)
  place = pressed.place
  @grips[event.id] = Grip { kind, luck: fresh_luck(), from: place, to: place }
}

pub fn drag(event: PointerEvent, camera: Camera) {
  if @grips.has(event.id) { @grips[event.id].to = camera.place(point(event.x, event.y)) }
}

pub fn release(event: PointerEvent) {
  if @grips.swap_remove(event.id) is some(grip) { play.flick(grip.flick()) }
}

// The browser has taken one pointer away, and the others keep their coins.
pub fn interrupt(event: PointerEvent) { _ = @grips.swap_remove(event.id) }

// The coins that are held go back to the tray.
pub fn cancel() { @grips.clear() }

task wind_up {
  run while not @grips.is_empty()

  await play.each_frame(milliseconds => {
    for _, edit grip in @grips { grip.held += milliseconds }
  })
}

// A button that's let go in another window is never reported.
task cancel_on_leaving {
  loop {
    await Window.wait_for(["blur"])
    cancel()
  }
}
