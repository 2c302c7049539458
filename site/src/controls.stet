// The buttons and keys, which play the counter without a pointer.
import icons { Icon }
import widgets/shortcuts { Command }
import ./hand
import ./minting
import ./play
import ./rules/motion { Percent, Throw }
import ./rules/room { free_place }
import ./rules/surface { Surface }

const button_strength = 60
const full_strength = 100

type Order =
  | throw(Throw)
  | throw_hard(Throw)
  | slap_all
  | slap_newest
  | clear
  | slow_motion
  | mute
  | put_back

const commands: List<Command<Order>> = [
  Command { id: :throw(:spin), label: "Spin a coin", keys: "s" },
  Command { id: :throw(:roll), label: "Roll a coin", keys: "r" },
  Command { id: :throw(:drop), label: "Drop a coin on its rim", keys: "d" },
  Command { id: :throw_hard(:spin), label: "Spin at full strength", keys: "shift+s" },
  Command { id: :throw_hard(:roll), label: "Roll at full strength", keys: "shift+r" },
  Command { id: :throw_hard(:drop), label: "Drop at full strength", keys: "shift+d" },
  Command { id: :slap_all, label: "Slap every coin", keys: "x" },
  Command { id: :slap_newest, label: "Slap the newest moving coin", keys: "shift+x" },
  Command { id: :clear, label: "Clear the counter", keys: "c" },
  Command { id: :slow_motion, label: "Slow motion", keys: "z" },
  Command { id: :mute, label: "Sound on or off", keys: "m" },
  Command { id: :put_back, label: "Put back the coin you’re holding", keys: "escape" },
]

var slab = Surface.glass
var listener = shortcuts.Listener()

fn run(order: Order) {
  match order {
    :throw(throw) => throw_chosen(throw, button_strength)
    :throw_hard(throw) => throw_chosen(throw, full_strength)
    :slap_all => for id in play.counter.coins.map(coin => coin.id) { play.slap(id) }
    :slap_newest => if play.counter.newest_moving() is some(id) { play.slap(id) }
    :clear => for id in play.counter.coins.map(coin => coin.id) { play.pick_up(id) }
    :slow_motion => play.toggle_slow_motion()
    :mute => play.toggle_sound()
    :put_back => hand.cancel()
  }
}

fn throw_chosen(throw: Throw, strength: Percent) {
  kind = minting.next_piece() else return
  place = free_place(play.counter.coins, @slab)
  play.flick(hand.fresh_luck().flick(kind, place, throw, strength))
}

pub fn press_key(event: KeyEvent) {
  // A drop-down counts as a text field, but only one that has a caret gets to keep its letters.
  key = KeyEvent { ..event, in_text_field: event.selection is not none }
  if @listener.press(key, commands) is some(order) and not event.repeat { run(order) }
}

pub view Controls() {
  <div id="controls" class="row controls">
    <div class="row">
      <button class="primary" on.click={run(:throw(:spin))}>
        <Icon name={icons.tornado}/>"Spin"
      </button>
      <button on.click={run(:throw(:roll))}><Icon name={icons.redo}/>"Roll"</button>
      <button on.click={run(:throw(:drop))}><Icon name={icons.arrow_down_to_line}/>"Drop"</button>
    </div>
    <div class="row">
      <span class="muted" aria-hidden="true">"on"</span>
      <div class="segmented" role="group" aria-label="Where the buttons put a coin">
        for surface in Surface.all {
          <button aria-pressed={surface == @slab} on.click={@slab = surface}>
            {surface.label}
          </button>
        }
      </div>
    </div>
    <div class="row tidying">
      <button class="ghost" disabled={play.counter.is_still()} on.click={run(:slap_all)}>
        <Icon name={icons.hand}/>"Slap all"
      </button>
      <button class="ghost" disabled={play.counter.coins.is_empty()} on.click={run(:clear)}>
        "Clear"
      </button>
    </div>
  </div>
}

pub view Keys() {
  <section class="wide-only">
    <h2>"Keys"</h2>
    <shortcuts.Sheet commands={commands}/>
  </section>
}
