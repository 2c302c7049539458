// The switches for sound and for slow motion.
import ./play
import ./speaker

pub view Switches() {
  <div class="row switches">
    <small class="muted wide-only" class.done={not speaker.is_asleep}>
      "Sound starts at your first touch."
    </small>
    <label>
      <input
        type="checkbox"
        role="switch"
        checked={play.is_slow}
        on.change={play.toggle_slow_motion()}
      />
      "Slow motion"
    </label>
    if speaker.is_unavailable {
      <small role="alert">"No sound: that takes https and a recent browser."</small>
    } else {
      <label>
        <input
          type="checkbox"
          role="switch"
          checked={play.has_sound}
          on.change={play.toggle_sound()}
        />
        "Sound"
      </label>
    }
  </div>
}
