// The mint, where a visitor designs a coin, tries it and strikes it.
import browser
import icons { Icon }
import ./picture/faces
import ./picture/pen { pen_of }
import ./rules/currency { Edge, Face, Kind, Metal, Stock, highest_pitch }
import ./rules/draft { Draft }
import ./rules/names { longest_name, trial_label }
import ./rules/refusal { Refusal }
import ./saving
import ./tray

pub var is_open = false
var drafted = Draft { design: Stock.moon.kind().design }
var was_refused = false

pub fn open() {
  start_again()
  @is_open = true
  Window.focus("mint")
  for id in ["mint", "controls", "coins"] { Window.scroll_into_view(id) }
}

// Takes up the chosen coin's design, with no name.
pub fn start_again() {
  @drafted = Draft { design: tray.chosen.design }
  @was_refused = false
}

fn close() {
  @is_open = false
  Window.focus("open-mint")
}

// What a gesture, a button or a key takes from the tray. A design that's too shrill gives nothing.
pub fn next_piece() -> Kind? {
  if @is_open { @drafted.trial() } else { tray.chosen }
}

fn strike() {
  tray.strike(@drafted) catch _ {
    @was_refused = true
    return
  }

  close()
}

// A shrill design is pointed out at once, and anything else only after a strike has been refused.
live problem = match saving.purse.value.refusal_of(@drafted) {
  some(refusal) if refusal == :too_shrill or @was_refused => reason_for(refusal)
  else => ""
}

fn reason_for(refusal: Refusal) -> Text {
  match refusal {
    :too_shrill =>
      "It rings above {highest_pitch.with_commas()} Hz, which is too shrill to try or strike."
    :tray_full => "The tray holds six coins of your own. Melt one to make room."
    :no_name => "Give your coin a name."
    :long_name => "A name can have {longest_name} characters at most."
    :trial_name => "“{trial_label}” is what the mint calls a piece that you’re trying."
    :taken_name => "A coin in the tray already has that name."
  }
}

pub view Mint() {
  <section id="mint" class="mint" aria-label="The mint" tabindex="-1">
    <header>
      for face in Face.all { <Preview face={face}/> }
      <div>
        <h2>"The mint"</h2>
        <output aria-label="Pitch">"{@drafted.design.hertz().with_commas()} Hz"</output>
      </div>
      <button class="ghost icon" aria-label="Close the mint" on.click={close()}>
        <Icon name={icons.x}/>
      </button>
    </header>
    <form on.submit={strike()}>
      <Sizes/>
      <Choices/>
      <label class="name">
        "Name"<input autocomplete="off" spellcheck="false" value={edit @drafted.name}/>
      </label>
      <button class="primary">"Strike"</button>
    </form>
    <p class="danger" role="alert">{@problem}</p>
  </section>
}

fn paint(canvas: HTMLCanvasElement, face: Face) {
  pen_of(canvas).draw_image(faces.preview(@drafted, face), 0, 0, 320, 320)
}

// Each change of design gets a fresh canvas.
view Preview(face: Face) {
  live about = match face {
    :heads => "Heads: the {@drafted.design.emblem.label}’s emblem {@drafted.motto()}"
    :tails => "Tails: {@drafted.design.value}"
  }

  <canvas
    key={@drafted}
    id="mint-{face.name}"
    on.mount={paint(element, face)}
    width="320"
    height="320"
    role="img"
    aria-label={@about}
  ></canvas>
}

view Sizes() {
  live diameter = "{@drafted.design.diameter} mm"
  live thickness = "{@drafted.design.thickness().to_fixed(1)} mm"

  <label class="size">
    <span>"Diameter"</span>
    <input
      type="range"
      min="20"
      max="50"
      step="2"
      aria-label="Diameter"
      aria-valuetext={@diameter}
      value={edit @drafted.design.diameter}
    />
    <b>{@diameter}</b>
  </label>
  <label class="size">
    <span>"Thickness"</span>
    <input
      type="range"
      min="12"
      max="40"
      step="2"
      aria-label="Thickness"
      aria-valuetext={@thickness}
      value={edit @drafted.design.gauge}
    />
    <b>{@thickness}</b>
  </label>
}

view Choices() {
  <label>
    "Metal"
    <select value={edit @drafted.design.metal}>
      for metal in Metal.all { <option value={metal.name}>{metal.name}</option> }
    </select>
  </label>
  <label class="edge">
    "Edge"
    <select value={edit @drafted.design.edge}>
      for edge in Edge.all { <option value={edge.name}>{edge.label}</option> }
    </select>
  </label>
  <label class="emblem">
    "Emblem"
    <select value={edit @drafted.design.emblem}>
      for stock in Stock.all { <option value={stock.name}>{stock.label}</option> }
    </select>
  </label>
  <label class="value">
    "Value"
    <select value={edit @drafted.design.value}>
      for value in 1..=99 { <option value="{value}">"{value}"</option> }
    </select>
  </label>
  <label class="hole">"Hole"<input type="checkbox" checked={edit @drafted.design.has_hole}/></label>
}
