// The tray, from which the next coin is chosen.
import browser
import icons { Icon }
import ./artwork
import ./minting
import ./picture/pen { pen_of }
import ./rules/currency { Kind, Stock, first_six }

pub var chosen = Stock.moon.kind()

fn choose(kind: Kind) {
  @chosen = kind
  minting.start_again()
}

pub view Tray() {
  <div class="drawer">
    <Compartments/>
    <div class="tools">
      <button id="open-mint" disabled={minting.is_open} on.click={minting.open()}>
        <Icon name={icons.stamp}/>"Mint"
      </button>
    </div>
  </div>
}

view Compartments() {
  <fieldset class="tray">
    <legend class="sr-only">"Choose a coin"</legend>
    for i, kind in first_six key kind.label {
      <label class.chosen={kind == @chosen}>
        <input
          type="radio"
          name="coin"
          aria-label={kind.label}
          aria-describedby="about-{i}"
          checked={kind == @chosen}
          on.change={choose(kind)}
        />
        <span class="well">
          <canvas
            width="200"
            height="200"
            aria-hidden="true"
            style.width="{kind.design.diameter * 2}%"
            on.mount={pen_of(element)
              .draw_image(artwork.faces().picture(kind, :heads), 0, 0, 200, 200)}
          ></canvas>
        </span>
        <strong>{kind.label}</strong>
        <small id="about-{i}">
          <span>"{kind.design.diameter} mm {kind.design.metal.name} "</span>
          <span>{kind.design.edge.label}</span>
        </small>
      </label>
    }
  </fieldset>
}
