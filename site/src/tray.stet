// The tray, from which the next coin is chosen.
import browser
import icons { Icon }
import page
import widgets/dialog
import ./artwork
import ./minting
import ./picture/pen { pen_of }
import ./rules/currency { Kind, Origin, Serial, Stock, first_six }
import ./rules/draft { Draft }
import ./saving

pub live kinds = first_six + saving.purse.value.kinds()

var choice = Origin.stock(:moon)

// The choice may have been melted, in this tab or another.
pub live chosen = @kinds.first_where(kind => kind.origin == @choice) else Stock.moon.kind()

fn choose(kind: Kind) {
  @choice = kind.origin
  minting.start_again()
}

pub fn strike(drafted: Draft) {
  serial = page.uuid()
  saving.purse.change(it => it.strike(serial, drafted))
  @choice = :own(serial)
}

// Another tab may melt the coin while this one is asking, so it goes by the serial.
action melt(name: Text, serial: Serial) {
  skip if running

  detail = "It leaves the tray for good, and its records leave the ledger."
  if await dialog.confirm("Melt {name}?", detail: detail, accept: "Melt it", is_destructive: true) {
    saving.purse.change(it => it.melt(serial))
    Window.focus(if minting.is_open { "mint" } else { "open-mint" })
  }
}

pub view Tray() {
  <div class="drawer">
    <Compartments/>
    <div class="tools">
      <button id="open-mint" disabled={minting.is_open} on.click={minting.open()}>
        <Icon name={icons.stamp}/>"Mint"
      </button>
      if @chosen.origin is :own(serial) {
        <button on.click={melt(@chosen.label, serial)}><Icon name={icons.flame}/>"Melt"</button>
      }
    </div>
  </div>
}

view Compartments() {
  <fieldset class="tray">
    <legend class="sr-only">"Choose a coin"</legend>
    for i, kind in @kinds key kind {
      <label class.chosen={kind == @chosen}>
        <input
          type="radio"
          name="coin"
          aria-label={kind.label}
          aria-describedby="about-{i}"
          checked={kind == @chosen}
          on.change={choose(kind)}
        />
        <span class="well">
          <canvas
            width="200"
            height="200"
            aria-hidden="true"
            style.width="{kind.design.diameter * 2}%"
            on.mount={pen_of(element)
              .draw_image(artwork.faces().picture(kind, :heads), 0, 0, 200, 200)}
          ></canvas>
        </span>
        <strong>{kind.label}</strong>
        <small id="about-{i}">
          <span>"{kind.design.diameter} mm {kind.design.metal.name} "</span>
          <span>{kind.design.edge.label}</span>
        </small>
      </label>
    }
  </fieldset>
}
