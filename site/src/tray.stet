// The tray, from which the next coin is chosen.
import browser
import ./artwork
import ./picture/pen { pen_of }
import ./rules/currency { Kind }

pub var chosen = Kind.moon

pub view Tray() {
  <fieldset class="tray">
    <legend class="sr-only">"Choose a coin"</legend>
    for kind in Kind.all {
      <label class.chosen={kind == @chosen}>
        <input
          type="radio"
          name="coin"
          aria-label={kind.label}
          aria-describedby="about-{kind.name}"
          checked={kind == @chosen}
          on.change={@chosen = kind}
        />
        <span class="well">
          <canvas
            width="200"
            height="200"
            aria-hidden="true"
            style.width="{kind.radius * 4}%"
            on.mount={pen_of(element)
              .draw_image(artwork.faces.picture(kind, :heads), 0, 0, 200, 200)}
          ></canvas>
        </span>
        <strong>{kind.label}</strong>
        <small id="about-{kind.name}">
          <span>"{kind.radius * 2} mm {kind.metal.name} "</span>
          <span>{kind.edge.label}</span>
        </small>
      </label>
    }
  </fieldset>
}
