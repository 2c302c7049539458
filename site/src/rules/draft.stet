// A coin that's being designed in the mint.
import unicode
import ./currency { Design, Kind }

// In characters, as a reader counts them.
pub const longest_name = 12

pub const trial_label = "Trial"

// `name` is just as it was typed.
pub data Draft { name: Text = "", design: Design }

// What goes round its heads. Only as much of a long name is shown as could be struck.
pub fn Draft.motto(self) -> Text {
  unicode.upper(unicode.first_graphemes(unicode.trim(@name), longest_name))
}

pub fn Draft.trial(self) -> Kind? {
  claim (result is none) == not @design.is_playable()
  claim if result is some(kind) {
    kind.origin == :trial and kind.label == "Trial" and kind.design == @design
  }

  if not @design.is_playable() { return none }
  Kind { origin: :trial, label: trial_label, motto: @motto(), design: @design }
}
