// A coin that's being designed in the mint.
import ./currency { Design, Kind }
import ./names { motto_of, tidied, trial_label }

// `name` is just as it was typed.
pub data Draft { name: Text = "", design: Design }

pub fn Draft.motto(self) -> Text { motto_of(tidied(@name)) }

pub fn Draft.trial(self) -> Kind? {
  claim (result is none) == not @design.is_playable()
  claim if result is some(kind) {
    kind.origin == :trial and kind.label == "Trial" and kind.design == @design
  }

  if not @design.is_playable() { return none }
  Kind { origin: :trial, label: trial_label, motto: @motto(), design: @design }
}
