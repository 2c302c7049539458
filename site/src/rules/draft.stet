// A coin that's being designed in the mint.
import unicode
import ./currency { Design, Kind }

// In characters, as a reader counts them.
pub const longest_name = 12

pub const trial_label = "Trial"

// `name` is just as it was typed.
pub data Draft { name: Text = "", design: Design }

// A typed name as it's judged, lettered and struck, with just one plain space between its words.
pub fn tidied(name: Str) -> Text {
  unicode.words(unicode.split_where(name, is_unseen).join("")).join(" ")
}

// These are the zero-width spaces, the soft hyphen and then the characters that only set direction.
// The joiners U+200C and U+200D aren't among them, since emoji and Persian need those.
fn is_unseen(char: Char) -> Bool {
  Int(char) is 0x200b | 0x2060 | 0xfeff | 0xad
    or Int(char) is 0x61c | 0x200e | 0x200f | 0x202a..=0x202e | 0x2066..=0x2069
}

// What goes round a coin's heads. Only as much of a long name is shown as could be struck.
pub fn motto_of(name: Str) -> Text { unicode.upper(unicode.first_graphemes(name, longest_name)) }

pub fn Draft.motto(self) -> Text { motto_of(tidied(@name)) }

pub fn Draft.trial(self) -> Kind? {
  claim (result is none) == not @design.is_playable()
  claim if result is some(kind) {
    kind.origin == :trial and kind.label == "Trial" and kind.design == @design
  }

  if not @design.is_playable() { return none }
  Kind { origin: :trial, label: trial_label, motto: @motto(), design: @design }
}
