// A coin that's being designed in the mint.
import unicode
import ./currency { Design }

// In characters, as a reader counts them.
pub const longest_name = 12

// `name` is just as it was typed.
pub data Draft { name: Text = "", design: Design }

// What goes round its heads. Only as much of a long name is shown as could be struck.
pub fn Draft.motto(self) -> Text {
  unicode.upper(unicode.first_graphemes(unicode.trim(@name), longest_name))
}
