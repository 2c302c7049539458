// The rules for the name of a visitor's coin.
import unicode
import ./currency { Stock }
import ./refusal { Refusal }

// In characters, as a reader counts them.
pub const longest_name = 12

pub const trial_label = "Trial"

// The name that a coin is struck under, given those of the visitor's other coins. One of those may
// have been saved untidy, and is then also taken as it looks.
pub fn from_typed(typed: Str, others: [Text]) -> Text fails Refusal {
  judged(tidied(typed), name => {
    others.any(other => is_same_name(other, name) or is_same_name(tidied(other), name))
  })
}

// The name that a saved coin comes back under. It isn't tidied, or two saved names could become
// one.
pub fn from_saved(saved: Str, others: [Text]) -> Text fails Refusal {
  judged(unicode.trim(saved), name => others.any(other => is_same_name(other, name)))
}

fn judged(name: Str, is_taken: fn(Str) -> Bool) -> Text fails Refusal {
  length = unicode.grapheme_count(name)
  if length < 1 { fail Refusal.no_name }
  if length > longest_name { fail Refusal.long_name }
  if is_same_name(name, trial_label) { fail Refusal.trial_name }
  if Stock.all.any(stock => is_same_name(name, stock.label)) { fail Refusal.taken_name }
  if is_taken(name) { fail Refusal.taken_name }
  name
}

pub fn is_same_name(one: Str, other: Str) -> Bool {
  unicode.name_key(one) == unicode.name_key(other)
}

// What the purse claims of every name. It's written apart from `judged`, so that it can check that.
pub spec fn is_good_name(name: Str) -> Bool {
  1 <= unicode.grapheme_count(name) <= 12
    and not is_same_name(name, "Trial")
    and every stock in Stock.all { not is_same_name(name, stock.label) }
}

// A typed name as it's judged, lettered and struck, with just one plain space between its words.
pub fn tidied(name: Str) -> Text {
  unicode.words(unicode.split_where(name, is_unseen).join("")).join(" ")
}

// These are the zero-width spaces, the soft hyphen and then the characters that only set direction.
// The joiners U+200C and U+200D aren't among them, since emoji and Persian need those.
fn is_unseen(char: Char) -> Bool {
  Int(char) is 0x200b | 0x2060 | 0xfeff | 0xad
    or Int(char) is 0x61c | 0x200e | 0x200f | 0x202a..=0x202e | 0x2066..=0x2069
}

// What goes round a coin's heads. Only as much of a long name is shown as could be struck.
pub fn motto_of(name: Str) -> Text { unicode.upper(unicode.first_graphemes(name, longest_name)) }
