// These tests give names to a purse, which judges a typed one as it's struck.
import json
import ./purse { OwnCoin, Saved, read_purse }
import ./samples { moon, named, names_in, purse_of }

test "a name is refused if it's blank, too long or taken, in any case or spelling of its accents" {
  (name, refusal) = each(
    ("", Refusal.no_name),
    (" \u{a0}\t", Refusal.no_name),
    ("Thirteen long", Refusal.long_name),
    ("TRIAL", Refusal.trial_name),
    (" moon", Refusal.taken_name),
    ("MINNOW", Refusal.taken_name),
    ("écu", Refusal.taken_name),
    ("E\u{301}CU ", Refusal.taken_name),
  )
  var purse = purse_of(["Écu"])
  expect purse.strike("new", named(name)) fails why and why == refusal
  expect names_in(purse) == ["Écu"]
}

test "a name's characters are counted as they're seen, without the spaces at its ends" {
  name = each("A", "Ecu", "Twelve chars", "É".repeat(12), "e\u{301}".repeat(12), "🇫🇷".repeat(12))
  expect names_in(purse_of(["Écu", "  {name} "])) == ["Écu", name]
}

test "the joiners that emoji and Persian need are struck and lettered" {
  name = each("👨\u{200d}👩\u{200d}👧", "نیم\u{200c}سکه")
  expect purse_of([name]).kinds().map(kind => (kind.label, kind.motto)) == [("{name}", "{name}")]
  expect named(name).motto() == name
}

// Zero-width spaces, the soft hyphen, and all that Unicode calls Bidi_Control.
const unseen = "\u{200b}\u{2060}\u{feff}\u{ad}\u{61c}\u{200e}\u{200f}\u{202a}\u{202b}\u{202c}\u{202d}\u{202e}\u{2066}\u{2067}\u{2068}\u{2069}"
const spaces = " \t\n\u{85}\u{a0}\u{1680}\u{2002}\u{2009}\u{200a}\u{2028}\u{202f}\u{205f}\u{3000}"

const plain_names: List<Text> = [
  "",
  "Moon",
  "Trial",
  "Écu",
  "A B",
  "ABCDEF GHIJK",
  "Thirteen long",
  "דינר 25",
  "نیم\u{200c}سکه",
  "👨\u{200d}👩\u{200d}👧 1",
]

data Trick { at: u8, is_space: Bool, which: u8 }

// The same name to the eye. Unseen characters go anywhere, and spaces at its ends or its own.
fn disguised(name: Str, tricks: [Trick]) -> Text {
  var parts = " {name} ".chars.map(char => "{char}").list()
  for trick in tricks {
    at = Int(trick.at) % parts.size
    is_gap = parts[at].chars.any(char => char.is_space())
    choices = (if trick.is_space and is_gap { spaces } else { unseen }).chars.list()
    extra = choices[Int(trick.which) % choices.size]
    parts[at] = if parts[at] == " " and extra.is_space() { "{extra}" } else { "{parts[at]}{extra}" }
  }

  parts.join("")
}

test "a name in disguise is judged, lettered and struck as the plain one" (
  which: u8,
  tricks: List<Trick>,
) {
  plain = plain_names[Int(which) % plain_names.size]
  typed = named(disguised(plain, tricks))
  var purse = purse_of(["Écu"])
  refusal = purse.refusal_of(named(plain))
  expect purse.refusal_of(typed) == refusal and typed.motto() == named(plain).motto()
  _ = purse.strike("new", typed) catch _ {}
  expect names_in(purse)[1..] == if refusal is none { [plain] } else { [] }
}

test "a coin that was saved in disguise keeps its name and lettering, and can't be struck again" (
  tricks: List<Trick>,
) {
  name = "{unicode.trim(disguised("A B", tricks[..min(tricks.size, 8)]))}"
  own = OwnCoin { serial: "old", name, design: moon.design }
  purse = read_purse(json.encode(Saved { coins: [own] })) else panic("it's a list of coins")
  expect purse.kinds().map(kind => (kind.label, kind.motto)) == [(name, name)]
  for typed in [name, "a b"] { expect purse.refusal_of(named(typed)) == :taken_name }
}
