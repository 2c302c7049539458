import ./samples { design_of, ending, moon }

fn named(name: Str) -> Draft { Draft { name, design: moon.design } }

// Each coin's serial is its position.
fn purse_of(names: [Str]) -> Purse {
  var purse = Purse()
  for i, name in names { purse.strike("{i}", named(name)) }
  purse
}

fn names_in(purse: Purse) -> List<Text> { purse.coins.map(coin => coin.name) }

test "a name is refused if it's blank, too long or taken, in any case or spelling of its accents" {
  (name, refusal) = each(
    ("", Refusal.no_name),
    (" \u{a0}\t", Refusal.no_name),
    ("Thirteen long", Refusal.long_name),
    ("TRIAL", Refusal.trial_name),
    (" moon", Refusal.taken_name),
    ("MINNOW", Refusal.taken_name),
    ("écu", Refusal.taken_name),
    ("E\u{301}CU ", Refusal.taken_name),
  )
  var purse = purse_of(["Écu"])
  expect purse.strike("new", named(name)) fails why and why == refusal
  expect names_in(purse) == ["Écu"]
}

test "a name's characters are counted as they're seen, without the spaces at its ends" {
  name = each("A", "Ecu", "Twelve chars", "É".repeat(12), "e\u{301}".repeat(12), "🇫🇷".repeat(12))
  expect names_in(purse_of(["Écu", "  {name} "])) == ["Écu", name]
}

test "the joiners that emoji and Persian need are struck and lettered" {
  name = each("👨\u{200d}👩\u{200d}👧", "نیم\u{200c}سکه")
  expect purse_of([name]).kinds().map(kind => (kind.label, kind.motto)) == [("{name}", "{name}")]
  expect named(name).motto() == name
}

test "a seventh coin is refused, and so is one that's too shrill" {
  var full = purse_of(["A", "B", "C", "D", "E", "F"]), empty = Purse()
  expect full.strike("new", named("G")) fails Refusal.tray_full
  shrill = Draft { name: "G", design: design_of(24, 34, :silver, :milled) }
  expect empty.strike("new", shrill) fails Refusal.too_shrill
}

expect purse_of([" Écu d'or "]).kinds()
  == [Kind { origin: :own("0"), label: "Écu d'or", motto: "ÉCU D'OR", design: moon.design }]

fn records_in(purse: Purse) -> List<List<Int>> {
  purse.coins.map(coin => Surface.all.map(surface => coin.records.get(surface) else 0))
}

test "a coin keeps its longest run on each slab, and gets none from a slap or a lookalike" {
  var purse = purse_of(["A", "B"])
  second = copy purse.kinds()[1]
  for age in [300, 500, 400] { purse.enter(ending(:came_to_rest, second, :wood, age)) }
  purse.enter(ending(:came_to_rest, second, :stone, 200))
  purse.enter(ending(:slapped, second, :glass, 900))
  for origin in [currency.Origin.trial, moon.origin, :own("melted")] {
    purse.enter(ending(:came_to_rest, Kind { ..second, origin }, :wood, 900))
  }

  expect records_in(purse) == [[0, 0, 0], [500, 0, 200]]
  expect read_purse(json.encode(purse)) == purse
}

type Step = strike(Name) | melt(Name) | throw(Name) | land(u8)
type Name = Int where 0 <= it < 8
type Steps = List<Step> where it.size <= 60

// The plain model knows nothing of serials. Melting a coin just disowns its pieces that are out.
test "the purse agrees with a plain model, as coins are struck and melted with pieces still out" (
  steps: Steps,
) {
  var purse = Purse(), out = List<Kind>()
  var records = Map<Text, Int>(), owners = List<Text?>()
  for at, step in steps {
    match step {
      :strike(name) => {
        _ = purse.strike("{at}", named("{name}")) catch _ {}
        if records.size < 6 and not records.has("{name}") { records["{name}"] = 0 }
      }
      :melt(name) => {
        if purse.coins.first_where(coin => coin.name == "{name}")?.serial is some(serial) {
          purse.melt(serial)
        }

        records.retain((other, _) => other != "{name}")
        for edit owner in owners {
          if owner == "{name}" { owner = none }
        }
      }
      :throw(name) => if purse.kinds().first_where(kind => kind.label == "{name}") is some(kind) {
        out.push(kind)
        owners.push("{name}")
      }
      :land(age) => if out.pop() is some(kind) {
        purse.enter(ending(:came_to_rest, kind, :wood, age))
        if owners.pop() is some(some(owner)) { records[owner] = max(records[owner], age) }
      }
    }

    expect names_in(purse) == records.keys()
    expect records_in(purse).map(slabs => slabs[0]) == records.values()
  }
}

fn saved(serial: Str, name: Str) -> Text {
  `{"serial": "SERIAL", "name": "NAME", "records": [["glass", 900]], "design": {"diameter": 44, `
      .replace("SERIAL", serial)
      .replace("NAME", name)
    + `"gauge": 32, "metal": "silver", "edge": "milled", "emblem": "moon", "has_hole": false, `
    + `"value": 50}}`
}

fn read_all(coins: [Text]) -> Purse {
  read_purse("\{\"coins\": [{coins.join(", ")}]}") else panic("it's a list of coins")
}

test "a saved coin that breaks a limit is left out, and the others keep their records" {
  (sound, broken) = each(
    ("44", "52"),
    ("44", "43"),
    ("44", "20"),
    ("32", "42"),
    ("32", "3.2"),
    ("50", "0"),
    ("50", "100"),
    ("silver", "lead"),
    ("milled", "wavy"),
    ("moon", "cat"),
    ("false", "0"),
    ("Bad", " "),
    ("Bad", "Thirteen long"),
    ("Bad", "trial"),
    ("Bad", "Sol"),
    ("Bad", "DUCAT"),
    ("two", "one"),
  )
  coins = [saved("one", "Ducat"), saved("two", "Bad"), "null", saved("three", "Groat")]
  expect names_in(read_all(coins)) == ["Ducat", "Bad", "Groat"]
  purse = read_all([coins[0], coins[1].replace(sound, broken), coins[3]])
  expect names_in(purse) == ["Ducat", "Groat"] and records_in(purse) == [[0, 900, 0], [0, 900, 0]]
}

expect names_in(read_all(List.filled_by(8, i => saved("{i}", "{i}"))))
  == ["0", "1", "2", "3", "4", "5"]

expect read_purse("[") is none

// Zero-width spaces, the soft hyphen, and all that Unicode calls Bidi_Control.
const unseen = "\u{200b}\u{2060}\u{feff}\u{ad}\u{61c}\u{200e}\u{200f}\u{202a}\u{202b}\u{202c}\u{202d}\u{202e}\u{2066}\u{2067}\u{2068}\u{2069}"
const spaces = " \t\n\u{85}\u{a0}\u{1680}\u{2002}\u{2009}\u{200a}\u{2028}\u{202f}\u{205f}\u{3000}"

const plain_names: List<Text> = [
  "",
  "Moon",
  "Trial",
  "Écu",
  "A B",
  "ABCDEF GHIJK",
  "Thirteen long",
  "דינר 25",
  "نیم\u{200c}سکه",
  "👨\u{200d}👩\u{200d}👧 1",
]

data Trick { at: u8, is_space: Bool, which: u8 }

// The same name to the eye. Unseen characters go anywhere, and spaces at its ends or its own.
fn disguised(name: Str, tricks: [Trick]) -> Text {
  var parts = " {name} ".chars.map(char => "{char}").list()
  for trick in tricks {
    at = Int(trick.at) % parts.size
    is_gap = parts[at].chars.any(char => char.is_space())
    choices = (if trick.is_space and is_gap { spaces } else { unseen }).chars.list()
    extra = choices[Int(trick.which) % choices.size]
    parts[at] = if parts[at] == " " and extra.is_space() { "{extra}" } else { "{parts[at]}{extra}" }
  }

  parts.join("")
}

test "a name in disguise is judged, lettered and struck as the plain one" (
  which: u8,
  tricks: List<Trick>,
) {
  plain = plain_names[Int(which) % plain_names.size]
  typed = named(disguised(plain, tricks))
  var purse = purse_of(["Écu"])
  refusal = purse.refusal_of(named(plain))
  expect purse.refusal_of(typed) == refusal and typed.motto() == named(plain).motto()
  _ = purse.strike("new", typed) catch _ {}
  expect names_in(purse)[1..] == if refusal is none { [plain] } else { [] }
}

test "a coin that was saved in disguise keeps its name and lettering, and can't be struck again" (
  tricks: List<Trick>,
) {
  name = "{unicode.trim(disguised("A B", tricks[..min(tricks.size, 8)]))}"
  own = OwnCoin { serial: "old", name, design: moon.design }
  purse = read_purse(json.encode(Saved { coins: [own] })) else panic("it's a list of coins")
  expect purse.kinds().map(kind => (kind.label, kind.motto)) == [(name, name)]
  for typed in [name, "a b"] { expect purse.refusal_of(named(typed)) == :taken_name }
}
