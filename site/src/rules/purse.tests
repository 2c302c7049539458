import ./samples { design_of, ending, moon, named, names_in, purse_of, records_in }

test "a seventh coin is refused, and so is one that's too shrill" {
  var full = purse_of(["A", "B", "C", "D", "E", "F"]), empty = Purse()
  expect full.strike("new", named("G")) fails Refusal.tray_full
  shrill = Draft { name: "G", design: design_of(24, 34, :silver, :milled) }
  expect empty.strike("new", shrill) fails Refusal.too_shrill
}

expect purse_of([" Écu d'or "]).kinds()
  == [Kind { origin: :own("0"), label: "Écu d'or", motto: "ÉCU D'OR", design: moon.design }]

test "a coin keeps its longest run on each slab, and gets none from a slap or a lookalike" {
  var purse = purse_of(["A", "B"])
  second = copy purse.kinds()[1]
  for age in [300, 500, 400] { purse.enter(ending(:came_to_rest, second, :wood, age)) }
  purse.enter(ending(:came_to_rest, second, :stone, 200))
  purse.enter(ending(:slapped, second, :glass, 900))
  for origin in [currency.Origin.trial, moon.origin, :own("melted")] {
    purse.enter(ending(:came_to_rest, Kind { ..second, origin }, :wood, 900))
  }

  expect records_in(purse) == [[0, 0, 0], [500, 0, 200]]
  expect read_purse(json.encode(purse)) == purse
}

type Step = strike(Name) | melt(Name) | throw(Name) | land(u8)
type Name = Int where 0 <= it < 8
type Steps = List<Step> where it.size <= 60

// The plain model knows nothing of serials. Melting a coin just disowns its pieces that are out.
test "the purse agrees with a plain model, as coins are struck and melted with pieces still out" (
  steps: Steps,
) {
  var purse = Purse(), out = List<Kind>()
  var records = Map<Text, Int>(), owners = List<Text?>()
  for at, step in steps {
    match step {
      :strike(name) => {
        _ = purse.strike("{at}", named("{name}")) catch _ {}
        if records.size < 6 and not records.has("{name}") { records["{name}"] = 0 }
      }
      :melt(name) => {
        if purse.coins.first_where(coin => coin.name == "{name}")?.serial is some(serial) {
          purse.melt(serial)
        }

        records.retain((other, _) => other != "{name}")
        for edit owner in owners {
          if owner == "{name}" { owner = none }
        }
      }
      :throw(name) => if purse.kinds().first_where(kind => kind.label == "{name}") is some(kind) {
        out.push(kind)
        owners.push("{name}")
      }
      :land(age) => if out.pop() is some(kind) {
        purse.enter(ending(:came_to_rest, kind, :wood, age))
        if owners.pop() is some(some(owner)) { records[owner] = max(records[owner], age) }
      }
    }

    expect names_in(purse) == records.keys()
    expect records_in(purse).map(slabs => slabs[0]) == records.values()
  }
}
