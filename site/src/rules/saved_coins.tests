import ./samples { names_in, records_in }

fn saved(serial: Str, name: Str) -> Text {
  `{"serial": "SERIAL", "name": "NAME", "records": [["glass", 900]], "design": {"diameter": 44, `
      .replace("SERIAL", serial)
      .replace("NAME", name)
    + `"gauge": 32, "metal": "silver", "edge": "milled", "emblem": "moon", "has_hole": false, `
    + `"value": 50}}`
}

fn read_all(coins: [Text]) -> Purse {
  read_purse("\{\"coins\": [{coins.join(", ")}]}") else panic("it's a list of coins")
}

test "a saved coin that breaks a limit is left out, and the others keep their records" {
  (sound, broken) = each(
    ("44", "52"),
    ("44", "43"),
    ("44", "20"),
    ("32", "42"),
    ("32", "3.2"),
    ("50", "0"),
    ("50", "100"),
    ("silver", "lead"),
    ("milled", "wavy"),
    ("moon", "cat"),
    ("false", "0"),
    ("Bad", " "),
    ("Bad", "Thirteen long"),
    ("Bad", "trial"),
    ("Bad", "Sol"),
    ("Bad", "DUCAT"),
    ("two", "one"),
  )
  coins = [saved("one", "Ducat"), saved("two", "Bad"), "null", saved("three", "Groat")]
  expect names_in(read_all(coins)) == ["Ducat", "Bad", "Groat"]
  purse = read_all([coins[0], coins[1].replace(sound, broken), coins[3]])
  expect names_in(purse) == ["Ducat", "Groat"] and records_in(purse) == [[0, 900, 0], [0, 900, 0]]
}

expect names_in(read_all(List.filled_by(8, i => saved("{i}", "{i}"))))
  == ["0", "1", "2", "3", "4", "5"]

expect read_purse("[") is none
