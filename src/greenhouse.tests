// Parses the example, with one piece of its text replaced.
fn parse_with(original: Str, changed: Str) -> Greenhouse {
  Greenhouse.parse(example_source.replace(original, changed))
}

test "a lamp's light and its spill are put in the order of the beds" {
  middle = Greenhouse.example().lamps[1]
  expect middle == Lamp { name: "Middle", watts: 600, over: 1, light: [30, 200, 40, 0] }
}

test "names have to be distinct, and have to exist" {
  expect parse_with(`"name": "Basil"`, `"name": "Lettuce"`) fails Mistake.repeated_name("Lettuce")
  expect parse_with(`"Low"`, `"West"`) fails Mistake.repeated_name("West")
  expect parse_with(`"over": "Basil"`, `"over": "Mint"`) fails Mistake.unknown_bed("Mint")
  expect parse_with(`"Basil": 45`, `"Mint": 45`) fails Mistake.unknown_bed("Mint")
  expect parse_with(`"Basil": 45`, `"Tomatoes": 45`) fails Mistake.spills_on_own_bed("West")
}

test "a misspelled field, a missing price or a number out of range is refused" {
  (original, changed) = each(
    ("spill", "spil"),
    (`, "dark": ["22:00-03:00"]`, ""),
    ("22:00-03:00", "22-03"),
    ("11.0, ", ""),
    ("11.0", "-11.0"),
    ("64.0", "91.0"),
    (`"light": 300`, `"light": 5001`),
  )
  expect parse_with(original, changed) fails json.Error { .. }
}

test "a second spill or dark list can't quietly replace the first" {
  (original, changed) = each(
    (`"Basil": 45`, `"Basil": 45, "Basil": 0`),
    (`{ "Basil": 45 }`, `{ "Basil": 45 }, "spill": {}`),
    (`["22:00-03:00"]`, `["22:00-03:00"], "dark": []`),
  )
  expect parse_with(original, changed) fails json.Error { .. }
}

test "a faint spill or a missing dark list isn't taken as none" {
  (original, changed) =
    each((`"Basil": 45`, `"Basil": 0.4`), (`{ "Basil": 45 }`, "null"), (`["22:00-03:00"]`, "null"))
  expect parse_with(original, changed) fails json.Error { .. }
}

test "a bed's target, share and dark hours are read as they're written" {
  dark = [Span { from: 22 * 60, to: 3 * 60 }, Span { from: 12 * 60 + 5, to: 12 * 60 + 50 }]
  expect parse_with(`"22:00-03:00"`, `"22:00-03:00", "12:05-12:50"`).beds[0]
    == Bed { name: "Tomatoes", target: 18, daylight_percent: 75, dark }
}

test "a greenhouse needs a bed" {
  prices = List.filled(24, "1").join(",")
  source = `{"name":"","latitude":0,"longitude":0,"beds":[],"lamps":[],"prices":[` + prices + "]}"
  expect Greenhouse.parse(source) fails Mistake.no_beds
}

test "there's a relay only if the file says true" {
  expect not Greenhouse.example().has_relay
  expect parse_with(`"prices"`, `"relay": true, "prices"`).has_relay
  expect not parse_with(`"prices"`, `"relay": false, "prices"`).has_relay
  unclear = each("null", "1", `"true"`)
  expect parse_with(`"prices"`, `"relay": ` + unclear + `, "prices"`) fails json.Error { .. }
}
