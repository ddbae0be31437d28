const sample = `
  {
    "days": 30,
    "courses": [
      {"name": "art", "units": []},
      {"name": "geo", "units": [{"name": "rivers", "starts": 9, "lessons": [
        {"name": "maps", "size": "2.5MB", "revised": [{"day": 4, "size": 1000000}]}
      ]}]}
    ],
    "families": [{"name": "Ng", "courses": ["geo"], "link": {"per_day": "1MB", "cap": "1GB"}}]
  }
  `

// Returns what's wrong with the sample after one change to its text.
fn problem(from: Str, to: Str) -> Text {
  _ = parse(sample.replace(from, to)) catch e { return e.message }
  "nothing"
}

test "a family's calendar has each revision of its lessons, in whole pieces" {
  scenario = parse(sample)
  [entry] = scenario.calendar(scenario.families[0]) else panic("Ng has one lesson")
  expect entry.title == "geo/rivers/maps" and entry.unit_starts == 9
  expect entry.editions == [
    Edition { published: 1, revision: Revision { number: 1, piece_count: 3 } },
    Edition { published: 4, revision: Revision { number: 2, piece_count: 1 } },
  ]
}

test "a mistake in a scenario is named" {
  expect problem(`"art"`, `"geo"`) == "two courses are named geo"
  expect problem(`"families": [`, `"families": [{"name": "Ng", "courses": []}, `)
    == "two families are named Ng"
  expect problem(
    `[{"name": "rivers"`,
    `[{"name": "rivers", "starts": 1, "lessons": []}, {"name": "rivers"`,
  ) == "two units of geo are named rivers"
  expect problem(`["geo"]`, `["gym"]`) == "Ng takes gym, which isn't a course"
  expect problem("2.5MB", "100TB") == "the families need over 100,000,000 pieces: raise piece_size"
  expect problem("2.5MB", "101TB").ends_with("must be a size such as 300MB, of at most 100TB")
  expect problem("2.5MB", "0").ends_with("can't be 0")
  expect problem(`"day": 4`, `"day": 1`).ends_with("a later day than the one before")
  expect problem(`"days": 30`, `"days": 0`).ends_with("must be 1 to 10000")
  expect problem(`"days": 30`, `"days": 30, "drives": {"count": 1, "size": 999999}`)
    .contains("a drive must hold a piece")
  expect problem("link", "lnk").contains("lnk")
}

test "a damaged scenario is read or refused, and never panics" (position: u16, byte: u8?) {
  var source = copy sample.bytes
  at = Int(position) % source.size
  if byte is some(changed) { source[at] = changed } else { source.truncate(at) }
  _ = parse(source) catch e { expect not e.message.is_empty() }
}
