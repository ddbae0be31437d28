const sample = `
  {
    "days": 30,
    "courses": [
      {"name": "art", "units": []},
      {"name": "geo", "units": [{"name": "rivers", "starts": 9, "lessons": [
        {"name": "maps", "size": "2.5MB", "revised": [{"day": 4, "size": 1000000}]}
      ]}]}
    ],
    "families": [{"name": "Ng", "courses": ["geo"], "link": {"per_day": "1MB", "cap": "1GB"}}]
  }
  `

// Returns what's wrong with the sample after one change to its text.
fn problem(from: Str, to: Str) -> Text {
  _ = parse(sample.replace(from, to)) catch e { return e.message }
  "nothing"
}

test "a family's calendar has each revision of its lessons, in whole pieces" {
  scenario = parse(sample)
  [entry] = scenario.calendar(scenario.families[0]) else panic("Ng has one lesson")
  expect entry.title == "geo/rivers/maps" and entry.unit_starts == 9
  expect entry.revisions == [
    Revision { number: 1, published: 1, piece_count: 3 },
    Revision { number: 2, published: 4, piece_count: 1 },
  ]
}

test "a mistake in a scenario is named" {
  expect problem(`"art"`, `"geo"`) == "two courses are named geo"
  expect problem(`"families": [`, `"families": [{"name": "Ng", "courses": []}, `)
    == "two families are named Ng"
  expect problem(
    `[{"name": "rivers"`,
    `[{"name": "rivers", "starts": 1, "lessons": []}, {"name": "rivers"`,
  ) == "two units of geo are named rivers"
  expect problem(`["geo"]`, `["gym"]`) == "Ng takes gym, which isn't a course"
  expect problem("2.5MB", "100TB") == "the families need over 100,000,000 pieces: raise piece_size"
  expect problem("2.5MB", "101TB").ends_with("must be a size such as 300MB, of at most 100TB")
  expect problem("2.5MB", "0").ends_with("can't be 0")
  expect problem(`"day": 4`, `"day": 1`).ends_with("a later day than the one before")
  expect problem(`"days": 30`, `"days": 0`).ends_with("must be 1 to 10000")
  expect problem(`"days": 30`, `"days": 30, "drives": {"count": 1, "size": 999999}`)
    .contains("a drive must hold a piece")
  expect problem("link", "lnk").contains("lnk")
}

// Returns each revision's number of pieces, and how many of them it keeps.
fn pieces_and_kept(source: Str) -> List<(Int, Int)> {
  scenario = parse(source)
  scenario.calendar(scenario.families[0])[0].revisions
    .map(revision => { (Int(revision.piece_count), Int(revision.kept)) })
}

test "what's changed is rounded up to whole pieces, and a size carries on until another is given" {
  revisions = `
    {"day": 4, "changed": 1},
    {"day": 5, "changed": "2.5MB", "size": "5MB"},
    {"day": 6, "changed": "1MB"},
    {"day": 7, "changed": "4.1MB"}
    `
  expect pieces_and_kept(sample.replace(`{"day": 4, "size": 1000000}`, revisions))
    == [(3, 0), (3, 2), (5, 2), (5, 4), (5, 0)]
}

test "a mistake in a correction is named, with its place, even in a course that nobody takes" {
  place = `"courses[1].units[0].lessons[0].revised[0]`
  (fields, expected) = each(
    (`, "changed": 0`, `.changed": can't be 0`),
    (`, "changed": null`, `.changed": is null`),
    (`, "changed": 2500001`, `.changed": can't be more than size`),
    (`, "changed": 6, "size": 5`, `.changed": can't be more than size`),
    (
      `, "changed": 1, "size": 2500002`,
      `.changed": leaves more unchanged than the revision before has`,
    ),
    (`, "size": null`, `.size": is null`),
    ("", `.size": is needed`),
  )
  source = sample.replace(`, "size": 1000000`, fields).replace(`["geo"]`, each(`["geo"]`, "[]"))
  expect parse(source) fails Invalid { message: place + expected }
}

test "a correction may change everything, or keep everything" {
  expect problem(`"size": 1000000`, `"changed": 2500000`) == "nothing"
  expect problem(`"size": 1000000`, `"changed": 1, "size": 2500001`) == "nothing"
}

test "the limit on pieces counts a correction in full" {
  corrected = sample.replace(`"size": 1000000`, `"changed": 1`)
  expect pieces_and_kept(corrected.replace("2.5MB", "50TB"))[1] == (50_000_000, 49_999_999)
  expect parse(corrected.replace("2.5MB", "50000001MB")) fails Invalid { .. }
}

type FewBytes = Int where 1 <= it <= 20

test "a correction that's accepted keeps no piece that the revision before doesn't have" (
  piece_size: FewBytes,
  before: FewBytes,
  changed: FewBytes,
  unchanged: FewBytes,
) {
  source = sample
    .replace(`"days"`, "\"piece_size\": {piece_size}, \"days\"")
    .replace(`"2.5MB"`, "{before}")
    .replace("1000000", "{changed + min(unchanged, before)}, \"changed\": {changed}")
  [(pieces_before, _), (_, kept)] = pieces_and_kept(source) else panic("there are two")
  expect kept <= pieces_before
}

test "a damaged scenario is read or refused, and never panics" (position: u16, byte: u8?) {
  var source = copy sample.bytes
  at = Int(position) % source.size
  if byte is some(changed) { source[at] = changed } else { source.truncate(at) }
  _ = parse(source) catch e { expect not e.message.is_empty() }
}
