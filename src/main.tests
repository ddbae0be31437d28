// These tests run the real main on a simulated machine.
import json
import server/scenarios { CommandResult, run_command }

const term = `
  {
    "days": 12,
    "courses": [{"name": "geo", "units": [
      {"name": "rivers", "starts": 5, "lessons": [
        {"name": "maps", "size": "20MB", "revised": [{"day": 4, "size": "30MB"}]},
        {"name": "film", "size": "50MB"}
      ]},
      {"name": "coasts", "starts": 20, "lessons": [{"name": "tides", "size": 1, "published": 15}]}
    ]}],
    "families": [{"name": "Ng", "courses": ["geo"], "link": {"per_day": "10MB", "cap": "1GB"}}]
  }
  `

pub fn with_tool(files: [(Str, [u8])] = [], scene: fn()) {
  scenarios.run(main, autostart: false, files: files, scene)
}

// Runs the tool with the scenario as its standard input, and checks all that it prints.
pub fn expect_output(arguments: Str, scenario: Str, expected: Str) {
  with_tool(() => {
    expect run_command(arguments, input: scenario) == CommandResult { stdout: expected }
  })
}

test "the report says when each revision of each lesson became usable" with scenarios {
  expected = """
    Ng
    lesson            starts  rev  published  usable  pieces  by link  by mail  result
    geo/rivers/maps        5    1          1       2      20       20        0  on time, in an old revision
                                2          4       6      30       30        0
    geo/rivers/film        5    1          1      10      50       50        0  6 days late
    geo/coasts/tides      20    -          -       -       -        -        -  not due yet
    Link use by period: 100.0 MB (cap 1.0 GB). Parcels mailed: 0.

    Lessons after 12 days: 1 on time in an old revision, 1 late, 1 not due yet.
    Drives: 0 at the school, 0 away, 0 overdue.

    """
  with_tool([("term.json", term)], () => {
    expect run_command("term.json") == CommandResult { stdout: expected }
    expect run_command("-", input: term) == CommandResult { stdout: expected }
  })
}

test "a bad scenario exits with 1, and a missing one with 2" with scenarios {
  with_tool(() => {
    expect run_command("-", input: term.replace(`["geo"]`, `["gym"]`))
      == CommandResult { exit_code: 1, stderr: "lessons: Ng takes gym, which isn't a course\n" }
    expect run_command("x")
      == CommandResult { exit_code: 2, stderr: "lessons: \"x\": no such file or folder\n" }
  })
}

test "a seed repeats its losses, and --seed overrides the scenario's" with scenarios {
  lossy = term.replace(`"cap"`, `"loss_percent": 40, "cap"`)
  with_tool(() => {
    seeded = run_command("-", input: lossy.replace(`"days"`, `"seed": 7, "days"`))
    expect seeded.exit_code == 0 and seeded == run_command("- --seed 7", input: lossy)
    expect seeded != run_command("-", input: lossy)
  })
}

const lost_parcel = `
  {
    "days": 20,
    "drives": {"count": 2, "size": "1GB"},
    "grace_days": 1,
    "courses": [{"name": "geo", "units": [
      {"name": "intro", "starts": 4, "lessons": [{"name": "hello", "size": "25MB"}]},
      {"name": "rivers", "starts": 8, "lessons": [{"name": "maps", "size": "15MB"}]},
      {"name": "coasts", "starts": 15, "lessons": [{"name": "film", "size": "500MB"}]}
    ]}],
    "families": [{
      "name": "Ng", "courses": ["geo"], "link": {"per_day": "10MB", "cap": "1GB"},
      "mail": {"days": 4, "lost": [1]}, "crashes": [{"from": 9, "to": 10}]
    }]
  }
  `

test "--events tells the story of a lost parcel" with scenarios {
  expected = """
    day 1: Ng: parcel 1 is mailed with 540 pieces on drive 1
    day 1: Ng: drive 1 is lost in the post
    day 1: Ng: link sends 10 pieces of geo/intro/hello rev 1, 10 received
    day 2: Ng: link sends 10 pieces of geo/intro/hello rev 1, 10 received
    day 3: Ng: link sends 5 pieces of geo/intro/hello rev 1, 5 received
    day 3: Ng: link sends 5 pieces of geo/rivers/maps rev 1, 5 received
    day 3: Ng: geo/intro/hello opens in rev 1
    day 4: Ng: link sends 10 pieces of geo/rivers/maps rev 1, 10 received
    day 4: Ng: geo/rivers/maps opens in rev 1
    day 6: Ng: the school gives up on drive 1 and reassigns its pieces
    day 6: Ng: parcel 2 is mailed with 500 pieces on drive 2
    day 9: Ng: crashes
    day 11: Ng: restarts
    day 11: Ng: geo/coasts/film opens in rev 1
    day 11: Ng: drive 2 is copied and mailed back
    day 15: Ng: drive 2 is back at the school

    """
  with_tool(() => {
    plain = run_command("-", input: lost_parcel).stdout
    expect run_command("- --events", input: lost_parcel)
      == CommandResult { stdout: "{expected}\n{plain}" }
  })
}

test "--json has the same results, and the events" with scenarios {
  with_tool(() => {
    printed = json.parse(run_command("- --json", input: lost_parcel).stdout)
    maps = printed.at("families").item(0).at("lessons").item(1)
    expect maps.at("title").text() == "geo/rivers/maps"
    expect maps.at("revisions").item(0).at("usable").int() == 4
    expect printed.at("events").item(1).at("what").at("type").text() == "lost"
  })
}

const example: [u8] = embed "../examples/term.json"

test "the README's example gives what the README shows" with scenarios {
  with_tool(() => {
    printed = run_command("-", input: example.utf8_lossy()).stdout
    expect printed.contains("\nNo link. Parcels mailed: 1.\n")
    expect printed.ends_with(
      "Lessons after 75 days: 11 on time, 1 late.\nDrives: 3 at the school, 0 away, 1 overdue.\n"
    )
  })
}

// A scenario of one course and one family, which takes it.
fn art_term(settings: Str, units: Str, routes: Str) -> Text {
  courses = `"courses": [{"name": "art", "units": [UNITS]}]`.replace("UNITS", units)
  families = `"families": [{"name": "Hill", "courses": ["art"], ROUTES}]`.replace("ROUTES", routes)
  "\{{settings}, {courses}, {families}}"
}

// A lesson for day 3 that's too large to be on time. For `count` days, the link is kept busy by a
// new lesson each day, for a unit that starts a week later.
fn busy_term(days: Int, count: Int) -> Text {
  var units: Text = `{"name": "late", "starts": 3, "lessons": [{"name": "film", "size": "250MB"}]}`
  for day in 1..=count {
    film = "\{\"name\": \"film\", \"size\": \"100MB\", \"published\": {day}}"
    units.add(", \{\"name\": \"d{day}\", \"starts\": {day + 7}, \"lessons\": [{film}]}")
  }

  settings = "\"days\": {days}, " + `"drives": {"count": 5, "size": "5GB"}`
  art_term(settings, units, `"link": {"per_day": "100MB", "cap": "10GB"}, "mail": {"days": 5}`)
}

// The link brings each of those lessons on the day that it's published.
fn daily_events(from: Int, to: Int) -> Text {
  var events = ""
  for day in from..=to {
    events.add("day {day}: Hill: link sends 100 pieces of art/d{day}/film rev 1, 100 received\n")
    events.add("day {day}: Hill: art/d{day}/film opens in rev 1\n")
  }

  events.trim_end()
}

fn daily_rows(count: Int) -> Text {
  var rows = ""
  for day in 1..=count {
    title = "art/d{day}/film".pad_end(13)
    starts = "{day + 7}".pad_start(6)
    days = "{day}".pad_start(9) + "{day}".pad_start(8)
    rows.add("{title}  {starts}    1  {days}     100      100        0  on time\n")
  }

  rows.trim_end()
}

test "a late lesson is mailed once it has waited as long as the post for a busy link"
    with scenarios {
  expected = """
    {daily_events(1, 10)}
    day 11: Hill: parcel 1 is mailed with 350 pieces on drive 1
    {daily_events(11, 15)}
    day 16: Hill: art/late/film opens in rev 1
    day 16: Hill: drive 1 is copied and mailed back
    {daily_events(16, 20)}

    Hill
    lesson         starts  rev  published  usable  pieces  by link  by mail  result
    art/late/film       3    1          1      16     250        0      250  14 days late
    {daily_rows(20)}
    Link use by period: 2.0 GB (cap 10.0 GB). Parcels mailed: 1.

    Lessons after 20 days: 20 on time, 1 late.
    Drives: 4 at the school, 1 away, 0 overdue.

    """
  expect_output("- --events", busy_term(20, 20), expected)
}

test "a late lesson isn't mailed if the link is free for it by then" with scenarios {
  expected = """
    {daily_events(1, 10)}
    day 11: Hill: link sends 100 pieces of art/late/film rev 1, 100 received
    day 12: Hill: link sends 100 pieces of art/late/film rev 1, 100 received
    day 13: Hill: link sends 50 pieces of art/late/film rev 1, 50 received
    day 13: Hill: art/late/film opens in rev 1

    Hill
    lesson         starts  rev  published  usable  pieces  by link  by mail  result
    art/late/film       3    1          1      13     250      250        0  11 days late
    {daily_rows(10)}
    Link use by period: 1.3 GB (cap 10.0 GB). Parcels mailed: 0.

    Lessons after 22 days: 10 on time, 1 late.
    Drives: 5 at the school, 0 away, 0 overdue.

    """
  expect_output("- --events", busy_term(22, 10), expected)
}

test "the link backs up a lesson that it can easily bring, though a late one is waiting"
    with scenarios {
  scenario = `
    {
      "days": 60,
      "drives": {"count": 3, "size": "16GB"},
      "courses": [{"name": "art", "units": [
        {"name": "a", "starts": 2, "lessons": [{"name": "film", "size": "800MB"}]},
        {"name": "b", "starts": 21, "lessons": [{"name": "film", "size": "700MB"}]}
      ]}],
      "families": [
        {"name": "Hill", "courses": ["art"], "link": {"per_day": "100MB", "cap": "10GB"},
         "mail": {"lost": [1]}}
      ]
    }
    `
  expected = """
    day 1: Hill: parcel 1 is mailed with 1,500 pieces on drive 1
    day 1: Hill: drive 1 is lost in the post
    day 1: Hill: link sends 100 pieces of art/b/film rev 1, 100 received
    day 2: Hill: link sends 100 pieces of art/b/film rev 1, 100 received
    day 3: Hill: link sends 100 pieces of art/b/film rev 1, 100 received
    day 4: Hill: link sends 100 pieces of art/b/film rev 1, 100 received
    day 5: Hill: link sends 100 pieces of art/b/film rev 1, 100 received
    day 6: Hill: link sends 100 pieces of art/b/film rev 1, 100 received
    day 7: Hill: link sends 100 pieces of art/b/film rev 1, 100 received
    day 7: Hill: art/b/film opens in rev 1
    day 8: Hill: link sends 100 pieces of art/a/film rev 1, 100 received
    day 9: Hill: link sends 100 pieces of art/a/film rev 1, 100 received
    day 10: Hill: link sends 100 pieces of art/a/film rev 1, 100 received
    day 11: Hill: link sends 100 pieces of art/a/film rev 1, 100 received
    day 12: Hill: link sends 100 pieces of art/a/film rev 1, 100 received
    day 13: Hill: link sends 100 pieces of art/a/film rev 1, 100 received
    day 14: Hill: link sends 100 pieces of art/a/film rev 1, 100 received
    day 15: Hill: link sends 100 pieces of art/a/film rev 1, 100 received
    day 15: Hill: art/a/film opens in rev 1

    Hill
    lesson      starts  rev  published  usable  pieces  by link  by mail  result
    art/a/film       2    1          1      15     800      800        0  14 days late
    art/b/film      21    1          1       7     700      700        0  on time
    Link use by period: 1.5 GB, 1.4 kB (cap 10.0 GB). Parcels mailed: 1.

    Lessons after 60 days: 1 on time, 1 late.
    Drives: 2 at the school, 0 away, 1 overdue.

    """
  expect_output("- --events", scenario, expected)
}
