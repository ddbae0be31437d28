// These tests run the real main on a simulated machine.
import json
import server/scenarios { CommandResult, run_command }

const term = `
  {
    "days": 12,
    "courses": [{"name": "geo", "units": [
      {"name": "rivers", "starts": 5, "lessons": [
        {"name": "maps", "size": "20MB", "revised": [{"day": 4, "size": "30MB"}]},
        {"name": "film", "size": "50MB"}
      ]},
      {"name": "coasts", "starts": 20, "lessons": [{"name": "tides", "size": 1, "published": 15}]}
    ]}],
    "families": [{"name": "Ng", "courses": ["geo"], "link": {"per_day": "10MB", "cap": "1GB"}}]
  }
  `

fn with_tool(scene: fn()) {
  scenarios.run(main, autostart: false, files: [("term.json", term)], scene)
}

test "the report says when each revision of each lesson became usable" with scenarios {
  expected = """
    Ng
    lesson            starts  rev  published  usable  pieces  by link  by mail  result
    geo/rivers/maps        5    1          1       2      20       20        0  on time, in an old revision
                                2          4       6      30       30        0
    geo/rivers/film        5    1          1      10      50       50        0  6 days late
    geo/coasts/tides      20    -          -       -       -        -        -  not due yet
    Link use by period: 100.0 MB (cap 1.0 GB). Parcels mailed: 0.

    Lessons after 12 days: 1 on time in an old revision, 1 late, 1 not due yet.
    Drives: 0 at the school, 0 away, 0 overdue.

    """
  with_tool(() => {
    expect run_command("term.json") == CommandResult { stdout: expected }
    expect run_command("-", input: term) == CommandResult { stdout: expected }
  })
}

test "a bad scenario exits with 1, and a missing one with 2" with scenarios {
  with_tool(() => {
    expect run_command("-", input: term.replace(`["geo"]`, `["gym"]`))
      == CommandResult { exit_code: 1, stderr: "lessons: Ng takes gym, which isn't a course\n" }
    expect run_command("x")
      == CommandResult { exit_code: 2, stderr: "lessons: \"x\": no such file or folder\n" }
  })
}

test "a seed repeats its losses, and --seed overrides the scenario's" with scenarios {
  lossy = term.replace(`"cap"`, `"loss_percent": 40, "cap"`)
  with_tool(() => {
    seeded = run_command("-", input: lossy.replace(`"days"`, `"seed": 7, "days"`))
    expect seeded.exit_code == 0 and seeded == run_command("- --seed 7", input: lossy)
    expect seeded != run_command("-", input: lossy)
  })
}

const lost_parcel = `
  {
    "days": 20,
    "drives": {"count": 2, "size": "1GB"},
    "grace_days": 1,
    "courses": [{"name": "geo", "units": [
      {"name": "intro", "starts": 4, "lessons": [{"name": "hello", "size": "25MB"}]},
      {"name": "rivers", "starts": 8, "lessons": [{"name": "maps", "size": "15MB"}]},
      {"name": "coasts", "starts": 15, "lessons": [{"name": "film", "size": "500MB"}]}
    ]}],
    "families": [{
      "name": "Ng", "courses": ["geo"], "link": {"per_day": "10MB", "cap": "1GB"},
      "mail": {"days": 4, "lost": [1]}, "crashes": [{"from": 9, "to": 10}]
    }]
  }
  `

test "--events tells the story of a lost parcel" with scenarios {
  expected = """
    day 1: Ng: parcel 1 is mailed with 540 pieces on drive 1
    day 1: Ng: drive 1 is lost in the post
    day 1: Ng: link sends 10 pieces of geo/intro/hello rev 1, 10 received
    day 2: Ng: link sends 10 pieces of geo/intro/hello rev 1, 10 received
    day 3: Ng: link sends 5 pieces of geo/intro/hello rev 1, 5 received
    day 3: Ng: geo/intro/hello opens in rev 1
    day 6: Ng: the school gives up on drive 1 and reassigns its pieces
    day 6: Ng: parcel 2 is mailed with 515 pieces on drive 2
    day 6: Ng: link sends 10 pieces of geo/rivers/maps rev 1, 10 received
    day 7: Ng: link sends 5 pieces of geo/rivers/maps rev 1, 5 received
    day 7: Ng: geo/rivers/maps opens in rev 1
    day 9: Ng: crashes
    day 11: Ng: restarts
    day 11: Ng: geo/coasts/film opens in rev 1
    day 11: Ng: drive 2 is copied and mailed back
    day 15: Ng: drive 2 is back at the school

    """
  with_tool(() => {
    plain = run_command("-", input: lost_parcel).stdout
    expect run_command("- --events", input: lost_parcel)
      == CommandResult { stdout: "{expected}\n{plain}" }
  })
}

test "--json has the same results, and the events" with scenarios {
  with_tool(() => {
    printed = json.parse(run_command("- --json", input: lost_parcel).stdout)
    maps = printed.at("families").item(0).at("lessons").item(1)
    expect maps.at("title").text() == "geo/rivers/maps"
    expect maps.at("revisions").item(0).at("usable").int() == 7
    expect printed.at("events").item(1).at("what").at("type").text() == "lost"
  })
}

const example: [u8] = embed "../examples/term.json"

test "the README's example gives what the README shows" with scenarios {
  with_tool(() => {
    printed = run_command("-", input: example.utf8_lossy()).stdout
    expect printed.contains("\nNo link. Parcels mailed: 1.\n")
    expect printed.ends_with(
      "Lessons after 75 days: 11 on time, 1 late.\nDrives: 3 at the school, 0 away, 1 overdue.\n"
    )
  })
}
