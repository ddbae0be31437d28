// Lost parcels, outages and crashes, as the command reports them.
import json
import server/scenarios { CommandResult, run_command }
import ../main { expect_output, with_tool }
import ./terms { course, family, lesson, term, unit }

fn lost_parcel() -> Text {
  geo = course("geo", [
    unit("intro", 4, [lesson("hello", "25MB")]),
    unit("rivers", 8, [lesson("maps", "15MB")]),
    unit("coasts", 15, [lesson("film", "500MB")]),
  ])
  routes = `
    "link": {"per_day": "10MB", "cap": "1GB"},
    "mail": {"days": 4, "lost": [1]},
    "crashes": [{"from": 9, "to": 10}]
    `
  settings = `"days": 20, "drives": {"count": 2, "size": "1GB"}, "grace_days": 1`
  term(settings, [geo], [family("Ng", ["geo"], routes)])
}

test "--events tells the story of a lost parcel" with scenarios {
  expected = """
    day 1: Ng: parcel 1 is mailed with 540 pieces on drive 1
    day 1: Ng: drive 1 is lost in the post
    day 1: Ng: link sends 10 pieces of geo/intro/hello rev 1, 10 received
    day 2: Ng: link sends 10 pieces of geo/intro/hello rev 1, 10 received
    day 3: Ng: link sends 5 pieces of geo/intro/hello rev 1, 5 received
    day 3: Ng: link sends 5 pieces of geo/rivers/maps rev 1, 5 received
    day 3: Ng: geo/intro/hello opens in rev 1
    day 4: Ng: link sends 10 pieces of geo/rivers/maps rev 1, 10 received
    day 4: Ng: geo/rivers/maps opens in rev 1
    day 6: Ng: the school gives up on drive 1 and reassigns its pieces
    day 6: Ng: parcel 2 is mailed with 500 pieces on drive 2
    day 9: Ng: crashes
    day 11: Ng: restarts
    day 11: Ng: geo/coasts/film opens in rev 1
    day 11: Ng: drive 2 is copied and mailed back
    day 15: Ng: drive 2 is back at the school

    """
  with_tool(() => {
    plain = run_command("-", input: lost_parcel()).stdout
    expect run_command("- --events", input: lost_parcel())
      == CommandResult { stdout: "{expected}\n{plain}" }
  })
}

test "--json has the same results, and the events" with scenarios {
  with_tool(() => {
    printed = json.parse(run_command("- --json", input: lost_parcel()).stdout)
    maps = printed.at("families").item(0).at("lessons").item(1)
    expect maps.at("title").text() == "geo/rivers/maps"
    expect maps.at("revisions").item(0).at("usable").int() == 4
    expect printed.at("events").item(1).at("what").at("type").text() == "lost"
  })
}

test "the link backs up a lesson that it can easily bring, though a late one is waiting"
    with scenarios {
  art = course("art", [
    unit("a", 2, [lesson("film", "800MB")]),
    unit("b", 21, [lesson("film", "700MB")]),
  ])
  hill =
    family("Hill", ["art"], `"link": {"per_day": "100MB", "cap": "10GB"}, "mail": {"lost": [1]}`)
  scenario = term(`"days": 60, "drives": {"count": 3, "size": "16GB"}`, [art], [hill])
  expected = """
    day 1: Hill: parcel 1 is mailed with 1,500 pieces on drive 1
    day 1: Hill: drive 1 is lost in the post
    day 1: Hill: link sends 100 pieces of art/b/film rev 1, 100 received
    day 2: Hill: link sends 100 pieces of art/b/film rev 1, 100 received
    day 3: Hill: link sends 100 pieces of art/b/film rev 1, 100 received
    day 4: Hill: link sends 100 pieces of art/b/film rev 1, 100 received
    day 5: Hill: link sends 100 pieces of art/b/film rev 1, 100 received
    day 6: Hill: link sends 100 pieces of art/b/film rev 1, 100 received
    day 7: Hill: link sends 100 pieces of art/b/film rev 1, 100 received
    day 7: Hill: art/b/film opens in rev 1
    day 8: Hill: link sends 100 pieces of art/a/film rev 1, 100 received
    day 9: Hill: link sends 100 pieces of art/a/film rev 1, 100 received
    day 10: Hill: link sends 100 pieces of art/a/film rev 1, 100 received
    day 11: Hill: link sends 100 pieces of art/a/film rev 1, 100 received
    day 12: Hill: link sends 100 pieces of art/a/film rev 1, 100 received
    day 13: Hill: link sends 100 pieces of art/a/film rev 1, 100 received
    day 14: Hill: link sends 100 pieces of art/a/film rev 1, 100 received
    day 15: Hill: link sends 100 pieces of art/a/film rev 1, 100 received
    day 15: Hill: art/a/film opens in rev 1

    Hill
    lesson      starts  rev  published  usable  pieces  by link  by mail  result
    art/a/film       2    1          1      15     800      800        0  14 days late
    art/b/film      21    1          1       7     700      700        0  on time
    Link use by period: 1.5 GB, 1.4 kB (cap 10.0 GB). Parcels mailed: 1.

    Lessons after 60 days: 1 on time, 1 late.
    Drives: 2 at the school, 0 away, 1 overdue.

    """
  expect_output("- --events", scenario, expected)
}

test "a link that has been silent for five days brings a drive" with scenarios {
  routes = `
    "link": {"per_day": "100MB", "cap": "10GB", "outages": [{"from": 3, "to": 40}]},
    "mail": {"days": 10}
    `
  scenario = term(
    `"days": 30, "drives": {"count": 1, "size": "5GB"}`,
    [course("art", [unit("a", 30, [lesson("film", "1GB")])])],
    [family("Hill", ["art"], routes)],
  )
  expected = """
    day 1: Hill: link sends 100 pieces of art/a/film rev 1, 100 received
    day 2: Hill: link sends 100 pieces of art/a/film rev 1, 100 received
    day 7: Hill: parcel 1 is mailed with 900 pieces on drive 1
    day 17: Hill: art/a/film opens in rev 1
    day 17: Hill: drive 1 is copied and mailed back
    day 27: Hill: drive 1 is back at the school

    Hill
    lesson      starts  rev  published  usable  pieces  by link  by mail  result
    art/a/film      30    1          1      17    1000      200      800  on time
    Link use by period: 200.0 MB (cap 10.0 GB). Parcels mailed: 1.

    Lessons after 30 days: 1 on time.
    Drives: 1 at the school, 0 away, 0 overdue.

    """
  expect_output("- --events", scenario, expected)
}

test "a drive waits for a computer that has crashed, and its lesson is a day late" with scenarios {
  scenario = term(
    `"days": 20, "drives": {"count": 2, "size": "5GB"}`,
    [course("art", [unit("a", 9, [lesson("film", "900MB")])])],
    [family("Hill", ["art"], `"mail": {"days": 5}, "crashes": [{"from": 4, "to": 8}]`)],
  )
  expected = """
    day 1: Hill: parcel 1 is mailed with 900 pieces on drive 1
    day 4: Hill: crashes
    day 9: Hill: restarts
    day 9: Hill: art/a/film opens in rev 1
    day 9: Hill: drive 1 is copied and mailed back
    day 14: Hill: drive 1 is back at the school

    Hill
    lesson      starts  rev  published  usable  pieces  by link  by mail  result
    art/a/film       9    1          1       9     900        0      900  1 day late
    No link. Parcels mailed: 1.

    Lessons after 20 days: 1 late.
    Drives: 2 at the school, 0 away, 0 overdue.

    """
  expect_output("- --events", scenario, expected)
}
