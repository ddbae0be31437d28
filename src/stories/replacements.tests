// Replacing the drives that don't come back, as the command reports it.
import server/scenarios { run_command }
import ../main { expect_output, with_tool }
import ./terms { course, family, lesson, term, unit }

const art: Text = course("art", [unit("a", 40, [lesson("film", "900MB")])])
const loses_first_parcel: Text = family("Hill", ["art"], `"mail": {"days": 5, "lost": [1]}`)

test "a lost drive is replaced when its time is up, and the new one is mailed that day"
    with scenarios {
  scenario = term(
    `"days": 50, "drives": {"count": 1, "size": "5GB", "replace_after": 7}`,
    [art],
    [loses_first_parcel],
  )
  expected = """
    day 1: Hill: parcel 1 is mailed with 900 pieces on drive 1
    day 1: Hill: drive 1 is lost in the post
    day 17: Hill: the school gives up on drive 1 and reassigns its pieces
    day 24: Hill: drive 1 is replaced
    day 24: Hill: parcel 2 is mailed with 900 pieces on drive 1
    day 29: Hill: art/a/film opens in rev 1
    day 29: Hill: drive 1 is copied and mailed back
    day 34: Hill: drive 1 is back at the school

    Hill
    lesson      starts  rev  published  usable  pieces  by link  by mail  result
    art/a/film      40    1          1      29     900        0      900  on time
    No link. Parcels mailed: 2.

    Lessons after 50 days: 1 on time.
    Drives: 1 at the school, 0 away, 0 overdue, 1 replaced.

    """
  expect_output("- --events", scenario, expected)
}

test "a new drive is replaced in its turn" with scenarios {
  hill = family("Hill", ["art"], `"mail": {"days": 5, "lost": [1, 2]}`)
  scenario =
    term(`"days": 60, "drives": {"count": 1, "size": "5GB", "replace_after": 0}`, [art], [hill])
  expected = """
    day 1: Hill: parcel 1 is mailed with 900 pieces on drive 1
    day 1: Hill: drive 1 is lost in the post
    day 17: Hill: the school gives up on drive 1 and reassigns its pieces
    day 17: Hill: drive 1 is replaced
    day 17: Hill: parcel 2 is mailed with 900 pieces on drive 1
    day 17: Hill: drive 1 is lost in the post
    day 33: Hill: the school gives up on drive 1 and reassigns its pieces
    day 33: Hill: drive 1 is replaced
    day 33: Hill: parcel 3 is mailed with 900 pieces on drive 1
    day 38: Hill: art/a/film opens in rev 1
    day 38: Hill: drive 1 is copied and mailed back
    day 43: Hill: drive 1 is back at the school

    Hill
    lesson      starts  rev  published  usable  pieces  by link  by mail  result
    art/a/film      40    1          1      38     900        0      900  on time
    No link. Parcels mailed: 3.

    Lessons after 60 days: 1 on time.
    Drives: 1 at the school, 0 away, 0 overdue, 2 replaced.

    """
  expect_output("- --events", scenario, expected)
}

test "a drive that comes back on its last day isn't replaced" with scenarios {
  hill = family("Hill", ["art"], `"mail": {"days": 5, "delayed": [{"parcel": 1, "days": 13}]}`)
  scenario =
    term(`"days": 30, "drives": {"count": 1, "size": "5GB", "replace_after": 7}`, [art], [hill])
  expected = """
    day 1: Hill: parcel 1 is mailed with 900 pieces on drive 1
    day 17: Hill: the school gives up on drive 1 and reassigns its pieces
    day 19: Hill: art/a/film opens in rev 1
    day 19: Hill: drive 1 is copied and mailed back
    day 24: Hill: drive 1 is back at the school

    Hill
    lesson      starts  rev  published  usable  pieces  by link  by mail  result
    art/a/film      40    1          1      19     900        0      900  on time
    No link. Parcels mailed: 1.

    Lessons after 30 days: 1 on time.
    Drives: 1 at the school, 0 away, 0 overdue, 0 replaced.

    """
  expect_output("- --events", scenario, expected)
}

test "a drive that's back a day after it was replaced is retired" with scenarios {
  hill = family("Hill", ["art"], `"mail": {"days": 5, "delayed": [{"parcel": 1, "days": 14}]}`)
  scenario =
    term(`"days": 30, "drives": {"count": 1, "size": "5GB", "replace_after": 7}`, [art], [hill])
  expected = """
    day 1: Hill: parcel 1 is mailed with 900 pieces on drive 1
    day 17: Hill: the school gives up on drive 1 and reassigns its pieces
    day 20: Hill: art/a/film opens in rev 1
    day 20: Hill: drive 1 is copied and mailed back
    day 24: Hill: drive 1 is replaced
    day 24: Hill: parcel 2 is mailed with 900 pieces on drive 1
    day 25: Hill: an old drive 1 turns up at the school and is retired
    day 29: Hill: drive 1 is copied and mailed back

    Hill
    lesson      starts  rev  published  usable  pieces  by link  by mail  result
    art/a/film      40    1          1      20     900        0      900  on time
    No link. Parcels mailed: 2.

    Lessons after 30 days: 1 on time.
    Drives: 0 at the school, 1 away, 0 overdue, 1 replaced.

    """
  expect_output("- --events", scenario, expected)
}

test "a crashed school replaces nothing, and catches up when it restarts" with scenarios {
  settings = `
    "days": 50,
    "drives": {"count": 2, "size": "5GB", "replace_after": 2},
    "school_crashes": [{"from": 19, "to": 24}]
    `
  hill = family("Hill", ["art"], `"mail": {"days": 7, "lost": [1]}`)
  reid = family("Reid", ["art"], `"mail": {"days": 5, "lost_returning": [1]}`)
  scenario = term(settings, [art], [hill, reid])
  expected = """
    day 1: Hill: parcel 1 is mailed with 900 pieces on drive 1
    day 1: Hill: drive 1 is lost in the post
    day 1: Reid: parcel 1 is mailed with 900 pieces on drive 2
    day 6: Reid: art/a/film opens in rev 1
    day 6: Reid: drive 2 is copied and mailed back
    day 6: Reid: drive 2 is lost in the post
    day 17: Reid: the school gives up on drive 2 and reassigns its pieces
    day 19: school: crashes
    day 25: school: restarts
    day 25: Hill: the school gives up on drive 1 and reassigns its pieces
    day 25: Hill: drive 1 is replaced
    day 25: Reid: drive 2 is replaced
    day 25: Hill: parcel 2 is mailed with 900 pieces on drive 1
    day 25: Reid: parcel 2 is mailed with 900 pieces on drive 2
    day 30: Reid: drive 2 is copied and mailed back
    day 32: Hill: art/a/film opens in rev 1
    day 32: Hill: drive 1 is copied and mailed back
    day 35: Reid: drive 2 is back at the school
    day 39: Hill: drive 1 is back at the school

    Hill
    lesson      starts  rev  published  usable  pieces  by link  by mail  result
    art/a/film      40    1          1      32     900        0      900  on time
    No link. Parcels mailed: 2.

    Reid
    lesson      starts  rev  published  usable  pieces  by link  by mail  result
    art/a/film      40    1          1       6     900        0      900  on time
    No link. Parcels mailed: 2.

    Lessons after 50 days: 2 on time.
    Drives: 2 at the school, 0 away, 0 overdue, 2 replaced.

    """
  expect_output("- --events", scenario, expected)
}

test "a drive is replaced even if nobody needs one" with scenarios {
  hill = family(
    "Hill",
    ["art"],
    `"mail": {"days": 5, "lost_returning": [1]}, "link": {"per_day": "2MB", "cap": "10GB"}`,
  )
  scenario = term(
    `"days": 30, "grace_days": 0, "drives": {"count": 1, "size": "5GB", "replace_after": 7}`,
    [art],
    [hill],
  )
  expected = """
    day 1: Hill: parcel 1 is mailed with 900 pieces on drive 1
    day 6: Hill: art/a/film opens in rev 1
    day 6: Hill: drive 1 is copied and mailed back
    day 6: Hill: drive 1 is lost in the post
    day 18: Hill: drive 1 is replaced

    Hill
    lesson      starts  rev  published  usable  pieces  by link  by mail  result
    art/a/film      40    1          1       6     900        0      900  on time
    Link use by period: 1.2 kB (cap 10.0 GB). Parcels mailed: 1.

    Lessons after 30 days: 1 on time.
    Drives: 1 at the school, 0 away, 0 overdue, 1 replaced.

    """
  expect_output("- --events", scenario, expected)
}

test "the report counts replacements even if there are none yet" with scenarios {
  scenario = term(
    `"days": 23, "drives": {"count": 1, "size": "5GB", "replace_after": 7}`,
    [art],
    [loses_first_parcel],
  )
  expected = """
    Hill
    lesson      starts  rev  published  usable  pieces  by link  by mail  result
    art/a/film      40    1          1       -     900        0        0  not due yet
    No link. Parcels mailed: 1.

    Lessons after 23 days: 1 not due yet.
    Drives: 0 at the school, 0 away, 1 overdue, 0 replaced.

    """
  expect_output("-", scenario, expected)
}

test "replace_after is a whole number from 0 to 10,000" with scenarios {
  with_tool(() => {
    for wrong in ["-1", "10001", "1.5", `"7"`, "null", "true", "[7]"] {
      settings = `"days": 50, "drives": {"count": 1, "size": "5GB", "replace_after": ` + wrong + "}"
      refused = run_command("-", input: term(settings, [art], [loses_first_parcel]))
      expect refused.exit_code == 1 and refused.stdout.is_empty()
      expect refused.stderr.starts_with(`lessons: "drives.replace_after": `)
    }

    longest = `"days": 50, "drives": {"count": 1, "size": "5GB", "replace_after": 10000}`
    expect run_command("-", input: term(longest, [art], [loses_first_parcel])).stdout
      .ends_with("1 overdue, 0 replaced.\n")
  })
}

test "JSON has each replacement, and their number only if replace_after is given" with scenarios {
  replacing = `"drives": {"count": 1, "size": "5GB", "replace_after": 7}`
  replaced = term(`"days": 50, ` + replacing, [art], [loses_first_parcel])
  not_yet = term(`"days": 23, ` + replacing, [art], [loses_first_parcel])
  not_given = term(`"days": 50, "drives": {"count": 1, "size": "5GB"}`, [art], [loses_first_parcel])
  with_tool(() => {
    printed = run_command("- --json", input: replaced).stdout
    expect printed.contains(`"drives":{"at_school":1,"away":0,"overdue":0,"replaced":1},`)
    expect printed.contains(`{"day":24,"family":"Hill","what":{"type":"replaced","drive":1}}`)
    expect run_command("- --json", input: not_yet).stdout.contains(`"overdue":1,"replaced":0},`)
    expect run_command("- --json", input: not_given).stdout
      .contains(`"drives":{"at_school":0,"away":0,"overdue":1},`)
  })
}

test "a drive whose lesson was revised is replaced without being missed, and later retired"
    with scenarios {
  revised = `"revised": [{"day": 10, "size": "800MB"}]`
  scenario = term(
    `"days": 40, "drives": {"count": 1, "size": "5GB", "replace_after": 2}`,
    [course("art", [unit("a", 30, [lesson("film", "900MB", revised)])])],
    [family("Hill", ["art"], `"mail": {"days": 5, "delayed": [{"parcel": 1, "days": 25}]}`)],
  )
  expected = """
    day 1: Hill: parcel 1 is mailed with 900 pieces on drive 1
    day 19: Hill: drive 1 is replaced
    day 19: Hill: parcel 2 is mailed with 800 pieces on drive 1
    day 24: Hill: art/a/film opens in rev 2
    day 24: Hill: drive 1 is copied and mailed back
    day 29: Hill: drive 1 is back at the school
    day 31: Hill: drive 1 is copied and mailed back
    day 36: Hill: an old drive 1 turns up at the school and is retired

    Hill
    lesson      starts  rev  published  usable  pieces  by link  by mail  result
    art/a/film      30    1          1       -     900        0        0  on time
                          2         10      24     800        0      800
    No link. Parcels mailed: 2.

    Lessons after 40 days: 1 on time.
    Drives: 1 at the school, 0 away, 0 overdue, 1 replaced.

    """
  expect_output("- --events", scenario, expected)
}
