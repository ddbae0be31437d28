// Which family gets a drive, and what goes on it, as the command reports them.
import server/scenarios
import ../main { expect_output }
import ./terms { course, family, lesson, term, unit }

test "a drive takes the lesson that needs it before a distant one" with scenarios {
  art = course("art", [
    unit("a", 18, [lesson("film", "1700MB")]),
    unit("b", 21, [lesson("film", "900MB")]),
    unit("c", 100, [lesson("film", "9GB")]),
  ])
  hill = family("Hill", ["art"], `"link": {"per_day": "100MB", "cap": "10GB"}`)
  scenario = term(`"days": 120, "drives": {"count": 1, "size": "4GB"}`, [art], [hill])
  expected = """
    Hill
    lesson      starts  rev  published  usable  pieces  by link  by mail  result
    art/a/film      18    1          1      15    1700     1400      300  on time
    art/b/film      21    1          1      15     900        0      900  on time
    art/c/film     100    1          1      50    9000     3600     5400  on time
    Link use by period: 3.0 GB, 2.0 GB, 1.7 kB, 1.7 kB (cap 10.0 GB). Parcels mailed: 2.

    Lessons after 120 days: 3 on time.
    Drives: 1 at the school, 0 away, 0 overdue.

    """
  expect_output("-", scenario, expected)
}

test "a drive carries the lesson that won it, and is then free for the next family" with scenarios {
  art = course("art", [
    unit("first", 2, [lesson("film", "300MB")]),
    unit("last", 100, [lesson("film", "9GB")]),
  ])
  maths = course("maths", [unit("sums", 20, [lesson("film", "500MB")])])
  hill =
    family("Hill", ["art"], `"link": {"per_day": "100MB", "cap": "10GB"}, "mail": {"days": 10}`)
  dale = family("Dale", ["maths"], `"mail": {"days": 10}`)
  scenario = term(`"days": 120, "drives": {"count": 1, "size": "1GB"}`, [art, maths], [hill, dale])
  expected = """
    Hill
    lesson          starts  rev  published  usable  pieces  by link  by mail  result
    art/first/film       2    1          1      11     300        0      300  10 days late
    art/last/film      100    1          1      73    9000     7300     1700  on time
    Link use by period: 3.0 GB, 3.0 GB, 1.3 GB, 1.4 kB (cap 10.0 GB). Parcels mailed: 2.

    Dale
    lesson           starts  rev  published  usable  pieces  by link  by mail  result
    maths/sums/film      20    1          1      31     500        0      500  12 days late
    No link. Parcels mailed: 1.

    Lessons after 120 days: 1 on time, 2 late.
    Drives: 1 at the school, 0 away, 0 overdue.

    """
  expect_output("-", scenario, expected)
}

test "corrections to a lesson that's open don't keep the drives from another family"
    with scenarios {
  weekly = `
    "revised": [
      {"day": 8, "changed": "1MB"}, {"day": 15, "changed": "1MB"}, {"day": 22, "changed": "1MB"},
      {"day": 29, "changed": "1MB"}, {"day": 36, "changed": "1MB"}, {"day": 43, "changed": "1MB"},
      {"day": 50, "changed": "1MB"}, {"day": 57, "changed": "1MB"}, {"day": 64, "changed": "1MB"}
    ]
    `
  art = course("art", [unit("a", 20, [lesson("film", "900MB", weekly)])])
  maths = course("maths", [unit("b", 60, [lesson("film", "900MB", `"published": 30`)])])
  families = [family("Hill", ["art"]), family("Dale", ["maths"])]
  scenario = term(`"days": 70, "drives": {"count": 3, "size": "5GB"}`, [art, maths], families)
  expected = """
    day 1: Hill: parcel 1 is mailed with 900 pieces on drive 1
    day 8: Hill: parcel 2 is mailed with 1 piece on drive 2
    day 15: Hill: art/a/film opens in rev 1
    day 15: Hill: drive 1 is copied and mailed back
    day 15: Hill: parcel 3 is mailed with 1 piece on drive 3
    day 22: Hill: art/a/film opens in rev 2
    day 22: Hill: drive 2 is copied and mailed back
    day 29: Hill: drive 1 is back at the school
    day 29: Hill: art/a/film opens in rev 3
    day 29: Hill: drive 3 is copied and mailed back
    day 29: Hill: parcel 4 is mailed with 1 piece on drive 1
    day 36: Hill: drive 2 is back at the school
    day 36: Dale: parcel 1 is mailed with 900 pieces on drive 2
    day 43: Hill: drive 3 is back at the school
    day 43: Hill: art/a/film opens in rev 5
    day 43: Hill: drive 1 is copied and mailed back
    day 43: Hill: parcel 5 is mailed with 1 piece on drive 3
    day 50: Dale: maths/b/film opens in rev 1
    day 50: Dale: drive 2 is copied and mailed back
    day 57: Hill: drive 1 is back at the school
    day 57: Hill: art/a/film opens in rev 7
    day 57: Hill: drive 3 is copied and mailed back
    day 57: Hill: parcel 6 is mailed with 1 piece on drive 1
    day 64: Dale: drive 2 is back at the school
    day 64: Hill: parcel 7 is mailed with 1 piece on drive 2

    Hill
    lesson      starts  rev  published  usable    pieces  by link  by mail  result
    art/a/film      20    1          1      15       900        0      900  on time, in an old revision
                          2          8      22  1 of 900        0        1
                          3         15      29  1 of 900        0        1
                          4         22       -  1 of 900        0        0
                          5         29      43  1 of 900        0        1
                          6         36       -  1 of 900        0        0
                          7         43      57  1 of 900        0        1
                          8         50       -  1 of 900        0        0
                          9         57       -  1 of 900        0        0
                         10         64       -  1 of 900        0        0
    No link. Parcels mailed: 7.

    Dale
    lesson        starts  rev  published  usable  pieces  by link  by mail  result
    maths/b/film      60    1         30      50     900        0      900  on time
    No link. Parcels mailed: 1.

    Lessons after 70 days: 1 on time, 1 on time in an old revision.
    Drives: 0 at the school, 3 away, 0 overdue.

    """
  expect_output("- --events", scenario, expected)
}

test "an update waits behind other lessons, both for a drive and on it" with scenarios {
  art = course("art", [
    unit("a", 11, [lesson("film", "500MB", `"revised": [{"day": 11, "size": "500MB"}]`)]),
    unit("c", 40, [lesson("film", "400MB", `"published": 11`)]),
  ])
  maths = course("maths", [unit("b", 30, [lesson("film", "300MB", `"published": 11`)])])
  mail = `"mail": {"days": 5}`
  families = [family("Hill", ["art"], mail), family("Dale", ["maths"], mail)]
  scenario = term(`"days": 45, "drives": {"count": 1, "size": "600MB"}`, [art, maths], families)
  expected = """
    day 1: Hill: parcel 1 is mailed with 500 pieces on drive 1
    day 6: Hill: art/a/film opens in rev 1
    day 6: Hill: drive 1 is copied and mailed back
    day 11: Hill: drive 1 is back at the school
    day 11: Dale: parcel 1 is mailed with 300 pieces on drive 1
    day 16: Dale: maths/b/film opens in rev 1
    day 16: Dale: drive 1 is copied and mailed back
    day 21: Dale: drive 1 is back at the school
    day 21: Hill: parcel 2 is mailed with 600 pieces on drive 1
    day 26: Hill: art/c/film opens in rev 1
    day 26: Hill: drive 1 is copied and mailed back
    day 31: Hill: drive 1 is back at the school
    day 31: Hill: parcel 3 is mailed with 300 pieces on drive 1
    day 36: Hill: art/a/film opens in rev 2
    day 36: Hill: drive 1 is copied and mailed back
    day 41: Hill: drive 1 is back at the school

    Hill
    lesson      starts  rev  published  usable  pieces  by link  by mail  result
    art/a/film      11    1          1       6     500        0      500  on time
                          2         11      36     500        0      500
    art/c/film      40    1         11      26     400        0      400  on time
    No link. Parcels mailed: 3.

    Dale
    lesson        starts  rev  published  usable  pieces  by link  by mail  result
    maths/b/film      30    1         11      16     300        0      300  on time
    No link. Parcels mailed: 1.

    Lessons after 45 days: 3 on time.
    Drives: 1 at the school, 0 away, 0 overdue.

    """
  expect_output("- --events", scenario, expected)
}

test "a drive that's on its way counts in a tie, though its lesson has been revised"
    with scenarios {
  revised = `"revised": [{"day": 5, "size": "900MB"}]`
  art = course("art", [unit("a", 30, [lesson("film", "900MB", revised)])])
  maths = course("maths", [unit("b", 30, [lesson("film", "900MB", `"published": 5`)])])
  families = [family("Hill", ["art"]), family("Dale", ["maths"])]
  scenario = term(`"days": 60, "drives": {"count": 2, "size": "5GB"}`, [art, maths], families)
  expected = """
    day 1: Hill: parcel 1 is mailed with 900 pieces on drive 1
    day 5: Dale: parcel 1 is mailed with 900 pieces on drive 2
    day 15: Hill: art/a/film opens in rev 1
    day 15: Hill: drive 1 is copied and mailed back
    day 19: Dale: maths/b/film opens in rev 1
    day 19: Dale: drive 2 is copied and mailed back
    day 29: Hill: drive 1 is back at the school
    day 29: Hill: parcel 2 is mailed with 900 pieces on drive 1
    day 33: Dale: drive 2 is back at the school
    day 43: Hill: art/a/film opens in rev 2
    day 43: Hill: drive 1 is copied and mailed back
    day 57: Hill: drive 1 is back at the school

    Hill
    lesson      starts  rev  published  usable  pieces  by link  by mail  result
    art/a/film      30    1          1      15     900        0      900  on time, in an old revision
                          2          5      43     900        0      900
    No link. Parcels mailed: 2.

    Dale
    lesson        starts  rev  published  usable  pieces  by link  by mail  result
    maths/b/film      30    1          5      19     900        0      900  on time
    No link. Parcels mailed: 1.

    Lessons after 60 days: 1 on time, 1 on time in an old revision.
    Drives: 2 at the school, 0 away, 0 overdue.

    """
  expect_output("- --events", scenario, expected)
}
