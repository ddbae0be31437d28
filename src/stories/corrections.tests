// Corrections, as the command reports them.
import server/scenarios { CommandResult, run_command }
import ../main { expect_output, with_tool }
import ./terms { course, family, lesson, term, unit }

const hill: Text =
  family("Hill", ["art"], `"link": {"per_day": "10MB", "cap": "10GB"}, "mail": {"days": 10}`)

test "the link brings a correction on the day that it's published" with scenarios {
  revised = `"revised": [{"day": 27, "changed": "5MB"}]`
  scenario = term(
    `"days": 50, "drives": {"count": 1, "size": "5GB"}`,
    [course("art", [unit("a", 30, [lesson("film", "900MB", revised)])])],
    [hill],
  )
  expected = """
    Hill
    lesson      starts  rev  published  usable    pieces  by link  by mail  result
    art/a/film      30    1          1      11       900        0      900  on time
                          2         27      27  5 of 900        5        0
    Link use by period: 5.0 MB, 800 B (cap 10.0 GB). Parcels mailed: 1.

    Lessons after 50 days: 1 on time.
    Drives: 1 at the school, 0 away, 0 overdue.

    """
  expect_output("-", scenario, expected)
}

test "a parcel that's on its way completes a correction, which passes over its own revision"
    with scenarios {
  revised = `"revised": [{"day": 4, "changed": "5MB"}]`
  scenario = term(
    `"days": 50, "drives": {"count": 2, "size": "5GB"}`,
    [course("art", [unit("a", 30, [lesson("film", "900MB", revised)])])],
    [hill],
  )
  expected = """
    Hill
    lesson      starts  rev  published  usable    pieces  by link  by mail  result
    art/a/film      30    1          1       -       900        0      900  on time
                          2          4      11  5 of 900        5        0
    Link use by period: 5.0 MB, 800 B (cap 10.0 GB). Parcels mailed: 1.

    Lessons after 50 days: 1 on time.
    Drives: 2 at the school, 0 away, 0 overdue.

    """
  expect_output("-", scenario, expected)
}

test "a lost parcel's kept pieces are mailed again, and its replaced ones aren't" with scenarios {
  routes = `"link": {"per_day": "10MB", "cap": "10GB"}, "mail": {"days": 10, "lost": [1]}`
  revised = `"revised": [{"day": 4, "changed": "5MB"}]`
  scenario = term(
    `"days": 50, "drives": {"count": 2, "size": "5GB"}`,
    [course("art", [unit("a", 30, [lesson("film", "900MB", revised)])])],
    [family("Hill", ["art"], routes)],
  )
  expected = """
    Hill
    lesson      starts  rev  published  usable    pieces  by link  by mail  result
    art/a/film      30    1          1       -       900        0      895  on time
                          2          4      24  5 of 900        5        0
    Link use by period: 5.0 MB, 800 B (cap 10.0 GB). Parcels mailed: 2.

    Lessons after 50 days: 1 on time.
    Drives: 1 at the school, 0 away, 1 overdue.

    """
  expect_output("-", scenario, expected)
}

test "a correction keeps what the one before it kept, and the pieces that were new in that one"
    with scenarios {
  revised = `
    "revised": [
      {"day": 12, "changed": "50MB"},
      {"day": 13, "changed": "9.5MB"}
    ]
    `
  scenario =
    term(`"days": 25`, [course("art", [unit("a", 20, [lesson("film", "100MB", revised)])])], [hill])
  expected = """
    Hill
    lesson      starts  rev  published  usable     pieces  by link  by mail  result
    art/a/film      20    1          1      10        100      100        0  on time
                          2         12       -  50 of 100       40        0
                          3         13      16  10 of 100       10        0
    Link use by period: 150.0 MB (cap 10.0 GB). Parcels mailed: 0.

    Lessons after 25 days: 1 on time.
    Drives: 0 at the school, 0 away, 0 overdue.

    """
  expect_output("-", scenario, expected)
}

test "pieces that are sent for a correction open the earlier revisions that they complete"
    with scenarios {
  revised = `
    "revised": [
      {"day": 2, "changed": "20MB", "size": "80MB"},
      {"day": 3, "changed": "30MB", "size": "110MB"}
    ]
    `
  scenario =
    term(`"days": 25`, [course("art", [unit("a", 20, [lesson("film", "60MB", revised)])])], [hill])
  expected = """
    Hill
    lesson      starts  rev  published  usable     pieces  by link  by mail  result
    art/a/film      20    1          1       6         60       60        0  on time
                          2          2       8   20 of 80       20        0
                          3          3      11  30 of 110       30        0
    Link use by period: 110.0 MB (cap 10.0 GB). Parcels mailed: 0.

    Lessons after 25 days: 1 on time.
    Drives: 0 at the school, 0 away, 0 overdue.

    """
  expect_output("-", scenario, expected)
}

test "corrections share a drive with a revision that changes everything, which is an ordinary one"
    with scenarios {
  films = [
    lesson("film", "100MB", `"revised": [{"day": 40, "changed": "5MB"}]`),
    lesson("film", "100MB", `"revised": [{"day": 40, "changed": "15MB", "size": "90MB"}]`),
    lesson("film", "30MB", `"revised": [{"day": 40, "changed": "30MB"}]`),
  ]
  scenario = term(
    `"days": 80, "drives": {"count": 3, "size": "100MB"}`,
    [
      course("art", [
        unit("a", 60, [films[0]]),
        unit("b", 60, [films[1]]),
        unit("c", 60, [films[2]]),
      ]),
    ],
    [family("Hill", ["art"], `"mail": {"days": 10}`)],
  )
  expected = """
    Hill
    lesson      starts  rev  published  usable    pieces  by link  by mail  result
    art/a/film      60    1          1      11       100        0      100  on time
                          2         40      50  5 of 100        0        5
    art/b/film      60    1          1      11       100        0      100  on time
                          2         40      50  15 of 90        0       15
    art/c/film      60    1          1      11        30        0       30  on time
                          2         40      50        30        0       30
    No link. Parcels mailed: 4.

    Lessons after 80 days: 3 on time.
    Drives: 3 at the school, 0 away, 0 overdue.

    """
  expect_output("-", scenario, expected)
}

test "a correction can't change more than its size" with scenarios {
  revised = `"revised": [{"day": 12, "changed": "101MB"}]`
  scenario =
    term(`"days": 25`, [course("art", [unit("a", 20, [lesson("film", "100MB", revised)])])], [hill])
  place = `"courses[0].units[0].lessons[0].revised[0].changed"`
  stderr = "lessons: {place}: can't be more than size\n"
  with_tool(() => {
    expect run_command("-", input: scenario) == CommandResult { exit_code: 1, stderr }
  })
}

test "a correction can't keep more than the revision before has" with scenarios {
  revised = `
    "revised": [
      {"day": 12, "changed": "5MB", "size": "50MB"},
      {"day": 13, "changed": "5MB", "size": "56MB"}
    ]
    `
  scenario =
    term(`"days": 25`, [course("art", [unit("a", 20, [lesson("film", "100MB", revised)])])], [hill])
  place = `"courses[0].units[0].lessons[0].revised[1].changed"`
  stderr = "lessons: {place}: leaves more unchanged than the revision before has\n"
  with_tool(() => {
    expect run_command("-", input: scenario) == CommandResult { exit_code: 1, stderr }
  })
}

test "in JSON only a correction has `changed`, and events name what pieces were sent for"
    with scenarios {
  revised = `"revised": [{"day": 2, "changed": "5MB", "size": "25MB"}]`
  scenario =
    term(`"days": 5`, [course("art", [unit("a", 5, [lesson("film", "20MB", revised)])])], [hill])
  events = """
    day 1: Hill: link sends 10 pieces of art/a/film rev 1, 10 received
    day 2: Hill: link sends 10 pieces of art/a/film rev 2, 10 received
    day 2: Hill: art/a/film opens in rev 1
    day 3: Hill: link sends 5 pieces of art/a/film rev 2, 5 received
    day 3: Hill: art/a/film opens in rev 2

    """
  with_tool(() => {
    expect run_command("- --events", input: scenario).stdout.starts_with(events + "\n")
    printed = run_command("- --json", input: scenario).stdout
    expect printed.contains(`"published":1,"pieces":20,"by_link":20,`)
    expect printed.contains(`"published":2,"pieces":25,"changed":5,"by_link":5,`)
  })
}
