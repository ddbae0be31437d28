// How the link spends its cap, as the command reports it.
import server/scenarios
import ../main { expect_output }
import ./terms { course, family, lesson, term, unit }

test "the reserve brings an urgent lesson, and the rest of it is spent as the period ends"
    with scenarios {
  art = course("art", [
    unit("a", 30, [lesson("film", "495MB")]),
    unit("b", 8, [lesson("film", "41MB", `"published": 5`)]),
  ])
  hill = family("Hill", ["art"], `"link": {"per_day": "100MB", "cap": "401MB", "period_days": 10}`)
  scenario = term(`"days": 14, "piece_size": "10MB"`, [art], [hill])
  expected = """
    day 1: Hill: link sends 10 pieces of art/a/film rev 1, 10 received
    day 2: Hill: link sends 10 pieces of art/a/film rev 1, 10 received
    day 3: Hill: link sends 10 pieces of art/a/film rev 1, 10 received
    day 5: Hill: link sends 5 pieces of art/b/film rev 1, 5 received
    day 5: Hill: art/b/film opens in rev 1
    day 10: Hill: link sends 5 pieces of art/a/film rev 1, 5 received
    day 11: Hill: link sends 10 pieces of art/a/film rev 1, 10 received
    day 12: Hill: link sends 5 pieces of art/a/film rev 1, 5 received
    day 12: Hill: art/a/film opens in rev 1

    Hill
    lesson      starts  rev  published  usable  pieces  by link  by mail  result
    art/a/film      30    1          1      12      50       50        0  on time
    art/b/film       8    1          5       5       5        5        0  on time
    Link use by period: 400.0 MB, 150.0 MB (cap 401.0 MB). Parcels mailed: 0.

    Lessons after 14 days: 2 on time.
    Drives: 0 at the school, 0 away, 0 overdue.

    """
  expect_output("- --events", scenario, expected)
}
