// How long a late lesson waits for a busy link, as the command reports it.
import server/scenarios
import ../main { expect_output }
import ./terms { course, family, lesson, term, unit }

const hill: Text =
  family("Hill", ["art"], `"link": {"per_day": "100MB", "cap": "10GB"}, "mail": {"days": 5}`)

// This is too large for Hill's link to bring on time.
const late_unit: Text = unit("late", 3, [lesson("film", "250MB")])

// These keep the link busy for `count` days, with a new lesson each day for a week later.
fn daily_units(count: Int) -> List<Text> {
  List.filled_by(count, at => {
    day = at + 1
    unit("d{day}", day + 7, [lesson("film", "100MB", "\"published\": {day}")])
  })
}

// The link brings each of those lessons on the day that it's published.
fn daily_events(from: Int, to: Int) -> Text {
  var events = ""
  for day in from..=to {
    events.add("day {day}: Hill: link sends 100 pieces of art/d{day}/film rev 1, 100 received\n")
    events.add("day {day}: Hill: art/d{day}/film opens in rev 1\n")
  }

  events.trim_end()
}

test "a late lesson is mailed once it has waited as long as the post for a busy link"
    with scenarios {
  art = course("art", [late_unit] + daily_units(20))
  scenario = term(`"days": 20, "drives": {"count": 5, "size": "5GB"}`, [art], [hill])
  expected = """
    {daily_events(1, 10)}
    day 11: Hill: parcel 1 is mailed with 350 pieces on drive 1
    {daily_events(11, 15)}
    day 16: Hill: art/late/film opens in rev 1
    day 16: Hill: drive 1 is copied and mailed back
    {daily_events(16, 20)}

    Hill
    lesson         starts  rev  published  usable  pieces  by link  by mail  result
    art/late/film       3    1          1      16     250        0      250  14 days late
    art/d1/film         8    1          1       1     100      100        0  on time
    art/d2/film         9    1          2       2     100      100        0  on time
    art/d3/film        10    1          3       3     100      100        0  on time
    art/d4/film        11    1          4       4     100      100        0  on time
    art/d5/film        12    1          5       5     100      100        0  on time
    art/d6/film        13    1          6       6     100      100        0  on time
    art/d7/film        14    1          7       7     100      100        0  on time
    art/d8/film        15    1          8       8     100      100        0  on time
    art/d9/film        16    1          9       9     100      100        0  on time
    art/d10/film       17    1         10      10     100      100        0  on time
    art/d11/film       18    1         11      11     100      100        0  on time
    art/d12/film       19    1         12      12     100      100        0  on time
    art/d13/film       20    1         13      13     100      100        0  on time
    art/d14/film       21    1         14      14     100      100        0  on time
    art/d15/film       22    1         15      15     100      100        0  on time
    art/d16/film       23    1         16      16     100      100        0  on time
    art/d17/film       24    1         17      17     100      100        0  on time
    art/d18/film       25    1         18      18     100      100        0  on time
    art/d19/film       26    1         19      19     100      100        0  on time
    art/d20/film       27    1         20      20     100      100        0  on time
    Link use by period: 2.0 GB (cap 10.0 GB). Parcels mailed: 1.

    Lessons after 20 days: 20 on time, 1 late.
    Drives: 4 at the school, 1 away, 0 overdue.

    """
  expect_output("- --events", scenario, expected)
}

test "a late lesson isn't mailed if the link is free for it by then" with scenarios {
  art = course("art", [late_unit] + daily_units(10))
  scenario = term(`"days": 22, "drives": {"count": 5, "size": "5GB"}`, [art], [hill])
  expected = """
    {daily_events(1, 10)}
    day 11: Hill: link sends 100 pieces of art/late/film rev 1, 100 received
    day 12: Hill: link sends 100 pieces of art/late/film rev 1, 100 received
    day 13: Hill: link sends 50 pieces of art/late/film rev 1, 50 received
    day 13: Hill: art/late/film opens in rev 1

    Hill
    lesson         starts  rev  published  usable  pieces  by link  by mail  result
    art/late/film       3    1          1      13     250      250        0  11 days late
    art/d1/film         8    1          1       1     100      100        0  on time
    art/d2/film         9    1          2       2     100      100        0  on time
    art/d3/film        10    1          3       3     100      100        0  on time
    art/d4/film        11    1          4       4     100      100        0  on time
    art/d5/film        12    1          5       5     100      100        0  on time
    art/d6/film        13    1          6       6     100      100        0  on time
    art/d7/film        14    1          7       7     100      100        0  on time
    art/d8/film        15    1          8       8     100      100        0  on time
    art/d9/film        16    1          9       9     100      100        0  on time
    art/d10/film       17    1         10      10     100      100        0  on time
    Link use by period: 1.3 GB (cap 10.0 GB). Parcels mailed: 0.

    Lessons after 22 days: 10 on time, 1 late.
    Drives: 5 at the school, 0 away, 0 overdue.

    """
  expect_output("- --events", scenario, expected)
}

test "a late lesson isn't mailed while it's other late pieces that keep the link busy"
    with scenarios {
  revisions = List.filled_by(13, at => "\{\"day\": {at + 2}, \"size\": \"100MB\"}")
  news = unit("news", 2, [lesson("film", "100MB", "\"revised\": [{revisions.join(", ")}]")])
  art = course("art", [news, unit("a", 3, [lesson("film", "250MB")])])
  scenario = term(`"days": 14, "drives": {"count": 5, "size": "5GB"}`, [art], [hill])
  expected = """
    Hill
    lesson         starts  rev  published  usable  pieces  by link  by mail  result
    art/news/film       2    1          1       1     100      100        0  on time
                             2          2       2     100      100        0
                             3          3       3     100      100        0
                             4          4       4     100      100        0
                             5          5       5     100      100        0
                             6          6       6     100      100        0
                             7          7       7     100      100        0
                             8          8       8     100      100        0
                             9          9       9     100      100        0
                            10         10      10     100      100        0
                            11         11      11     100      100        0
                            12         12      12     100      100        0
                            13         13      13     100      100        0
                            14         14      14     100      100        0
    art/a/film          3    1          1       -     250        0        0  never usable
    Link use by period: 1.4 GB (cap 10.0 GB). Parcels mailed: 0.

    Lessons after 14 days: 1 on time, 1 never usable.
    Drives: 5 at the school, 0 away, 0 overdue.

    """
  expect_output("-", scenario, expected)
}
