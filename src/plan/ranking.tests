import ./sample_needs { backup, link, need, posted, situation, winning_due_day, with_older }

test "a drive is wanted when the link would need over half of its strength" {
  expect winning_due_day([need(1, 20, 100)], link(10), 10) is none
  expect winning_due_day([need(1, 20, 101)], link(10), 10) == 20
}

test "no drive is wanted for a late lesson that the link would bring as soon" {
  expect winning_due_day([need(1, 2, 50)], link(10), 10) is none
  expect winning_due_day([need(1, 2, 51)], link(10), 10) == 2
}

test "a lesson only has the part of the link that's left after those that go before it" {
  expect winning_due_day([need(1, 0, 20), need(2, 90, 30)], link(10), 10) is none
  expect winning_due_day([need(1, 0, 20), need(2, 90, 31)], link(10), 10) == 0

  rescue = posted(need(1, 9, 80), List.filled_by(80, piece => piece), 10)
  expect winning_due_day([rescue, need(2, 20, 20)], link(10), 10) is none
  expect winning_due_day([rescue, need(2, 20, 21)], link(10), 10) == 20
}

test "only a lesson that can be on time counts on the reserve to spare it a drive" {
  nearly_spent = link(100, left: 260)
  expect winning_due_day([need(1, 0, 10)], nearly_spent, 10) is none
  expect winning_due_day([need(1, 0, 11)], nearly_spent, 10) == 0
  expect winning_due_day([need(1, 5, 11)], nearly_spent, 10) is none
}

test "a backup that has given way doesn't count toward a drive" {
  // By day 30 the link has room for 300 pieces, and can be relied on for 150.
  expect winning_due_day([backup(1, 20, 190), need(2, 30, 110)], link(10), 10) == 30
  expect winning_due_day([backup(1, 20, 190), need(2, 30, 111)], link(10), 10) is none
}

test "a drive is wanted for a newest revision as for a late lesson, behind the older one" {
  expect winning_due_day([with_older(need(1, 2, 40), 10)], link(10), 10) is none
  expect winning_due_day([with_older(need(1, 2, 40), 11)], link(10), 10) == 2

  // It's also behind a distant lesson, and ahead of a later one that's late.
  outdated = with_older(need(1, 2, 30), 10)
  expect winning_due_day([outdated, need(2, 90, 10)], link(10), 10) is none
  expect winning_due_day([outdated, need(2, 90, 11)], link(10), 10) == 2
  expect winning_due_day([outdated, need(2, 3, 60)], link(10), 20) is none
  expect winning_due_day([outdated, need(2, 3, 61)], link(10), 20) == 3
}

test "a late lesson needs a drive once it's as long as the post since its unit and its revision" {
  // It's day 1, and a drive would come on day 10. The link could easily bring both lessons.
  (starts, published, has_waited) = each((-8, -8, true), (-7, -20, false), (-20, -7, false))
  late = need(1, starts - 1, 2, published)
  expect (drive_rank(situation([late, need(2, 5, 1)], link(10), 10)) is not none) == has_waited
}

fn long_late(lesson: Int) -> Need { need(lesson, -20, 2, published: -20) }

test "that wait only brings a drive if the link has chosen something, even a backup" {
  expect winning_due_day([long_late(1), backup(2, 5, 1)], link(10), 10) == -20
  expect winning_due_day([long_late(1), with_older(need(2, 1, 11), 1)], link(10), 10) == -20

  // The link has another late lesson, or a backup that it has no room for.
  expect winning_due_day([long_late(1), need(2, 0, 1)], link(10), 10) is none
  expect winning_due_day([long_late(1), backup(2, 1, 11)], link(10), 10) is none
}

test "that wait only brings a drive for pieces that are in no parcel" {
  expect winning_due_day([posted(long_late(1), [0], 5), need(2, 5, 1)], link(10), 10) == -20
  expect winning_due_day([posted(long_late(1), [0, 1], 5), need(2, 5, 1)], link(10), 10) is none
}
