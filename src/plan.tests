import ./plan/sample_needs {
  LinkSketch, NeedSketch, Period, PieceCount, Soon, are_deliverable, backup, link, need, needs_of,
  posted, summary, with_older,
}

// The day on which the first lesson that needs a drive is due.
fn winning_due_day(needs: [Need], forecast: Forecast, arrives: Day) -> Day? {
  drive_rank(needs, forecast, arrives)?.due
}

test "a drive is wanted when the link would need over half of its strength" {
  expect winning_due_day([need(1, 20, 100)], link(10), 10) is none
  expect winning_due_day([need(1, 20, 101)], link(10), 10) == 20
}

test "no drive is wanted for a late lesson that the link would bring as soon" {
  expect winning_due_day([need(1, 2, 50)], link(10), 10) is none
  expect winning_due_day([need(1, 2, 51)], link(10), 10) == 2
}

test "a lesson only has the part of the link that's left after those that go before it" {
  expect winning_due_day([need(1, 0, 20), need(2, 90, 30)], link(10), 10) is none
  expect winning_due_day([need(1, 0, 20), need(2, 90, 31)], link(10), 10) == 0

  rescue = posted(need(1, 9, 80), List.filled_by(80, piece => piece), 10)
  expect winning_due_day([rescue, need(2, 20, 20)], link(10), 10) is none
  expect winning_due_day([rescue, need(2, 20, 21)], link(10), 10) == 20
}

test "only a lesson that can be on time counts on the reserve to spare it a drive" {
  nearly_spent = link(100, left: 260)
  expect winning_due_day([need(1, 0, 10)], nearly_spent, 10) is none
  expect winning_due_day([need(1, 0, 11)], nearly_spent, 10) == 0
  expect winning_due_day([need(1, 5, 11)], nearly_spent, 10) is none
}

test "a drive takes what the link can't bring first, and nothing that's in the post" {
  needs = [need(1, 12, 30), posted(need(2, 15, 300), [0, 1], 20), need(3, 40, 500)]
  expect summary(for_drive(needs, link(10), 10, 20, 400).bundles) == [(2, 298), (3, 102)]
  expect summary(for_drive(needs, link(10), 10, 20, 900).bundles) == [(2, 298), (3, 500), (1, 30)]
}

test "the link keeps a lesson that it can bring if there'd be no time to replace the parcel" {
  needs = [need(1, 19, 30), need(2, 20, 30), need(3, 19, 500)]
  expect for_drive(needs, link(10), 10, 20, 900).backups == [LessonId(1)]
}

test "a drive takes the earliest lesson first, even of those that it's too late for" {
  needs = [need(1, 8, 100), need(2, 3, 100)]
  expect summary(for_drive(needs, link(0), 10, 20, 150).bundles) == [(2, 100), (1, 50)]
}

test "lessons for the same day go on a drive in the order of the list, as they do on the link" {
  needs = [need(4, 30, 1), need(3, 5, 90), need(2, 30, 1), need(1, 5, 90)]
  expect summary(for_drive(needs, link(10), 10, 20, 900).bundles)
    == [(3, 90), (1, 90), (4, 1), (2, 1)]
}

fn update(lesson: Int, due: Day, piece_count: Size) -> Need {
  Need { ..need(lesson, due, piece_count), is_update: true }
}

test "an update that needs a drive goes after the other lessons that do, and before the rest" {
  needs = [update(1, -2, 90), update(2, -3, 90), need(3, 20, 900), need(4, 30, 1), update(5, -4, 1)]
  expect winning_due_day(needs, link(10), 10) == 20
  expect summary(for_drive(needs, link(10), 10, 20, 2000).bundles)
    == [(3, 900), (2, 90), (1, 90), (5, 1), (4, 1)]
}

test "a backup that has given way doesn't count toward a drive" {
  // By day 30 the link has room for 300 pieces, and can be relied on for 150.
  expect winning_due_day([backup(1, 20, 190), need(2, 30, 110)], link(10), 10) == 30
  expect winning_due_day([backup(1, 20, 190), need(2, 30, 111)], link(10), 10) is none
}

test "a drive is wanted for a newest revision as for a late lesson, behind the older one" {
  expect winning_due_day([with_older(need(1, 2, 40), 10)], link(10), 10) is none
  expect winning_due_day([with_older(need(1, 2, 40), 11)], link(10), 10) == 2

  // It's also behind a distant lesson, and ahead of a later one that's late.
  outdated = with_older(need(1, 2, 30), 10)
  expect winning_due_day([outdated, need(2, 90, 10)], link(10), 10) is none
  expect winning_due_day([outdated, need(2, 90, 11)], link(10), 10) == 2
  expect winning_due_day([outdated, need(2, 3, 60)], link(10), 20) is none
  expect winning_due_day([outdated, need(2, 3, 61)], link(10), 20) == 3
}

test "an older revision changes nothing of a drive's load" {
  expect for_drive([with_older(need(1, 12, 200), 5), need(2, 13, 62)], link(10), 10, 20, 900)
    == for_drive([need(1, 12, 200), need(2, 13, 62)], link(10), 10, 20, 900)
}

test "a late lesson needs a drive once it's as long as the post since its unit and its revision" {
  // It's day 1, and a drive would come on day 10. The link could easily bring both lessons.
  (starts, published, has_waited) = each((-8, -8, true), (-7, -20, false), (-20, -7, false))
  late = need(1, starts - 1, 2, published)
  expect (drive_rank([late, need(2, 5, 1)], link(10), 10) is not none) == has_waited
}

fn long_late(lesson: Int) -> Need { need(lesson, -20, 2, published: -20) }

test "that wait only brings a drive if the link has chosen something, even a backup" {
  expect winning_due_day([long_late(1), backup(2, 5, 1)], link(10), 10) == -20
  expect winning_due_day([long_late(1), with_older(need(2, 1, 11), 1)], link(10), 10) == -20

  // The link has another late lesson, or a backup that it has no room for.
  expect winning_due_day([long_late(1), need(2, 0, 1)], link(10), 10) is none
  expect winning_due_day([long_late(1), backup(2, 1, 11)], link(10), 10) is none
}

test "that wait only brings a drive for pieces that are in no parcel" {
  expect winning_due_day([posted(long_late(1), [0], 5), need(2, 5, 1)], link(10), 10) == -20
  expect winning_due_day([posted(long_late(1), [0, 1], 5), need(2, 5, 1)], link(10), 10) is none
}

test "a drive begins with the lesson that won it, and takes as much of that as fits" (
  lessons: [NeedSketch; 5],
  older: [PieceCount; 5],
  terms: LinkSketch,
  arrives: Period,
  room: Period,
) {
  needs = needs_of(lessons, older)
  due = winning_due_day(needs, terms.first_day(), arrives) else return
  first = for_drive(needs, terms.first_day(), arrives, 2 * arrives, room).bundles[0]
  lesson = lessons[Int(first.lesson)]
  expect lesson.due == due and first.pieces.size == min(lesson.unposted, room)
}

// A slow model of the backups that a parcel is mailed with, which tries each lesson against the
// whole calendar of a link that's half as strong.
fn backups_by_model(
  lessons: [NeedSketch],
  terms: LinkSketch,
  replacement_arrives: Day,
) -> List<Int> {
  half = LinkSketch {
    ..terms,
    per_day: terms.per_day / 2,
    left: terms.left / 2,
    per_period: terms.per_period / 2,
  }

  var counts = List.filled(lessons.size, 0), backups = List<Int>()
  for at in List.filled_by(lessons.size, at => at).sorted_by(at => lessons[at].due) {
    counts[at] = lessons[at].unposted
    if not are_deliverable(counts, lessons, half) { counts[at] = 0 }
    if counts[at] > 0 and lessons[at].due < replacement_arrives { backups.push(at) }
  }

  backups
}

test "a parcel has the backups that a plain model gives" (
  lessons: [NeedSketch; 5],
  older: [PieceCount; 5],
  terms: LinkSketch,
  arrives: Period,
) {
  load = for_drive(needs_of(lessons, older), terms.first_day(), arrives, 2 * arrives, 99)
  expect load.backups.map(lesson => Int(lesson)) == backups_by_model(lessons, terms, 2 * arrives)
}

test "a late lesson never takes away another's backup, at mailing or on the link" (
  lessons: [NeedSketch; 4],
  older: [PieceCount; 4],
  late_due: Soon,
  pieces_over: Period,
  terms: LinkSketch,
  arrives: Period,
) {
  forecast = terms.first_day()
  without = needs_of(lessons, older)
  with_late = without + [need(4, late_due, forecast.pieces_by(late_due) + pieces_over)]
  backups = for_drive(with_late, forecast, arrives, 2 * arrives, 999).backups
  expect for_drive(without, forecast, arrives, 2 * arrives, 999).backups
    .all(lesson => backups.has(lesson))
  expect keep_backups(triage(with_late, forecast).in_time, forecast)
    == keep_backups(triage(without, forecast).in_time, forecast)
}
