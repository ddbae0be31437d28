import ./sample_needs {
  LinkSketch, NeedSketch, Period, PieceCount, link, need, needs_of, posted, situation, summary,
  winning_due_day, with_older,
}

test "a drive takes what the link can't bring first, and nothing that's in the post" {
  needs = [need(1, 12, 30), posted(need(2, 15, 300), [0, 1], 20), need(3, 40, 500)]
  expect summary(for_drive(situation(needs, link(10), 10), 20, 400).bundles) == [(2, 298), (3, 102)]
  expect summary(for_drive(situation(needs, link(10), 10), 20, 900).bundles)
    == [(2, 298), (3, 500), (1, 30)]
}

test "a drive takes the earliest lesson first, even of those that it's too late for" {
  needs = [need(1, 8, 100), need(2, 3, 100)]
  expect summary(for_drive(situation(needs, link(0), 10), 20, 150).bundles) == [(2, 100), (1, 50)]
}

test "lessons for the same day go on a drive in the order of the list, as they do on the link" {
  needs = [need(4, 30, 1), need(3, 5, 90), need(2, 30, 1), need(1, 5, 90)]
  expect summary(for_drive(situation(needs, link(10), 10), 20, 900).bundles)
    == [(3, 90), (1, 90), (4, 1), (2, 1)]
}

fn update(lesson: Int, due: Day, piece_count: Size) -> Need {
  Need { ..need(lesson, due, piece_count), is_update: true }
}

test "an update that needs a drive goes after the other lessons that do, and before the rest" {
  needs = [update(1, -2, 90), update(2, -3, 90), need(3, 20, 900), need(4, 30, 1), update(5, -4, 1)]
  expect winning_due_day(needs, link(10), 10) == 20
  expect summary(for_drive(situation(needs, link(10), 10), 20, 2000).bundles)
    == [(3, 900), (2, 90), (1, 90), (5, 1), (4, 1)]
}

test "an older revision changes nothing of a drive's load" {
  expect for_drive(
    situation([with_older(need(1, 12, 200), 5), need(2, 13, 62)], link(10), 10),
    20,
    900,
  ) == for_drive(situation([need(1, 12, 200), need(2, 13, 62)], link(10), 10), 20, 900)
}

test "a drive begins with the lesson that won it, and takes as much of that as fits" (
  lessons: [NeedSketch; 5],
  older: [PieceCount; 5],
  terms: LinkSketch,
  arrives: Period,
  room: Period,
) {
  needs = needs_of(lessons, older)
  due = winning_due_day(needs, terms.first_day(), arrives) else return
  first = for_drive(situation(needs, terms.first_day(), arrives), 2 * arrives, room).bundles[0]
  lesson = lessons[Int(first.lesson)]
  expect lesson.due == due and first.pieces.size == min(lesson.unposted, room)
}
