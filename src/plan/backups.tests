import ./loading { for_drive }
import ./rounds { keep_backups }
import ./sample_needs {
  LinkSketch, NeedSketch, Period, PieceCount, Soon, are_deliverable, link, need, needs_of,
  situation,
}

test "the link keeps a lesson that it can bring if there'd be no time to replace the parcel" {
  needs = [need(1, 19, 30), need(2, 20, 30), need(3, 19, 500)]
  expect for_drive(situation(needs, link(10), 10), 20, 900).backups == [LessonId(1)]
}

// A slow model of the backups that a parcel is mailed with, which tries each lesson against the
// whole calendar of a link that's half as strong.
fn backups_by_model(
  lessons: [NeedSketch],
  terms: LinkSketch,
  replacement_arrives: Day,
) -> List<Int> {
  half = LinkSketch {
    ..terms,
    per_day: terms.per_day / 2,
    left: terms.left / 2,
    per_period: terms.per_period / 2,
  }

  var counts = List.filled(lessons.size, 0), backups = List<Int>()
  for at in List.filled_by(lessons.size, at => at).sorted_by(at => lessons[at].due) {
    counts[at] = lessons[at].unposted
    if not are_deliverable(counts, lessons, half) { counts[at] = 0 }
    if counts[at] > 0 and lessons[at].due < replacement_arrives { backups.push(at) }
  }

  backups
}

test "a parcel has the backups that a plain model gives" (
  lessons: [NeedSketch; 5],
  older: [PieceCount; 5],
  terms: LinkSketch,
  arrives: Period,
) {
  load = for_drive(situation(needs_of(lessons, older), terms.first_day(), arrives), 2 * arrives, 99)
  expect load.backups.map(lesson => Int(lesson)) == backups_by_model(lessons, terms, 2 * arrives)
}

test "a late lesson never takes away another's backup, at mailing or on the link" (
  lessons: [NeedSketch; 4],
  older: [PieceCount; 4],
  late_due: Soon,
  pieces_over: Period,
  terms: LinkSketch,
  arrives: Period,
) {
  forecast = terms.first_day()
  without = needs_of(lessons, older)
  with_late = without + [need(4, late_due, forecast.pieces_by(late_due) + pieces_over)]
  backups = for_drive(situation(with_late, forecast, arrives), 2 * arrives, 999).backups
  expect for_drive(situation(without, forecast, arrives), 2 * arrives, 999).backups
    .all(lesson => backups.has(lesson))
  expect keep_backups(triage(with_late, forecast).in_time, forecast)
    == keep_backups(triage(without, forecast).in_time, forecast)
}
