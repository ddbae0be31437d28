// Each revision is the day that it was published and the day that it became usable. The unit starts
// on day 10.
fn verdict_of(revisions: [(Day, Day?)], last_day: Day = 30) -> Verdict {
  lesson = LessonOutcome {
    title: "maps",
    unit_starts: 10,
    revisions: List.filled_by(revisions.size, at => {
      (published, usable) = revisions[at]
      RevisionOutcome { number: at + 1, published, pieces: 1, usable }
    }),
  }

  lesson.verdict(last_day)
}

test "a lesson has to be usable the day before its unit starts" {
  expect verdict_of([(1, some(9))]) == :on_time
  expect verdict_of([(1, some(10))]) == :late(1)
  expect verdict_of([(1, none)], last_day: 9) == :missed
  expect verdict_of([(1, none)], last_day: 8) == :not_due
}

test "a lesson is judged by the newest revision from before its unit" {
  expect verdict_of([(1, some(2)), (9, some(10))]) == :outdated
  expect verdict_of([(1, some(9)), (9, some(10))]) == :outdated
  expect verdict_of([(1, some(2)), (5, none)], last_day: 8) == :not_due
  expect verdict_of([(1, some(2)), (10, none)]) == :on_time
  expect verdict_of([(1, none), (5, some(9))]) == :on_time
}
