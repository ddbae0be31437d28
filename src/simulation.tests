import ./samples { household, link, revised, term, unit }

// For each of a family's lessons, returns the day on which each revision became usable, or 0.
fn usable_days(outcome: Outcome, family: Int = 0) -> List<List<Int>> {
  outcome.families[family].lessons.map(lesson => lesson.revisions.map(each => each.usable else 0))
}

test "a link brings lessons in the order of their units, at its speed" {
  outcome = run(term([unit(20, 30), unit(10, 25)], [household(link(10))]))
  expect usable_days(outcome) == [[6], [3]]
}

test "the link saves the lesson that it can, and then goes back for the one that it couldn't" {
  outcome = run(term([unit(5, 50), unit(6, 50)], [household(link(10))]))
  expect usable_days(outcome) == [[10], [5]]
}

test "a spent cap stops the link until the next period" {
  outcome = run(term([unit(40, 60)], [household(link(10, cap: 50))]))
  expect usable_days(outcome) == [[31]]
  expect outcome.families[0].link_bytes_by_period.map(bytes => bytes / 1_000_000) == [50, 10, 0]
}

test "a revision takes the place of one that's still on its way" {
  outcome = run(term([unit(20, 30, [revised(3, 20), revised(9, 10)])], [household(link(10))]))
  expect usable_days(outcome) == [[0, 4, 9]]
}
