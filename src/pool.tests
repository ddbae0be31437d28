fn original(number: Int) -> DriveId { DriveId { number, generation: 0 } }

test "a drive can't be mailed again until it's back" {
  loan = Loan { family: 0, back_by: 9 }
  var pool = Pool(2)
  expect pool.lend(loan) == original(0) and pool.lend(loan) == original(1)
  expect pool.lend(loan) is none

  expect pool.take_back(original(1))
  expect pool.lend(loan) == original(1)
  expect not pool.has_free_drive()
}

test "a drive is replaced when its time is up, and so is the new one in its turn" {
  wait = each(0, 7)
  var pool = Pool(1, replace_after: wait)
  for generation, (family, back_by) in [(4, 9), (2, 30)] {
    expect pool.lend(Loan { family, back_by }) == DriveId { number: 0, generation }
    expect pool.replace_overdue(back_by + wait - 1).is_empty() and not pool.has_free_drive()
    expect pool.replace_overdue(back_by + wait) == [Replacement { drive: 0, family }]
    expect pool.replace_overdue(999).is_empty()
  }

  expect pool.replaced_count() == 2
}

test "drives are replaced lowest number first, however long each has been overdue" {
  var pool = Pool(4, replace_after: 1)
  for family, back_by in [19, 20, 5] { _ = pool.lend(Loan { family, back_by }) }
  expect pool.replace_overdue(20).map(each => each.drive) == [0, 2]
}

test "without replace_after, no drive is replaced" {
  var pool = Pool(1)
  _ = pool.lend(Loan { family: 0, back_by: 9 })
  expect pool.replace_overdue(10_000).is_empty() and pool.replaced_count() is none
}

test "a drive counts as away with its family until it's back or overdue" {
  var pool = Pool(5)
  for (family, back_by) in [(4, 9), (2, 8), (4, 10), (4, 10)] {
    _ = pool.lend(Loan { family, back_by })
  }

  expect pool.take_back(original(3))
  expect pool.away_by_family(7) == Map.of_pairs([(4, 2), (2, 1)])
  expect pool.away_by_family(9) == Map.of_pairs([(4, 1)])
  expect pool.whereabouts(9) == Whereabouts { at_school: 2, away: 1, overdue: 2 }
}
