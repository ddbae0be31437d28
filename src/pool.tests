test "a drive can't be mailed again until it's back" {
  loan = Loan { family: 0, mailed: 1, back_by: 9 }
  var pool = Pool(2)
  expect pool.lend(loan) == 0 and pool.lend(loan) == 1
  expect pool.lend(loan) is none

  pool.take_back(1)
  expect pool.lend(loan) == 1
  expect not pool.has_free_drive()
}
