test "an allowance can be used to the last byte, and renews with the period" {
  var meter = divide_cap(130, 30, 1).school
  expect meter.charge(1, 60)
  expect not meter.charge(30, 41)
  expect meter.charge(30, 40)
  expect meter.left(30) == 0 and meter.left(31) == 100
  expect meter.period_end(30) == 30 and meter.period_end(31) == 60
}

test "a cap that can't pay for daily check-ins leaves nothing for pieces" {
  meters = divide_cap(100, 30, 4)
  expect meters.family.allowance == 100 and meters.school.allowance == 0
}
