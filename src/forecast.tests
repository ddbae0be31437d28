import ./meter { divide_cap }

type Small = Int where 0 <= it <= 40
type Period = Int where 1 <= it <= 9

test "a forecast agrees with running the link day by day" (
  per_day: Small,
  allowance: Small,
  used: Small,
  period_days: Period,
  today: Period,
  day: Small,
) {
  var meter = divide_cap(allowance, period_days, 0).school
  _ = meter.charge(today, used)
  forecast = Forecast(today, meter, per_day, 3)

  var pieces = 0
  for each_day in today..=day {
    var bytes_today = 0
    while bytes_today + 3 <= per_day and meter.charge(each_day, 3) {
      bytes_today += 3
      pieces += 1
    }
  }

  expect forecast.pieces_by(day) == pieces
}

test "keeping a reserve wastes none of a period's allowance" (
  per_day: Small,
  allowance: Small,
  period_days: Period,
) {
  var meter = divide_cap(allowance, period_days, 0).school
  for day in 1..=period_days {
    expect meter.charge(day, Forecast(day, meter, per_day, 1).spare_today())
  }

  expect allowance - meter.left(1) == min(allowance, per_day * period_days)
}

test "a quarter of the allowance is kept until the period is nearly over" {
  var meter = divide_cap(100, 30, 0).school
  expect meter.charge(1, 70)
  expect [2, 27, 28, 29].map(day => Forecast(day, meter, 10, 1).spare_today()) == [5, 5, 10, 10]
}

test "what can be spared by a day of this period is the sum of what each day spares" (
  per_day: Small,
  allowance: Small,
  used: Small,
  period_days: Period,
) {
  var meter = divide_cap(allowance, period_days, 0).school
  _ = meter.charge(1, used)
  forecast = Forecast(1, meter, per_day, 1)
  for day in 1..=period_days {
    expect meter.charge(day, Forecast(day, meter, per_day, 1).spare_today())
    expect forecast.spare_by(day) == forecast.left - meter.left(day)
  }
}
