// How many pieces a link can still carry, if it runs at full speed and loses nothing.
import ./lessons { ByteCount, Day, DayCount }
import ./meter { Meter }

// Every amount here is a number of pieces.
pub data Forecast {
  today: Day,
  per_day: Size,
  left: Size,  // of this billing period's allowance
  period_end: Day,
  per_period: Size,
  period_days: DayCount,
} where today <= period_end

spec fn is_most_that_fit(pieces: Int, piece_bytes: Int, bytes: Int) -> Bool {
  pieces * piece_bytes <= bytes < (pieces + 1) * piece_bytes
}

pub fn Forecast.new(
  today: Day,
  meter: Meter,
  bytes_per_day: ByteCount,
  piece_bytes: Int,
) -> Forecast {
  require piece_bytes >= 1
  claim result.today == today and result.period_days == meter.period_days
  claim result.period_end % meter.period_days == 0 and result.period_end < today + meter.period_days
  claim is_most_that_fit(result.per_day, piece_bytes, bytes_per_day)
  claim is_most_that_fit(result.left, piece_bytes, meter.left(today))
  claim is_most_that_fit(result.per_period, piece_bytes, meter.allowance)

  Forecast {
    today,
    per_day: bytes_per_day / piece_bytes,
    left: meter.left(today) / piece_bytes,
    period_end: meter.period_end(today),
    per_period: meter.allowance / piece_bytes,
    period_days: meter.period_days,
  }
}

pub fn Forecast.pieces_today(self) -> Size { min(@per_day, @left) }

// Runs the link a day at a time. It starts with `left` of its allowance, which renews after
// `days_to_renewal`.
spec fn Forecast.carried(self, days: Int, left: Int, days_to_renewal: Int) -> Int {
  if days <= 0 { return 0 }

  sent = min(@per_day, left)
  if days_to_renewal > 1 {
    sent + @carried(days - 1, left - sent, days_to_renewal - 1)
  } else {
    sent + @carried(days - 1, @per_period, @period_days)
  }
}

// Counts from this morning to the end of `day`.
pub fn Forecast.pieces_by(self, day: Day) -> Int {
  claim result == @carried(day - @today + 1, @left, @period_end - @today + 1)
  claim if result > 0 and day <= @period_end { @pieces_today() > 0 }

  if day < @today { return 0 }

  this_period = min(@left, @per_day * (min(day, @period_end) - @today + 1))
  later_days = max(day - @period_end, 0)
  whole_periods = (later_days / @period_days) * min(@per_period, @per_day * @period_days)
  last_period = min(@per_period, @per_day * (later_days % @period_days))
  proof first_period(self, day - @today + 1, @left, @period_end - @today + 1)
  proof later_periods(self, later_days / @period_days, later_days % @period_days)
  this_period + whole_periods + last_period
}

proof fn first_period(link: Forecast, days: Int, left: Int, days_to_renewal: Int) {
  require days >= 0 and left >= 0 and days_to_renewal >= 1
  claim link.carried(days, left, days_to_renewal)
    == min(left, link.per_day * min(days, days_to_renewal))
      + link.carried(max(days - days_to_renewal, 0), link.per_period, link.period_days)

  if days > 0 and days_to_renewal > 1 {
    first_period(link, days - 1, left - min(link.per_day, left), days_to_renewal - 1)
  }
}

proof fn later_periods(link: Forecast, periods: Int, days: Int) {
  require periods >= 0 and 0 <= days < link.period_days
  claim link.carried(periods * link.period_days + days, link.per_period, link.period_days)
    == periods * min(link.per_period, link.per_day * link.period_days)
      + min(link.per_period, link.per_day * days)

  first_period(link, periods * link.period_days + days, link.per_period, link.period_days)
  if periods > 0 { later_periods(link, periods - 1, days) }
}

// A quarter of the allowance is kept for emergencies. That reserve is released just in time to be
// used before the period ends, so keeping it wastes nothing.
fn Forecast.reserve_after(self, day: Day) -> Int {
  min(@per_period / 4, @per_day * (@period_end - day))
}

// What can go today without touching the reserve.
pub fn Forecast.spare_today(self) -> Size {
  claim result <= @pieces_today()

  // The period's other days can still carry all that's held back today.
  claim result + @per_day * (@period_end - @today)
    >= min(@left, @per_day * (@period_end - @today + 1))

  min(@per_day, max(@left - @reserve_after(@today), 0))
}

// Like `pieces_by`, but without touching this period's reserve.
pub fn Forecast.spare_by(self, day: Day) -> Int {
  if day >= @period_end { return @pieces_by(day) }
  min(@pieces_by(day), max(@left - @reserve_after(day), 0))
}

// The same link, for plans that should leave room for losses and revisions.
pub fn Forecast.halved(self) -> Forecast {
  claim result.today == @today
    and result.period_end == @period_end
    and result.period_days == @period_days
  claim is_most_that_fit(result.per_day, 2, @per_day)
    and is_most_that_fit(result.left, 2, @left)
    and is_most_that_fit(result.per_period, 2, @per_period)

  Forecast { ..self, per_day: @per_day / 2, left: @left / 2, per_period: @per_period / 2 }
}
