// How many pieces a link can still carry, if it runs at full speed and loses nothing.
import ./lessons { ByteCount, Day, DayCount }
import ./meter { Meter }

// Every amount here is a number of pieces.
pub data Forecast {
  today: Day,
  per_day: Size,
  left: Size,  // of this billing period's allowance
  period_end: Day,
  per_period: Size,
  period_days: DayCount,
} where today <= period_end

pub fn Forecast.new(
  today: Day,
  meter: Meter,
  bytes_per_day: ByteCount,
  piece_bytes: Int,
) -> Forecast {
  require piece_bytes >= 1

  Forecast {
    today,
    per_day: bytes_per_day / piece_bytes,
    left: meter.left(today) / piece_bytes,
    period_end: meter.period_end(today),
    per_period: meter.allowance / piece_bytes,
    period_days: meter.period_days,
  }
}

pub fn Forecast.pieces_today(self) -> Size { min(@per_day, @left) }

// Counts from this morning to the end of `day`.
pub fn Forecast.pieces_by(self, day: Day) -> Int {
  claim if result > 0 and day <= @period_end { @pieces_today() > 0 }

  if day < @today { return 0 }

  this_period = min(@left, @per_day * (min(day, @period_end) - @today + 1))
  later_days = max(day - @period_end, 0)
  whole_periods = (later_days / @period_days) * min(@per_period, @per_day * @period_days)
  last_period = min(@per_period, @per_day * (later_days % @period_days))
  this_period + whole_periods + last_period
}

// What can go today while a quarter of the allowance is kept for emergencies. That reserve is
// released just in time to be used before the period ends, so keeping it wastes nothing.
pub fn Forecast.spare_today(self) -> Size {
  claim result <= @pieces_today()

  reserve = min(@per_period / 4, @per_day * (@period_end - @today))
  min(@per_day, max(@left - reserve, 0))
}

// The same link, for plans that should leave room for losses and revisions.
pub fn Forecast.halved(self) -> Forecast {
  Forecast { ..self, per_day: @per_day / 2, left: @left / 2, per_period: @per_period / 2 }
}
