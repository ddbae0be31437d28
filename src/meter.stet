// Keeps a link within its cap.
//
// The two ends of a link can't agree on a running total, since messages get lost. So the cap is
// divided between them once, and each end pays from a meter of its own before it sends anything.
import ./lessons { ByteCount, Day, DayCount }

pub type Meter {
  pub readonly allowance: ByteCount,  // for each billing period
  pub readonly period_days: DayCount,
  pub readonly used: Map<Int, ByteCount> = Map(),  // by billing period
}
  claim every _, bytes in @used { bytes <= @allowance }

// Nothing that was spent has been forgotten, and the terms are the same.
pub spec fn only_spends(was: Meter, now: Meter) -> Bool {
  now.allowance == was.allowance and now.period_days == was.period_days and every period: Int {
    (now.used.get(period) else 0) >= (was.used.get(period) else 0)
  }
}

pub data Meters { school: Meter, family: Meter }

// Gives the family enough to check in every day, as far as the cap goes, and the school the rest.
pub fn divide_cap(cap: ByteCount, period_days: DayCount, check_in_bytes: ByteCount) -> Meters {
  claim result.school.allowance + result.family.allowance == cap
  claim result.school.period_days == period_days and result.family.period_days == period_days
  claim result.school.allowance == 0 or result.family.allowance == check_in_bytes * period_days

  for_family = min(cap, check_in_bytes * period_days)
  Meters {
    school: Meter { allowance: cap - for_family, period_days },
    family: Meter { allowance: for_family, period_days },
  }
}

// Billing periods are numbered from 1, and the first begins on day 1.
fn Meter.period(self, day: Day) -> Int {
  claim (result - 1) * @period_days < day <= result * @period_days

  day.ceil_div(@period_days)
}

pub fn Meter.period_end(self, day: Day) -> Day { @period(day) * @period_days }

pub fn Meter.left(self, day: Day) -> ByteCount { @allowance - (@used.get(@period(day)) else 0) }

// Returns false if the bytes don't fit, and then they mustn't be sent.
pub fn Meter.charge(edit self, day: Day, bytes: Size) -> Bool {
  claim result == (bytes <= (old self).left(day))
  claim if result { @left(day) == (old self).left(day) - bytes } else { identical(self, old self) }
  claim @allowance == old @allowance and @period_days == old @period_days
  claim every other: Int {
    other == @period(day) or @used.get(other) == (old @used).get(other)
  }

  if bytes > @left(day) { return false }
  period = @period(day)
  @used[period] = (@used.get(period) else 0) + bytes
  true
}
