// Simulated crashes. A node fails partway through the first day of a crash, and stays off until the
// end of its last day. What it had saved to its disk survives.
import random { Rng }
import ./lessons { Bundle, Day }
import ./scenario { Span }

pub type Power = on | failing | off

pub fn power(crashes: [Span], day: Day) -> Power {
  if not crashes.any(crash => crash.covers(day)) { return :on }
  if crashes.any(crash => crash.covers(day - 1)) { :off } else { :failing }
}

pub fn restarts(crashes: [Span], day: Day) -> Bool {
  power(crashes, day) is :on and power(crashes, day - 1) is not :on
}

// Returns the part of a transfer that was done before the power failed, which is never all of it.
pub fn cut_short(bundles: [Bundle], edit rng: Rng) -> List<Bundle> {
  var done = List<Bundle>()
  total = bundles.sum(bundle => bundle.pieces.size)
  if total == 0 { return done }

  var left = rng.below(total)
  for bundle in bundles {
    if left == 0 { break }
    pieces = bundle.pieces.first_items(left)
    done.push(Bundle { lesson: bundle.lesson, revision: bundle.revision, pieces: copy pieces })
    left -= pieces.size
  }

  done
}
