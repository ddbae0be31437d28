// One family's simulated link. A message arrives on the day that it's sent, or not at all.
import random { Rng }
import ./lessons { Bundle, ByteCount, Day }
import ./scenario { Link }

pub type Satellite {
  terms: Link,
  piece_bytes: ByteCount,
  rng: Rng,
  // The provider's own count for each billing period, which doesn't rely on the nodes' meters.
  pub readonly billed: List<Int>,
}
  // This holds because `carry` checks every message, and panics.
  claim every bytes in @billed { bytes <= @terms.cap.bytes }

pub fn Satellite.new(terms: Link, piece_bytes: ByteCount, days: Int, take rng: Rng) -> Satellite {
  Satellite { terms, piece_bytes, rng, billed: List.filled(days.ceil_div(terms.period_days), 0) }
}

// Returns true if the message arrives. It's billed either way.
pub fn Satellite.carry(edit self, today: Day, bytes: Int) -> Bool {
  edit billed = @billed[(today - 1) / @terms.period_days]
  billed += bytes
  if billed > @terms.cap.bytes { panic("the nodes keep a link within its cap") }

  if @terms.outages.any(outage => outage.covers(today)) { return false }
  @rng.below(100) >= @terms.loss_percent
}

// Returns the pieces that arrive. Each is a message of its own.
pub fn Satellite.carry_pieces(edit self, today: Day, bundle: Bundle) -> Bundle {
  var arrived = List<Size>()
  for piece in bundle.pieces {
    if @carry(today, @piece_bytes) { arrived.push(piece) }
  }

  Bundle { lesson: bundle.lesson, revision: bundle.revision, pieces: arrived }
}
