// Needs and links for the tests of the plans, written out or generated.
import bitset { BitSet }
import ../forecast { Forecast }
import ../lessons { Bundle, Day, LessonId, Revision }
import ../need { Need, Unfinished }
import ./ranking { Situation, drive_rank }

pub fn need(lesson: Int, due: Day, piece_count: Size, published: Day = 1) -> Need {
  Need {
    lesson: LessonId(lesson),
    revision: Revision { number: 1, published, piece_count },
    due,
    is_update: false,
    pieces: BitSet.new().complement(piece_count),
  }
}

// A link on day 1 of a 30-day period.
pub fn link(per_day: Size, left: Size = 1000) -> Forecast {
  Forecast { today: 1, per_day, left, period_end: 30, per_period: 1000, period_days: 30 }
}

// Returns each bundle's lesson and its number of pieces.
pub fn summary(bundles: [Bundle]) -> List<(Int, Int)> {
  bundles.map(bundle => (Int(bundle.lesson), Int(bundle.pieces.size)))
}

pub fn posted(take wanted: Need, pieces: [Size], post_arrives: Day) -> Need {
  Need { ..wanted, in_post: BitSet.of(pieces), post_arrives }
}

// A lesson that's all in a parcel, which should come on its last day.
pub fn backup(lesson: Int, due: Day, piece_count: Size) -> Need {
  whole = need(lesson, due, piece_count)
  Need { ..whole, in_post: whole.pieces, post_arrives: due, backed_up: whole.pieces }
}

// The family also lacks this many pieces of an older revision, which is numbered 0.
pub fn with_older(take newest: Need, missing: Size) -> Need {
  revision = Revision { number: 0, published: 0, piece_count: missing + 1 }
  Need { ..newest, older: Unfinished { revision, pieces: pieces_between(0, missing) } }
}

pub type PieceCount = Int where 0 <= it <= 6
pub type Soon = Int where 0 <= it <= 9
type Allowance = Int where 0 <= it <= 30
pub type Period = Int where 1 <= it <= 9

// A lesson's pieces are numbered in this order: those that a parcel should bring on time, those
// that one will bring too late, and those in no parcel.
pub data NeedSketch {
  due: Soon,
  backed_up: PieceCount,
  posted_late: PieceCount,
  unposted: PieceCount,
}

pub fn pieces_between(from: Size, to: Size) -> BitSet {
  var pieces = BitSet.new()
  _ = pieces.add_range(from, to)
  pieces
}

pub fn NeedSketch.size(self) -> Size { @backed_up + @posted_late + @unposted }

// What's left of the lesson once the family has the `held` pieces.
pub fn NeedSketch.need(self, lesson: Int, held: BitSet) -> Need? {
  pieces = held.complement(@size())
  if pieces.is_empty() { return none }

  var in_post = pieces_between(0, @backed_up + @posted_late)
  var backed_up = pieces_between(0, @backed_up)
  in_post.remove_all(held)
  backed_up.remove_all(held)
  post_arrives = if @posted_late > 0 { @due + 3 } else { @due }
  Need { ..need(lesson, @due, @size()), pieces, in_post, post_arrives, backed_up }
}

pub data LinkSketch {
  per_day: PieceCount,
  left: Allowance,
  per_period: Allowance,
  period_days: Period,
}

pub fn LinkSketch.first_day(self) -> Forecast {
  Forecast {
    today: 1,
    per_day: @per_day,
    left: min(@left, @per_period),
    period_end: @period_days,
    per_period: @per_period,
    period_days: @period_days,
  }
}

pub fn next_day(forecast: Forecast, sent: Size) -> Forecast {
  if forecast.today < forecast.period_end {
    return Forecast { ..forecast, today: forecast.today + 1, left: forecast.left - sent }
  }

  Forecast {
    ..forecast,
    today: forecast.today + 1,
    left: forecast.per_period,
    period_end: forecast.period_end + forecast.period_days,
  }
}

pub fn needs_of(lessons: [NeedSketch], older: [PieceCount]) -> List<Need> {
  var needs = List<Need>()
  for at, lesson in lessons {
    newest = lesson.need(at, BitSet.new()) else continue
    needs.push(if older[at] > 0 { with_older(newest, older[at]) } else { newest })
  }

  needs
}

// Would all these pieces be on time, if each lesson had this many to go by link?
pub fn are_deliverable(counts: [Int], lessons: [NeedSketch], terms: LinkSketch) -> Bool {
  var forecast = terms.first_day(), carried = 0
  for day in 0..=9 {
    if day > 0 {
      sent = min(forecast.per_day, forecast.left)
      carried += sent
      forecast = next_day(forecast, sent)
    }

    due = List.filled_by(counts.size, at => if lessons[at].due <= day { counts[at] } else { 0 })
    if due.sum() > carried { return false }
  }

  true
}

pub fn situation(needs: [Need], forecast: Forecast, arrives: Day) -> Situation {
  Situation { needs: copy needs, forecast, arrives }
}

// The day on which the first lesson that needs a drive is due.
pub fn winning_due_day(needs: [Need], forecast: Forecast, arrives: Day) -> Day? {
  drive_rank(situation(needs, forecast, arrives))?.due
}
