// The words that every node uses for lessons, their pieces and the calendar.

// The first day of a simulation is day 1.
pub type Day = Int

pub type LessonId = distinct Int

// One version of a lesson, cut into pieces that are numbered from 0. A higher number is newer.
// Its first `kept` pieces are those of the revision just before. If it keeps any, it's a
// correction.
pub data Revision { number: Int, published: Day, piece_count: Size, kept: Size = 0 }
  where kept < piece_count

// The number of new pieces in a correction, or none for an ordinary revision.
pub fn Revision.changed(self) -> Int? {
  if @kept > 0 { @piece_count - @kept } else { none }
}

// Some pieces of one revision, as they travel by either route.
pub data Bundle { lesson: LessonId, revision: Revision, pieces: List<Size> }

pub spec fn piece_total(bundles: [Bundle]) -> Int { bundles.sum(bundle => bundle.pieces.size) }

pub spec fn has_piece(bundles: [Bundle], lesson: LessonId, revision: Revision, piece: Int) -> Bool {
  any bundle in bundles {
    bundle.lesson == lesson
      and bundle.revision == revision
      and any each in bundle.pieces { each == piece }
  }
}

pub spec fn has_each_lesson_once(bundles: [Bundle]) -> Bool {
  every later in 0..bundles.size {
    every earlier in 0..later { bundles[earlier].lesson != bundles[later].lesson }
  }
}

// These two ranges keep a number of bytes times a number of days inside an Int.
pub const max_bytes = 100_000_000_000_000
pub const max_days = 10_000

pub type ByteCount = Int where 0 <= it <= max_bytes
pub type DayCount = Int where 1 <= it <= max_days
