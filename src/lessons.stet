// The words that every node uses for lessons, their pieces and the calendar.

// The first day of a simulation is day 1.
pub type Day = Int

pub type LessonId = distinct Int

// One version of a lesson, cut into pieces that are numbered from 0. A higher number is newer.
// Revisions share no pieces.
pub data Revision { number: Int, piece_count: Size }

// Some pieces of one revision, as they travel by either route.
pub data Bundle { lesson: LessonId, revision: Revision, pieces: List<Size> }
