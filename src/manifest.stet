// The school's record of what's in a parcel.
import bitset { BitSet }
import ./history { History }
import ./lessons { Bundle, Day, LessonId, Revision, has_each_lesson_once, has_piece }

// The pieces from `from` up to but not including `to`. A BitSet takes room for all of the pieces
// before its last, which is too much when one lesson is spread over many drives.
pub data Run { from: Size, to: Size }

spec fn covers(runs: [Run], piece: Int) -> Bool {
  any run in runs { run.from <= piece < run.to }
}

// Adds the pieces of the runs that come before `end`.
pub fn add_runs(edit pieces: BitSet, runs: [Run], end: Size) {
  claim every piece: Int {
    pieces.has(piece) == ((old pieces).has(piece) or covers(runs, piece) and piece < end)
  }

  for at, run in runs {
    invariant every piece: Int {
      pieces.has(piece) == ((old pieces).has(piece) or covers(runs[..at], piece) and piece < end)
    }

    if run.from < end { _ = pieces.add_range(run.from, min(run.to, end)) }
  }
}

fn runs_of(pieces: [Size]) -> List<Run> {
  claim every piece: Int {
    covers(result, piece) == any each in pieces { each == piece }
  }

  var runs = List<Run>()
  for piece in pieces {
    invariant every run in runs { run.from < run.to }

    if edit runs.last() is some(run) and run.to == piece {
      run.to += 1
    } else {
      runs.push(Run { from: piece, to: piece + 1 })
    }
  }

  runs
}

// A parcel's pieces of one lesson, and the revision that they were mailed for.
pub data Carried { revision: Revision, runs: List<Run> }

type Contents = Map<LessonId, Carried>

pub fn contents_of(bundles: [Bundle]) -> Contents {
  proved require has_each_lesson_once(bundles)
  claim every lesson: LessonId, revision: Revision, piece: Int {
    (result.get(lesson) is some(carried)
        and carried.revision == revision
        and covers(carried.runs, piece))
      == has_piece(bundles, lesson, revision, piece)
  }

  Map.of(
    bundles,
    each => (each.lesson, Carried { revision: each.revision, runs: runs_of(each.pieces) }),
  )
}

// A parcel that the school is still counting on.
pub data Manifest {
  drive: Int,
  expected_by: Day,
  back_by: Day,
  contents: Contents,
  backups: Set<LessonId>,
}

// The piece was mailed for this very revision.
pub spec fn Manifest.carries(self, lesson: LessonId, revision: Revision, piece: Int) -> Bool {
  @contents.get(lesson) is some(carried)
    and carried.revision == revision
    and covers(carried.runs, piece)
}

// The parcel has this piece of the revision, whichever revision it was mailed for.
pub spec fn Manifest.brings(
  self,
  lesson: LessonId,
  history: History,
  revision: Revision,
  piece: Int,
) -> Bool {
  piece < revision.piece_count
    and @contents.get(lesson) is some(carried)
    and covers(carried.runs, piece)
    and history.shares(carried.revision.number, revision.number, piece)
}
