// The school's record of what's in a parcel.
import bitset { BitSet }
import ./lessons { Bundle, Day, LessonId, Revision, has_each_lesson_once, has_piece }

// The pieces from `from` up to but not including `to`. A BitSet takes room for all of the pieces
// before its last, which is too much when one lesson is spread over many drives.
data Run { from: Size, to: Size }

spec fn covers(runs: [Run], piece: Int) -> Bool {
  any run in runs { run.from <= piece < run.to }
}

pub fn add_runs(edit pieces: BitSet, runs: [Run]) {
  claim every piece: Int {
    pieces.has(piece) == ((old pieces).has(piece) or covers(runs, piece))
  }

  for at, run in runs {
    invariant every piece: Int {
      pieces.has(piece) == ((old pieces).has(piece) or covers(runs[..at], piece))
    }

    _ = pieces.add_range(run.from, run.to)
  }
}

fn runs_of(pieces: [Size]) -> List<Run> {
  claim every piece: Int {
    covers(result, piece) == any each in pieces { each == piece }
  }

  var runs = List<Run>()
  for piece in pieces {
    invariant every run in runs { run.from < run.to }

    if edit runs.last() is some(run) and run.to == piece {
      run.to += 1
    } else {
      runs.push(Run { from: piece, to: piece + 1 })
    }
  }

  runs
}

type Contents = Map<(LessonId, Revision), List<Run>>

pub fn contents_of(bundles: [Bundle]) -> Contents {
  proved require has_each_lesson_once(bundles)
  claim every lesson: LessonId, revision: Revision, piece: Int {
    (result.get((lesson, revision)) is some(runs) and covers(runs, piece))
      == has_piece(bundles, lesson, revision, piece)
  }

  Map.of(bundles, each => ((each.lesson, each.revision), runs_of(each.pieces)))
}

// A parcel that the school is still counting on.
pub data Manifest {
  drive: Int,
  expected_by: Day,
  back_by: Day,
  contents: Contents,
  backups: Set<LessonId>,
}

pub spec fn Manifest.carries(self, lesson: LessonId, revision: Revision, piece: Int) -> Bool {
  @contents.get((lesson, revision)) is some(runs) and covers(runs, piece)
}

pub spec fn is_in_post(
  manifests: [Manifest],
  lesson: LessonId,
  revision: Revision,
  piece: Int,
) -> Bool {
  any manifest in manifests { manifest.carries(lesson, revision, piece) }
}
