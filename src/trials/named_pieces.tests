// A lesson as the models of revisions and of the mail see it, with a name for each piece.
import ./sketches { LessonSketch }

// A piece is named by the revision that first had it, and its position.
pub type Piece = (Int, Int)

// Each list has an item for each revision, and here those are numbered from 0.
pub data NamedLesson { due: Int, published: List<Int>, pieces: List<List<Piece>> }

pub fn NamedLesson.of(lesson: LessonSketch) -> NamedLesson {
  var published: List<Int> = [lesson.published]
  var names: List<List<Piece>> = [List.filled_by(lesson.size, piece => (0, piece))]
  for before, revision in lesson.revisions.filter_map(each => each) {
    published.push(published[before] + revision.gap)
    kept = revision.kept(names[before].size)
    names.push(List.filled_by(revision.size, piece => {
      if piece < kept { names[before][piece] } else { (before + 1, piece) }
    }))
  }

  NamedLesson { due: lesson.starts - 1, published, pieces: names }
}

pub fn NamedLesson.newest(self, today: Int) -> Int? {
  @published.find_last_where(day => day <= today)
}

// Returns the pieces of the revision that aren't in the set.
pub fn NamedLesson.pieces_outside(self, revision: Int, set: Set<Piece>) -> List<Piece> {
  @pieces[revision].filter(piece => not set.has(piece))
}
