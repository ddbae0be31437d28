// A family's account of what it has, which is all that the school ever learns about its computer.
// Each one is complete in itself, so it doesn't matter how many earlier ones were lost.
import bitset { BitSet }
import ./lessons { Day, LessonId, Revision }

// What a family has of the newest revision that it has seen.
pub type Stock = whole(Revision) | partial(Revision, BitSet)

pub data Inventory { written: Day = 0, lessons: Map<LessonId, Stock> = Map() }

const header_bytes = 32
const lesson_bytes = 8

// A lesson that's still arriving takes a bit for each piece.
fn partial_bytes(piece_count: Size) -> Int { lesson_bytes + piece_count.ceil_div(8) }

// Its size on the link.
pub fn Inventory.bytes(self) -> Size {
  var total = header_bytes
  for _, stock in @lessons {
    total += match stock {
      :whole(_) => lesson_bytes
      :partial(revision, _) => partial_bytes(revision.piece_count)
    }
  }

  total
}

// Takes the number of pieces in each lesson's largest revision.
pub fn largest_inventory_bytes(piece_counts: [Size]) -> Int {
  header_bytes + piece_counts.sum(count => partial_bytes(count))
}

// By this inventory, the family needs this piece to have this revision or a newer one.
pub spec fn Inventory.lacks(self, lesson: LessonId, revision: Revision, piece: Int) -> Bool {
  0 <= piece < revision.piece_count and match @lessons.get(lesson) {
    some(:whole(held)) => held.number < revision.number
    some(:partial(held, pieces)) => held != revision or not pieces.has(piece)
    none => true
  }
}

pub fn Inventory.missing(self, lesson: LessonId, revision: Revision) -> BitSet {
  claim every piece: Int { result.has(piece) == @lacks(lesson, revision, piece) }

  match @lessons.get(lesson) {
    some(:whole(held)) if held.number >= revision.number => BitSet.new()
    some(:partial(held, pieces)) if held == revision => pieces.complement(revision.piece_count)
    else => BitSet.new().complement(revision.piece_count)
  }
}

// A revision whose pieces were all lost on the way is listed too, but none of it was received.
pub spec fn Inventory.has_part_of(self, lesson: LessonId, revision: Revision) -> Bool {
  @lessons.get(lesson) is some(:partial(held, pieces))
    and held == revision
    and not pieces.is_empty()
}

// The revision of the lesson that's partly received, if it's older than `newest`.
pub fn Inventory.unfinished(self, lesson: LessonId, newest: Revision) -> Revision? {
  claim every revision: Revision {
    (result == revision) == (@has_part_of(lesson, revision) and revision.number < newest.number)
  }

  match @lessons.get(lesson) {
    some(:partial(held, pieces)) if held.number < newest.number and not pieces.is_empty() => held
    else => none
  }
}
