// A family's account of what it has, which is all that the school ever learns about its computer.
// Each one is complete in itself, so it doesn't matter how many earlier ones were lost.
import bitset { BitSet }
import ./history { History }
import ./lessons { Day, LessonId, Revision }

// What a family has of the newest revision that anything has arrived for, kept pieces included.
pub type Stock = whole(Revision) | partial(Revision, BitSet)

pub data Inventory { written: Day = 0, lessons: Map<LessonId, Stock> = Map() }

const header_bytes = 32
const lesson_bytes = 8

// A lesson that's still arriving takes a bit for each piece.
fn partial_bytes(piece_count: Size) -> Int { lesson_bytes + piece_count.ceil_div(8) }

// Its size on the link.
pub fn Inventory.bytes(self) -> Size {
  var total = header_bytes
  for _, stock in @lessons {
    total += match stock {
      :whole(_) => lesson_bytes
      :partial(revision, _) => partial_bytes(revision.piece_count)
    }
  }

  total
}

// Takes the number of pieces in each lesson's largest revision.
pub fn largest_inventory_bytes(piece_counts: [Size]) -> Int {
  header_bytes + piece_counts.sum(count => partial_bytes(count))
}

// By this inventory, the family needs this piece to have this revision or a newer one. `history` is
// the lesson's, and says which pieces of the revision that's named count for this one.
pub spec fn Inventory.lacks(
  self,
  lesson: LessonId,
  history: History,
  revision: Revision,
  piece: Int,
) -> Bool {
  0 <= piece < revision.piece_count and match @lessons.get(lesson) {
    some(:whole(held)) =>
      held.number < revision.number and not history.shares(held.number, revision.number, piece)
    some(:partial(held, pieces)) =>
      not (pieces.has(piece) and history.shares(held.number, revision.number, piece))
    none => true
  }
}

pub fn Inventory.missing(self, lesson: LessonId, history: History, revision: Revision) -> BitSet {
  claim every piece: Int {
    result.has(piece) == @lacks(lesson, history, revision, piece)
  }

  var (missing, shared) = match @lessons.get(lesson) {
    some(:whole(held)) if held.number >= revision.number => return BitSet.new()
    some(:whole(held)) => (BitSet.new(), history.shared_count(held.number, revision))
    some(:partial(held, pieces)) =>
      (pieces.complement(revision.piece_count), history.shared_count(held.number, revision))
    none => return BitSet.new().complement(revision.piece_count)
  }

  _ = missing.add_range(shared, revision.piece_count)
  missing
}

// A revision whose pieces were all lost on the way is listed too, but has only those that it kept.
pub spec fn Inventory.has_part_of(self, lesson: LessonId, revision: Revision) -> Bool {
  @lessons.get(lesson) is some(:partial(held, pieces))
    and held == revision
    and not pieces.is_empty()
}

// The revision of the lesson that's partly received, if it's older than `newest`.
pub fn Inventory.unfinished(self, lesson: LessonId, newest: Revision) -> Revision? {
  claim every revision: Revision {
    (result == revision) == (@has_part_of(lesson, revision) and revision.number < newest.number)
  }

  match @lessons.get(lesson) {
    some(:partial(held, pieces)) if held.number < newest.number and not pieces.is_empty() => held
    else => none
  }
}
