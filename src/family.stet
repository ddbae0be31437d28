// The rules that a family's computer follows: save whatever arrives, and check in once a day.
// All of its state is on its disk, and survives a crash.
import bitset { BitSet }
import ./history { History }
import ./inventory { Inventory, Stock }
import ./lessons { Bundle, Day, LessonId, Revision }
import ./meter { Meter, only_spends }
import ./shelf { Shelf, counts_for, holds, is_newer, number_of }

pub type Family { shelves: Map<LessonId, Shelf> = Map(), pub readonly meter: Meter }
  claim every method { only_spends(old @meter, @meter) }
  // A child never goes back to an older lesson.
  claim every method {
    every lesson: LessonId {
      @open(lesson) == (old self).open(lesson)
        or @open(lesson) is some(now) and is_newer(now, (old self).open(lesson))
    }
  }

pub fn Family.new(meter: Meter) -> Family {
  claim identical(result.meter, meter)
  claim every lesson: LessonId { result.open(lesson) is none }
  claim every lesson: LessonId, number: Int, piece: Size { not result.holds(lesson, number, piece) }

  Family { meter }
}

// The revision in which a child can open the lesson.
pub spec fn Family.open(self, lesson: LessonId) -> Revision? {
  if @shelves.get(lesson) is some(saved) { saved.open } else { none }
}

pub spec fn Family.holds(self, lesson: LessonId, number: Int, piece: Int) -> Bool {
  @shelves.get(lesson) is some(saved) and holds(saved.held, number, piece)
}

// By this history of the lesson, the piece is here, whichever revision it came for.
spec fn Family.has_for(self, lesson: LessonId, history: History, number: Int, piece: Int) -> Bool {
  @shelves.get(lesson) is some(saved) and counts_for(saved.held, history, number, piece)
}

// The piece of that revision was here already, or else it's in the bundle.
spec fn Family.has_with(self, bundle: Bundle, history: History, number: Int, piece: Size) -> Bool {
  @has_for(bundle.lesson, history, number, piece)
    or bundle.pieces.has(piece) and history.shares(bundle.revision.number, number, piece)
}

// The revision is newer than what's open, and the bundle has every piece of it that isn't here yet.
spec fn Family.is_completed_by(self, bundle: Bundle, history: History, revision: Revision) -> Bool {
  is_newer(bundle.revision, @open(bundle.lesson))
    and is_newer(revision, @open(bundle.lesson))
    and every piece in 0..revision.piece_count {
      @has_with(bundle, history, revision.number, piece)
    }
}

// Since it was as `was`, it has opened the newest revision that the bundle completes, if there's
// one.
pub spec fn Family.has_opened_for(self, bundle: Bundle, was: Family) -> Bool {
  @shelves.get(bundle.lesson) is some(Shelf { open, history, .. })
    and history.revisions.size >= bundle.revision.number
    and (open == was.open(bundle.lesson)
      or open is some(now) and was.is_completed_by(bundle, history, now))
    and every revision in history.revisions {
      if was.is_completed_by(bundle, history, revision) { number_of(open) >= revision.number }
    }
}

// `new_pieces` are those of the bundle that were saved for the first time.
pub data Stored { new_pieces: BitSet, opened: Revision? }

// `revisions` are those of the bundle's lesson, up to its own.
pub fn Family.store(edit self, bundle: Bundle, revisions: [Revision]) -> Stored {
  require revisions.size == bundle.revision.number and revisions.last() == bundle.revision

  // A revision opens just when the bundle completes it and no newer one, and the result says so.
  claim @has_opened_for(bundle, old self)
  claim result.opened
    == if @open(bundle.lesson) == (old self).open(bundle.lesson) {
      none
    } else {
      @open(bundle.lesson)
    }

  // Newer material than what's open is saved for each revision that has it. No piece appears that
  // wasn't delivered, and none is lost of the revision that's then open, or of a newer one.
  claim if is_newer(bundle.revision, (old self).open(bundle.lesson)) {
    every number: Int, piece: Size {
      @holds(bundle.lesson, number, piece)
        == (number >= number_of(@open(bundle.lesson))
          and (old self).has_with(bundle, @shelves[bundle.lesson].history, number, piece))
    }
  }

  // A late bundle changes nothing, and no other lesson is touched.
  claim every other: LessonId {
    (other == bundle.lesson and is_newer(bundle.revision, (old self).open(other)))
      or identical(@shelves.get(other), (old @shelves).get(other))
  }

  edit shelf = @shelves.get_or_insert_by(bundle.lesson, () => Shelf())
  was_open = shelf.open
  new_pieces = shelf.store(revisions, bundle.pieces)
  Stored { new_pieces, opened: if shelf.open == was_open { none } else { shelf.open } }
}

// The history has every revision of the lesson that this computer knows of, and perhaps later ones.
spec fn Family.knows_start_of(self, lesson: LessonId, history: History) -> Bool {
  if @shelves.get(lesson) is some(saved) { saved.history.revisions.is_prefix_of(history.revisions) }
}

// The inventory shows just which pieces are missing from the newest revision of each lesson, kept
// or new, however many corrections have been published since anything arrived.
pub spec fn Family.is_described_by(self, inventory: Inventory) -> Bool {
  every lesson: LessonId, history: History {
    if @knows_start_of(lesson, history) and history.revisions.last() is some(newest) {
      every piece in 0..newest.piece_count {
        inventory.lacks(lesson, history, newest, piece)
          == not @has_for(lesson, history, newest.number, piece)
      }
    }
  }
}

spec fn shows_newest(stock: Stock?, shelf: Shelf) -> Bool {
  match stock {
    some(:whole(newest)) => shelf.open == newest and shelf.history.revisions.last() == newest
    some(:partial(newest, pieces)) =>
      shelf.history.revisions.last() == newest and identical(pieces, shelf.held[newest.number - 1])
    none => shelf.held.is_empty()
  }
}

pub fn Family.inventory(self, today: Day) -> Inventory {
  claim result.written == today and @is_described_by(result)

  var lessons = Map<LessonId, Stock>()
  lessons.reserve(@shelves.size)
  for lesson, shelf in @shelves {
    invariant every each: LessonId {
      if @shelves.get(each) is some(saved) and not _rest.has(each) {
        shows_newest(lessons.get(each), saved)
      } else {
        not lessons.has(each)
      }
    }

    newest = shelf.history.revisions.last() else continue
    lessons[lesson] = if shelf.open == newest {
      :whole(newest)
    } else {
      :partial(newest, shelf.held[newest.number - 1])
    }
  }

  Inventory { written: today, lessons }
}

// Returns the inventory to send by the link, or none if the family's share of the cap is spent.
pub fn Family.check_in(edit self, today: Day) -> Inventory? {
  // Every byte that's sent has been paid for.
  claim if result is some(sent) {
    @meter.left(today) == (old @meter).left(today) - sent.bytes()
  } else {
    identical(self, old self)
  }

  // It tells the truth, and is sent whenever it can be paid for.
  claim if result is some(sent) { sent.written == today and (old self).is_described_by(sent) }
  claim (result is not none) == ((old self).inventory(today).bytes() <= (old @meter).left(today))
  claim identical(@shelves, old @shelves)

  inventory = @inventory(today)
  if @meter.charge(today, inventory.bytes()) { inventory } else { none }
}
