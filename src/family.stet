// The rules that a family's computer follows: save whatever arrives, and check in once a day.
// All of its state is on its disk, and survives a crash.
import ./inventory { Inventory, Stock }
import ./lessons { Bundle, Day, LessonId, Revision }
import ./meter { Meter, only_spends }
import ./shelf { Shelf, holds, is_newer }

pub type Family { shelves: Map<LessonId, Shelf> = Map(), pub readonly meter: Meter }
  claim every method { only_spends(old @meter, @meter) }
  // A child never goes back to an older lesson.
  claim every method {
    every lesson: LessonId {
      @open(lesson) == (old self).open(lesson)
        or @open(lesson) is some(now) and is_newer(now, (old self).open(lesson))
    }
  }

pub fn Family.new(meter: Meter) -> Family {
  claim identical(result.meter, meter)
  claim every lesson: LessonId { result.open(lesson) is none }
  claim every lesson: LessonId, revision: Revision, piece: Size {
    not result.holds(lesson, revision, piece)
  }

  Family { meter }
}

// The revision in which a child can open the lesson.
pub spec fn Family.open(self, lesson: LessonId) -> Revision? {
  if @shelves.get(lesson) is some(saved) { saved.open } else { none }
}

pub spec fn Family.holds(self, lesson: LessonId, revision: Revision, piece: Int) -> Bool {
  @shelves.get(lesson) is some(saved) and holds(saved.held, revision, piece)
}

// The bundle is newer than what's open, and has every piece of its revision that isn't here yet.
pub spec fn Family.is_completed_by(self, bundle: Bundle) -> Bool {
  is_newer(bundle.revision, @open(bundle.lesson))
    and every piece in 0..bundle.revision.piece_count {
      @holds(bundle.lesson, bundle.revision, piece) or bundle.pieces.has(piece)
    }
}

pub data Stored { new_pieces: Int, did_open: Bool }

pub fn Family.store(edit self, bundle: Bundle) -> Stored {
  // The lesson opens just when its last piece comes, and the result says so.
  claim result.did_open == (old self).is_completed_by(bundle)
  claim @open(bundle.lesson)
    == if result.did_open { some(bundle.revision) } else { (old self).open(bundle.lesson) }

  // Newer material than what's open is saved, and no piece appears that wasn't delivered.
  claim if is_newer(bundle.revision, (old self).open(bundle.lesson)) {
    every piece in bundle.pieces { @holds(bundle.lesson, bundle.revision, piece) }
  }

  claim every revision: Revision, piece: Size {
    if @holds(bundle.lesson, revision, piece) {
      (old self).holds(bundle.lesson, revision, piece)
        or (revision == bundle.revision and bundle.pieces.has(piece))
    }
  }

  // A late bundle removes no piece of anything as new, and no other lesson is touched.
  claim every revision: Revision, piece: Size {
    if revision.number >= bundle.revision.number
        and (old self).holds(bundle.lesson, revision, piece) {
      @holds(bundle.lesson, revision, piece)
    }
  }

  claim every other: LessonId {
    other == bundle.lesson or identical(@shelves.get(other), (old @shelves).get(other))
  }

  edit shelf = @shelves.get_or_insert(bundle.lesson, Shelf())
  was_open = shelf.open
  had = count_held(shelf, bundle.revision)
  shelf.store(bundle.revision, bundle.pieces)
  Stored { new_pieces: count_held(shelf, bundle.revision) - had, did_open: shelf.open != was_open }
}

fn count_held(shelf: Shelf, revision: Revision) -> Int {
  if shelf.held.get(revision) is some(pieces) { pieces.count() } else { 0 }
}

// Every other revision of the lesson that has reached this computer is older.
spec fn Family.has_only_older(self, lesson: LessonId, revision: Revision) -> Bool {
  if @shelves.get(lesson) is some(saved) {
    every other, _ in saved.held { other == revision or other.number < revision.number }
  }
}

// The inventory shows just which pieces are missing from the newest revision of each lesson.
pub spec fn Family.is_described_by(self, inventory: Inventory) -> Bool {
  every lesson: LessonId, revision: Revision {
    if @has_only_older(lesson, revision) {
      every piece in 0..revision.piece_count {
        inventory.lacks(lesson, revision, piece) == not @holds(lesson, revision, piece)
      }
    }
  }
}

spec fn shows_newest(stock: Stock?, shelf: Shelf) -> Bool {
  match stock {
    some(:whole(newest)) => shelf.open == newest and is_newest(newest, shelf)
    some(:partial(newest, pieces)) =>
      is_newest(newest, shelf) and identical(pieces, shelf.held[newest])
    none => shelf.held.is_empty()
  }
}

spec fn is_newest(revision: Revision, shelf: Shelf) -> Bool {
  shelf.held.has(revision) and every other, _ in shelf.held { other.number <= revision.number }
}

pub fn Family.inventory(self, today: Day) -> Inventory {
  claim result.written == today and @is_described_by(result)

  var lessons = Map<LessonId, Stock>()
  for lesson, shelf in @shelves {
    invariant every each: LessonId {
      if @shelves.get(each) is some(saved) and not _rest.has(each) {
        shows_newest(lessons.get(each), saved)
      } else {
        not lessons.has(each)
      }
    }

    newest = shelf.held.keys().max_by(revision => revision.number) else continue
    lessons[lesson] = if shelf.open == newest {
      :whole(newest)
    } else {
      :partial(newest, shelf.held[newest])
    }
  }

  Inventory { written: today, lessons }
}

// Returns the inventory to send by the link, or none if the family's share of the cap is spent.
pub fn Family.check_in(edit self, today: Day) -> Inventory? {
  // Every byte that's sent has been paid for.
  claim if result is some(sent) {
    @meter.left(today) == (old @meter).left(today) - sent.bytes()
  } else {
    identical(self, old self)
  }

  // It tells the truth, and is sent whenever it can be paid for.
  claim if result is some(sent) { sent.written == today and (old self).is_described_by(sent) }
  claim (result is not none) == ((old self).inventory(today).bytes() <= (old @meter).left(today))
  claim identical(@shelves, old @shelves)

  inventory = @inventory(today)
  if @meter.charge(today, inventory.bytes()) { inventory } else { none }
}
