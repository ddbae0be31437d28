// The rules that a family's computer follows: save whatever arrives, and check in once a day.
// All of its state is on its disk, and survives a crash.
import ./inventory { Inventory, Stock }
import ./lessons { Bundle, Day, LessonId, Revision }
import ./meter { Meter, only_spends }
import ./shelf { Shelf }

pub type Family { shelves: Map<LessonId, Shelf> = Map(), pub readonly meter: Meter }
  claim every method { only_spends(old @meter, @meter) }

pub fn Family.new(meter: Meter) -> Family { Family { meter } }

pub data Stored { new_pieces: Int, did_open: Bool }

pub fn Family.store(edit self, bundle: Bundle) -> Stored {
  edit shelf = @shelves.get_or_insert(bundle.lesson, Shelf())
  was_open = shelf.open
  had = count_held(shelf, bundle.revision)
  shelf.store(bundle.revision, bundle.pieces)
  Stored { new_pieces: count_held(shelf, bundle.revision) - had, did_open: shelf.open != was_open }
}

fn count_held(shelf: Shelf, revision: Revision) -> Int {
  if shelf.held.get(revision) is some(pieces) { pieces.count() } else { 0 }
}

pub fn Family.inventory(self, today: Day) -> Inventory {
  var lessons = Map<LessonId, Stock>()
  for lesson, shelf in @shelves {
    newest = shelf.held.keys().max_by(revision => revision.number) else continue
    lessons[lesson] = if shelf.open == newest {
      :whole(newest)
    } else {
      :partial(newest, shelf.held[newest])
    }
  }

  Inventory { written: today, lessons }
}

// Returns the inventory to send by the link, or none if the family's share of the cap is spent.
pub fn Family.check_in(edit self, today: Day) -> Inventory? {
  // Every byte that's sent has been paid for.
  claim if result is some(sent) {
    @meter.left(today) == (old @meter).left(today) - sent.bytes()
  } else {
    identical(self, old self)
  }

  inventory = @inventory(today)
  if @meter.charge(today, inventory.bytes()) { inventory } else { none }
}
