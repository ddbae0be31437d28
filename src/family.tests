import ./inventory { largest_inventory_bytes }
import ./meter { divide_cap }

const maps = LessonId(0)
const first = Revision { number: 1, published: 1, piece_count: 2 }
const second = Revision { number: 2, published: 2, piece_count: 9 }

fn family_with(allowance: Size) -> Family { Family(divide_cap(allowance, 30, allowance).family) }

// Returns the pieces that were new, and the revision that opened.
fn Family.take_in(
  edit self,
  revisions: [Revision],
  take pieces: List<Size>,
) -> (List<Size>, Revision?) {
  stored =
    @store(Bundle { lesson: maps, revision: revisions[revisions.size - 1], pieces }, revisions)
  (stored.new_pieces.list(), stored.opened)
}

test "storing says what was new, and whether the lesson opened" {
  var family = family_with(0)
  expect family.take_in([first], [1]) == ([1], none)
  expect family.take_in([first], [0, 1]) == ([0], some(first))
  expect family.take_in([first], [0, 1]) == ([], none)
}

// What the inventory shows to be missing from the last of these revisions.
fn Family.reported_missing(self, revisions: [Revision]) -> BitSet {
  @inventory(1).missing(maps, History.of(revisions), revisions[revisions.size - 1])
}

test "an inventory says which pieces of the newest revision are missing" {
  var family = family_with(0)
  expect family.reported_missing([first]).list() == [0, 1]

  _ = family.take_in([first], [0, 1])
  expect family.reported_missing([first]).is_empty()
  expect family.reported_missing([first, second]).count() == 9

  _ = family.take_in([first, second], [0, 1, 2, 3, 5, 6, 7])
  expect family.reported_missing([first, second]).list() == [4, 8]
  expect family.inventory(1).bytes() == largest_inventory_bytes([9])
}

test "an inventory shows a correction's kept pieces, whenever they came, and is sized in full" {
  correction = Revision { ..second, kept: 2 }
  var family = family_with(0)
  _ = family.take_in([first], [1])
  _ = family.take_in([first, correction], [])
  expect family.reported_missing([first, correction]).list() == [0, 2, 3, 4, 5, 6, 7, 8]

  _ = family.take_in([first], [0])
  expect family.reported_missing([first, correction]).list() == [2, 3, 4, 5, 6, 7, 8]
  expect family.inventory(1).bytes() == largest_inventory_bytes([9])
}

test "check-ins stop when their share of the cap is spent, until the next period" {
  var family = family_with(64)
  expect family.check_in(1) is not none and family.check_in(2) is not none
  expect family.check_in(3) is none
  expect family.check_in(31)?.written == 31
}
