import ./inventory { largest_inventory_bytes }
import ./meter { divide_cap }

const maps = LessonId(0)
const first = Revision { number: 1, piece_count: 2 }
const second = Revision { number: 2, piece_count: 9 }

fn family_with(allowance: Size) -> Family { Family(divide_cap(allowance, 30, allowance).family) }

test "storing says what was new, and whether the lesson opened" {
  var family = family_with(0)
  expect family.store(Bundle { lesson: maps, revision: first, pieces: [1] })
    == Stored { new_pieces: 1, did_open: false }

  whole = Bundle { lesson: maps, revision: first, pieces: [0, 1] }
  expect family.store(whole) == Stored { new_pieces: 1, did_open: true }
  expect family.store(whole) == Stored { new_pieces: 0, did_open: false }
}

test "an inventory says which pieces of the newest revision are missing" {
  var family = family_with(0)
  expect family.inventory(1).missing(maps, first).list() == [0, 1]

  _ = family.store(Bundle { lesson: maps, revision: first, pieces: [0, 1] })
  expect family.inventory(1).missing(maps, first).is_empty()
  expect family.inventory(1).missing(maps, second).count() == 9

  _ = family.store(Bundle { lesson: maps, revision: second, pieces: [0, 1, 2, 3, 5, 6, 7] })
  expect family.inventory(1).missing(maps, second).list() == [4, 8]
  expect family.inventory(1).bytes() == largest_inventory_bytes([9])
}

test "check-ins stop when their share of the cap is spent, until the next period" {
  var family = family_with(64)
  expect family.check_in(1) is not none and family.check_in(2) is not none
  expect family.check_in(3) is none
  expect family.check_in(31)?.written == 31
}
