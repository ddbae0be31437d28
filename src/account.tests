import bitset { BitSet }
import ./inventory { Stock }
import ./meter { divide_cap }

const maps = LessonId(0)
const first = Revision { number: 1, piece_count: 4 }
const second = Revision { number: 2, piece_count: 4 }

// The link carries two pieces a day, and the family needs four.
fn account_with(due: Day, cap: ByteCount = 1000) -> Account {
  routes = Routes { piece_bytes: 10, link_bytes_per_day: 25 }
  var account = Account(routes, divide_cap(cap, 30, 0).school)
  account.assign(maps, Assignment { revision: first, due })
  account
}

fn holding(written: Day, pieces: [Size]) -> Inventory {
  Inventory { written, lessons: Map.of_pairs([(maps, Stock.partial(first, BitSet.of(pieces)))]) }
}

fn bundle(revision: Revision, take pieces: List<Size>) -> Bundle {
  Bundle { lesson: maps, revision, pieces }
}

test "a piece that the next check-in doesn't show is sent again" {
  var account = account_with(9)
  expect account.answer_check_in(1) == [bundle(first, [0, 1])]

  account.hear_check_in(holding(2, [1]))
  expect account.answer_check_in(2) == [bundle(first, [0, 2])]
  expect account.meter.left(2) == 960
}

test "a revision starts again from its first piece" {
  var account = account_with(9)
  account.hear_check_in(holding(2, [0, 1, 2]))
  account.assign(maps, Assignment { revision: second, due: 9 })
  expect account.answer_check_in(2) == [bundle(second, [0, 1])]
}

test "nothing is sent that the cap can't pay for" {
  var account = account_with(40, cap: 19)
  expect account.answer_check_in(1) == [bundle(first, [0])]
  expect account.answer_check_in(2).is_empty()
}
