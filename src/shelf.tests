const first = Revision { number: 1, piece_count: 2 }
const second = Revision { number: 2, piece_count: 2 }

test "pieces of different revisions don't add up to a lesson" {
  var shelf = Shelf {}
  shelf.store(first, [0])
  shelf.store(second, [1])
  shelf.store(second, [1])
  expect shelf.open is none
}

test "a late drive doesn't replace a newer lesson" {
  var shelf = Shelf {}
  shelf.store(second, [1, 0])
  shelf.store(first, [0, 1])
  expect shelf.open == second
}

test "an old revision fills in while a newer one is still arriving" {
  var shelf = Shelf {}
  shelf.store(second, [0])
  shelf.store(first, [0, 1])
  expect shelf.open == first

  shelf.store(second, [1])
  expect shelf.open == second
  expect shelf.held.keys() == [second]
}

type RevisionNumber = Int where 1 <= it <= 3
type PieceNumber = Int where 0 <= it <= 2

test "the open revision is the newest one that was delivered whole" (
  deliveries: List<(RevisionNumber, PieceNumber)>,
) {
  var shelf = Shelf {}, delivered = Set<(Int, Int)>()
  for (number, piece) in deliveries {
    shelf.store(Revision { number, piece_count: 3 }, [piece])
    delivered.add((number, piece))

    whole = [1, 2, 3].filter(each => [0, 1, 2].all(part => delivered.has((each, part))))
    expect shelf.open?.number == whole.max()
  }
}
