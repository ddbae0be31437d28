const first = Revision { number: 1, published: 1, piece_count: 2 }
const second = Revision { number: 2, published: 2, piece_count: 2 }

test "pieces of different revisions don't add up to a lesson" {
  var shelf = Shelf {}
  _ = shelf.store([first], [0])
  _ = shelf.store([first, second], [1])
  _ = shelf.store([first, second], [1])
  expect shelf.open is none
}

test "a late drive doesn't replace a newer lesson" {
  var shelf = Shelf {}
  _ = shelf.store([first, second], [1, 0])
  _ = shelf.store([first], [0, 1])
  expect shelf.open == second
}

test "an old revision fills in while a newer one is still arriving" {
  var shelf = Shelf {}
  _ = shelf.store([first, second], [0])
  _ = shelf.store([first], [0, 1])
  expect shelf.open == first

  _ = shelf.store([first, second], [1])
  expect shelf.open == second
  expect shelf.held.map(pieces => pieces.list()) == [[], [0, 1]]
}

type RevisionNumber = Int where 1 <= it <= 3
type PieceNumber = Int where 0 <= it <= 2

test "the open revision is the newest one that was delivered whole" (
  deliveries: List<(RevisionNumber, PieceNumber)>,
) {
  var shelf = Shelf {}, delivered = Set<(Int, Int)>()
  for (number, piece) in deliveries {
    _ = shelf.store(
      List.filled_by(number, at => Revision { number: at + 1, published: at + 1, piece_count: 3 }),
      [piece],
    )
    delivered.add((number, piece))

    whole = [1, 2, 3].filter(each => [0, 1, 2].all(part => delivered.has((each, part))))
    expect shelf.open?.number == whole.max()
  }
}

const correction = Revision { number: 2, published: 2, piece_count: 2, kept: 1 }

test "a piece that a correction replaced doesn't stand in for its new one" {
  var shelf = Shelf {}
  _ = shelf.store([first], [0, 1])
  expect shelf.store([first, correction], [0]).is_empty() and shelf.open == first
  expect shelf.store([first, correction], [1]).list() == [1] and shelf.open == correction
}

test "a correction whose new pieces came first opens with the revision that it corrects" {
  var shelf = Shelf {}
  _ = shelf.store([first, correction], [1])
  _ = shelf.store([first], [0, 1])
  expect shelf.open == correction
}

test "a revision that nothing was sent for opens if a correction's pieces complete it" {
  var shelf = Shelf {}
  _ = shelf.store([first, Revision { number: 2, published: 2, piece_count: 3, kept: 2 }], [0, 1])
  expect shelf.open == first
}

type Position = Int where 0 <= it <= 3
type Choice = Int where 0 <= it <= 4

test "with corrections too, the newest revision whose very pieces were all delivered is open" (
  sketches: [(Position, Position); 5],
  deliveries: List<(Choice, [Bool; 4])>,
) {
  // Here a piece is named by the revision that first had it, and its position.
  var revisions = List<Revision>(), names = List<List<(Int, Int)>>()
  for at, (wanted, more) in sketches {
    var own: List<(Int, Int)> = if at == 0 { [] } else { copy names[at - 1].first_items(wanted) }
    kept = own.size
    while own.size <= max(kept, more) { own.push((at, own.size)) }
    revisions.push(Revision { number: at + 1, published: at + 1, piece_count: own.size, kept })
    names.push(own)
  }

  var shelf = Shelf {}, delivered = Set<(Int, Int)>()
  for (at, is_sent) in deliveries {
    pieces = List.filled_by(names[at].size, piece => Size(piece)).filter(piece => is_sent[piece])
    is_wanted = at >= number_of(shelf.open)
    expect shelf.store(revisions[..=at], pieces).list()
      == pieces.filter(piece => is_wanted and not delivered.has(names[at][piece]))

    for piece in pieces { delivered.add(names[at][piece]) }
    expect shelf.open
      == revisions.last_where(each => names[each.number - 1].all(name => delivered.has(name)))
  }
}
