test "each part of a need still says what's true of its lesson" {
  first = Revision { number: 1, published: 1, piece_count: 2 }
  second = Revision { number: 2, published: 12, piece_count: 3 }
  need = Need {
    lesson: LessonId(4),
    revision: second,
    due: 9,
    is_update: true,
    pieces: BitSet.of([0, 1, 2]),
    in_post: BitSet.of([0, 1]),
    backed_up: BitSet.of([0]),
    older: Unfinished { revision: first, pieces: BitSet.of([1]) },
  }

  parts = [need.unposted(), need.unbacked(), need.fallback()].filter_map(part => part)
  expect parts.all(part => part.lesson == need.lesson and part.due == 9 and part.is_update)
  expect parts.map(part => part.revision) == [second, second, first]
  expect parts.map(part => part.pieces.list()) == [[2], [1, 2], [1]]
}
