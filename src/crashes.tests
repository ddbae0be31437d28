import ./lessons { LessonId, Revision }

test "crashes that overlap are one longer crash" {
  crashes = [Span { from: 3, to: 4 }, Span { from: 2, to: 3 }]
  expect [1, 2, 3, 4, 5].map(day => power(crashes, day)) == [:on, :failing, :off, :off, :on]
}

test "a node restarts on the day after its crash, and only then" {
  crashes = [Span { from: 2, to: 2 }, Span { from: 4, to: 5 }]
  expect [1, 2, 3, 4, 5, 6, 7].filter(day => restarts(crashes, day)) == [3, 6]
}

test "a transfer that's cut short can stop at any piece before its end" {
  revision = Revision { number: 1, published: 1, piece_count: 9 }
  bundles = [
    Bundle { lesson: LessonId(0), revision, pieces: [4, 2] },
    Bundle { lesson: LessonId(1), revision, pieces: [7, 8] },
  ]

  var rng = random.new(1), seen = Set<List<(Int, Int)>>()
  for _ in 0..100 {
    done = cut_short(bundles, edit rng)
    expect done.all(bundle => not bundle.pieces.is_empty())
    seen.add(done.flat_map(bundle => {
      bundle.pieces.map(piece => (Int(bundle.lesson), Int(piece)))
    }))
  }

  expect seen.keys().sorted() == [[], [(0, 4)], [(0, 4), (0, 2)], [(0, 4), (0, 2), (1, 7)]]
}
