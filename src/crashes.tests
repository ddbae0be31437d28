test "crashes that overlap are one longer crash" {
  crashes = [Span { from: 3, to: 4 }, Span { from: 2, to: 3 }]
  expect [1, 2, 3, 4, 5].map(day => power(crashes, day)) == [:on, :failing, :off, :off, :on]
}
