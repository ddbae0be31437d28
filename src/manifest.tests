test "runs hold exactly the pieces that they were made from" (pieces: List<u8>) {
  numbers = pieces.map(piece => Size(piece))
  expect runs_of(numbers)
      .flat_map(run => List.filled_by(run.to - run.from, at => Size(run.from + at)))
    == numbers
}
