import ./sample_needs { LinkSketch, NeedSketch, PieceCount, are_deliverable, needs_of }

// A slow model of the two rounds, which tries each choice against the whole calendar. `older` has
// the number of pieces that each lesson lacks of an older revision, or 0 if it has none. Returns
// the lesson, the revision and the number of pieces of each choice, in the order that they go.
fn chosen_by_model(
  lessons: [NeedSketch],
  older: [PieceCount],
  terms: LinkSketch,
) -> List<(Int, Int, Int)> {
  order = List.filled_by(lessons.size, at => at).sorted_by(at => lessons[at].due)
  var counts = List.filled(lessons.size, 0), saved = List<(Int, Int)>()
  for at in order {
    for (revision, count) in [(1, lessons[at].posted_late + lessons[at].unposted), (0, older[at])] {
      counts[at] = count
      if are_deliverable(counts, lessons, terms) {
        saved.push((at, revision))
        break
      }

      counts[at] = 0
    }
  }

  for (at, revision) in saved {
    if revision == 0 { continue }
    counts[at] += lessons[at].backed_up
    if not are_deliverable(counts, lessons, terms) { counts[at] -= lessons[at].backed_up }
  }

  saved.map(((at, revision)) => (at, revision, counts[at])).filter(choice => choice.2 > 0)
}

test "the link chooses what a plain model of its two rounds does" (
  lessons: [NeedSketch; 5],
  older: [PieceCount; 5],
  terms: LinkSketch,
) {
  forecast = terms.first_day()
  chosen = keep_backups(triage(needs_of(lessons, older), forecast).in_time, forecast)
  expect chosen.map(each => (Int(each.lesson), each.revision.number, Int(each.size())))
    == chosen_by_model(lessons, older, terms)
}
