// Compares the lessons that a link brings on time with a plain model.
import ../samples { link, term, unit }
import ../simulation
import ./sketches { Pieces, Speed, When }

// A slow model of the rescue rule, on a link that loses nothing: go through the lessons earliest
// first, and keep each one whose pieces can still be given days before its unit.
fn saved_by_model(lessons: [(When, Pieces)], per_day: Int, cap: Int) -> List<Bool> {
  var slots = List<Int>()
  for day in 1..=40 {
    for _ in 0..per_day {
      if slots.count(slot => (slot <= 30) == (day <= 30)) < cap { slots.push(day) }
    }
  }

  var saved = List.filled(lessons.size, false), used = 0
  for starts in 1..=40 {
    for at, (unit_starts, size) in lessons {
      if unit_starts == starts and slots.get(used + size - 1) is some(day) and day < starts {
        saved[at] = true
        used += size
      }
    }
  }

  saved
}

test "the lessons that are on time are those that a plain model saves" (
  lessons: [(When, Pieces); 5],
  per_day: Speed,
  cap: Pieces,
) {
  units = lessons.map(((starts, size)) => unit(starts, size))
  outcome = simulation.run(term(units, [samples.household(link(per_day, cap * 2))]))
  on_time = outcome.families[0].lessons.map(lesson => lesson.verdict(90) is :on_time)
  expect on_time == saved_by_model(lessons, per_day, cap * 2)
}
