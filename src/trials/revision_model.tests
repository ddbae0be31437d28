// Compares the day on which each revision opens, on a faultless link, with a plain model.
import ../samples { link, term }
import ../simulation
import ./named_pieces { NamedLesson, Piece }
import ./sketches { LessonSketch, Speed, build_unit }

// What a family has of a lesson.
data Progress {
  named: NamedLesson,
  usable: List<Int?>,  // for each revision
  received: Set<Piece> = Set(),
  begun: Int? = none,  // the revision that the link last sent pieces for
}

fn Progress.new(named: NamedLesson) -> Progress {
  Progress { named, usable: List.filled(named.pieces.size, none) }
}

fn Progress.missing(self, revision: Int) -> List<Piece> {
  @named.pieces_outside(revision, @received)
}

fn Progress.newest_whole(self) -> Int? {
  @named.pieces.find_last_where(pieces => pieces.all(piece => @received.has(piece)))
}

// A slow model of a term with revisions, on a link with no losses, no drives and a cap to spare.
// Returns how each lesson stands at the end.
fn progress_by_model(sketches: [LessonSketch], per_day: Int) -> List<Progress> {
  var lessons = sketches.map(sketch => Progress(NamedLesson.of(sketch)))
  order = List
    .filled_by(lessons.size, at => at)
    .sorted_by(at => (lessons[at].named.due, lessons[at].named.published[0]))
  for today in 1..=90 {
    var saved = List<(Int, Int)>(), late = List<(Int, Int)>(), promised = 0
    for at in order {
      lesson = lessons[at]
      newest = lesson.named.newest(today) else continue
      lacking = lesson.missing(newest).size
      if lacking == 0 { continue }

      room = (lesson.named.due - today + 1) * per_day - promised
      if lacking <= room {
        saved.push((at, newest))
        promised += lacking
      } else if lesson.begun is some(older) and 0 < lesson.missing(older).size <= room {
        saved.push((at, older))
        promised += lesson.missing(older).size
      } else {
        late.push((at, newest))
      }
    }

    var left = per_day
    for (at, revision) in saved + late {
      if left == 0 { break }
      edit lesson = lessons[at]
      missing = lesson.missing(revision)
      lesson.received.extend(missing.first_items(left))
      left -= min(left, missing.size)
      lesson.begun = revision
      whole = lesson.newest_whole() else continue
      if lesson.usable[whole] is none { lesson.usable[whole] = today }
    }
  }

  lessons
}

test "each revision opens on the day that a plain model gives, and each piece is sent once" (
  lessons: [LessonSketch; 4],
  per_day: Speed,
) {
  units = lessons.map(lesson => build_unit(lesson))
  outcome = simulation.run(term(units, [samples.household(link(per_day))]))
  model = progress_by_model(lessons, per_day)
  for at, lesson in outcome.families[0].lessons {
    expect lesson.revisions.map(each => each.usable) == model[at].usable
    for first, revision in lesson.revisions {
      expect revision.by_link == model[at].received.count(piece => piece.0 == first)
    }
  }

  expect outcome.events.sum(event => if event.what is :link_sent(sent) { sent.pieces } else { 0 })
    == model.sum(lesson => lesson.received.size)
}
