import bitset { BitSet }
import ./sample_needs {
  LinkSketch, NeedSketch, backup, link, need, next_day, pieces_between, posted, summary, with_older,
}

test "the earliest lesson goes first, whatever the order of the list" {
  expect summary(for_link([need(1, 9, 8), need(2, 3, 4)], link(10))) == [(2, 4), (1, 6)]
  expect summary(for_link([need(1, 3, 8), need(2, 3, 4)], link(10))) == [(1, 8), (2, 2)]
  expect for_link([], link(10)).is_empty()
}

test "a lesson that can't be on time gives way to one that can" {
  expect summary(for_link([need(1, 2, 20), need(2, 9, 4)], link(10))) == [(1, 10)]
  expect summary(for_link([need(1, 2, 21), need(2, 9, 4)], link(10))) == [(2, 4), (1, 6)]
  expect summary(for_link([need(1, 0, 1), need(2, 9_999, 4)], link(10))) == [(2, 4), (1, 1)]
}

test "the cap can make a lesson hopeless, as the speed can" {
  expect summary(for_link([need(1, 20, 9), need(2, 25, 8)], link(10, left: 8))) == [(2, 8)]
}

test "the reserve is only for lessons that can be saved in this period" {
  nearly_spent = link(10, left: 252)
  expect summary(for_link([need(1, 30, 50)], nearly_spent)) == [(1, 10)]
  expect summary(for_link([need(1, 31, 50)], nearly_spent)) == [(1, 2)]
  expect summary(for_link([need(1, 0, 50)], nearly_spent)) == [(1, 2)]
  expect summary(for_link([need(1, 0, 50), need(2, 5, 3)], nearly_spent)) == [(2, 3)]
}

test "the link races a late parcel only if it can win" {
  racing = for_link([posted(need(1, 0, 4), [0, 1, 2], 3)], link(2))
  expect racing.map(bundle => bundle.pieces) == [[3, 0]]

  waiting = for_link([posted(need(1, 0, 4), [0, 1, 2], 2)], link(2))
  expect waiting.map(bundle => bundle.pieces) == [[3]]
}

test "the link doesn't race a parcel that it could only beat with nothing else to send" {
  late = posted(need(3, 0, 2), [0, 1], 2)
  expect summary(for_link([need(1, 9, 3), late], link(5))) == [(1, 3), (3, 2)]
  expect summary(for_link([need(1, 9, 4), late], link(5))) == [(1, 4)]
  expect summary(for_link([need(1, 9, 2), need(2, 0, 2), late], link(5))) == [(1, 2), (2, 2)]
}

test "the link relies on a parcel that it's backing up only once it can't do without it" {
  split = Need { ..posted(need(2, 3, 5), [0, 1, 2], 3), backed_up: BitSet.of([0, 1]) }
  later = need(3, 20, 10)
  expect for_link([split, later], link(5))[0].pieces == [3, 4, 0, 1, 2]

  // After the first lesson, there's room for three of its five pieces, and then for only two.
  due_today = Need { ..split, due: 1 }
  expect for_link([need(1, 1, 2), due_today, later], link(5))[1].pieces == [3, 4, 2]
  expect summary(for_link([need(1, 1, 3), due_today, later], link(5))) == [(1, 3), (3, 2)]
}

test "a backup is kept whole or not at all, and the earliest has first call on the room" {
  backups = [backup(1, 1, 6), backup(2, 1, 3)]
  expect summary(for_link(backups + [need(3, 2, 11)], link(10))) == [(1, 6), (2, 3), (3, 1)]
  expect summary(for_link(backups + [need(3, 2, 12)], link(10))) == [(1, 6), (3, 4)]
  expect summary(for_link(backups + [need(3, 2, 15)], link(10))) == [(2, 3), (3, 7)]
  expect summary(for_link(backups + [need(3, 2, 18)], link(10))) == [(3, 10)]
}

test "room to spare after an older revision goes to other late lessons, and not to the newest" {
  outdated = with_older(need(1, 2, 50), 3)
  expect summary(for_link([outdated], link(10))) == [(1, 3)]
  expect summary(for_link([outdated, need(2, 3, 50)], link(10))) == [(1, 3), (2, 7)]
}

test "an older revision may use the reserve, and goes before a backup that it leaves no room for" {
  expect summary(for_link([with_older(need(1, 2, 50), 8)], link(10, left: 252))) == [(1, 8)]
  expect summary(for_link([backup(1, 1, 5), with_older(need(2, 2, 50), 16)], link(10))) == [(2, 10)]
}

// Runs a link that loses nothing, and says which lessons are on time if their parcels are.
fn lessons_on_time(lessons: [NeedSketch], terms: LinkSketch) -> List<Bool> {
  var held = lessons.map(_ => BitSet.new()), forecast = terms.first_day()
  var on_time = lessons.map(lesson => lesson.size() == lesson.backed_up)
  for today in 1..=9 {
    needs = List.filled_by(lessons.size, at => lessons[at].need(at, held[at]))
    bundles = for_link(needs.filter_map(each => each), forecast)
    for bundle in bundles { held[Int(bundle.lesson)].add_all(BitSet.of(bundle.pieces)) }
    for at, lesson in lessons {
      if lesson.due == today {
        held[at].add_all(pieces_between(0, lesson.backed_up))
        on_time[at] = held[at].count() == lesson.size()
      }
    }

    forecast = next_day(forecast, bundles.sum(bundle => bundle.pieces.size))
  }

  on_time
}

test "the same lessons are on time with backups as without, if no parcel fails" (
  lessons: [NeedSketch; 4],
  terms: LinkSketch,
) {
  left_to_post = lessons.map(lesson => NeedSketch { ..lesson, backed_up: 0 })
  expect lessons_on_time(lessons, terms) == lessons_on_time(left_to_post, terms)
}
