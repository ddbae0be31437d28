// Compares generated terms with plain models of revisions and of the mail.
import ./samples { days_of, is_mailing, link, replacing_after, separate_terms, term, unit }
import ./scenario { Household, Link, Mail, Scenario, Span, no_link }
import ./simulation
import ./trials/sketches {
  Days, Few, LessonSketch, Pieces, Speed, Wait, When, build_unit, first_day_up, is_down, is_off,
  spans,
}

// In the models, a piece is named by the revision that first had it, and its position.
type Piece = (Int, Int)

// What a family has of a lesson in the model below. Each list has an item for each revision.
data Progress {
  due: Int,
  published: List<Int>,
  pieces: List<List<Piece>>,
  usable: List<Int?>,
  had: Set<Piece> = Set(),
  begun: Int? = none,
}

fn Progress.of(lesson: LessonSketch) -> Progress {
  var published: List<Int> = [lesson.published]
  var names: List<List<Piece>> = [List.filled_by(lesson.size, piece => (0, piece))]
  for before, revision in lesson.revisions.filter_map(each => each) {
    published.push(published[before] + revision.gap)
    kept = revision.kept(names[before].size)
    names.push(List.filled_by(revision.size, piece => {
      if piece < kept { names[before][piece] } else { (before + 1, piece) }
    }))
  }

  usable: List<Int?> = List.filled(names.size, none)
  Progress { due: lesson.starts - 1, published, pieces: names, usable }
}

fn Progress.missing(self, revision: Int) -> List<Piece> {
  @pieces[revision].filter(piece => not @had.has(piece))
}

// A slow model of a term with revisions, on a link with no losses, no drives and a cap to spare.
// Returns how each lesson stands at the end.
fn progress_by_model(sketches: [LessonSketch], per_day: Int) -> List<Progress> {
  var lessons = sketches.map(sketch => Progress.of(sketch))
  order = List
    .filled_by(lessons.size, at => at)
    .sorted_by(at => (lessons[at].due, lessons[at].published[0]))
  for today in 1..=90 {
    var saved = List<(Int, Int)>(), late = List<(Int, Int)>(), promised = 0
    for at in order {
      lesson = lessons[at]
      newest = lesson.published.find_last_where(day => day <= today) else continue
      lacking = lesson.missing(newest).size
      if lacking == 0 { continue }

      room = (lesson.due - today + 1) * per_day - promised
      if lacking <= room {
        saved.push((at, newest))
        promised += lacking
      } else if lesson.begun is some(older) and 0 < lesson.missing(older).size <= room {
        saved.push((at, older))
        promised += lesson.missing(older).size
      } else {
        late.push((at, newest))
      }
    }

    var left = per_day
    for (at, revision) in saved + late {
      if left == 0 { break }
      edit lesson = lessons[at]
      missing = lesson.missing(revision)
      lesson.had.extend(missing.first_items(left))
      left -= min(left, missing.size)
      lesson.begun = revision
      whole =
        lesson.pieces.find_last_where(all => all.all(piece => lesson.had.has(piece))) else continue
      if lesson.usable[whole] is none { lesson.usable[whole] = today }
    }
  }

  lessons
}

test "each revision opens on the day that a plain model gives, and each piece is sent once" (
  lessons: [LessonSketch; 4],
  per_day: Speed,
) {
  units = lessons.map(lesson => build_unit(lesson))
  outcome = simulation.run(term(units, [samples.household(link(per_day))]))
  model = progress_by_model(lessons, per_day)
  for at, lesson in outcome.families[0].lessons {
    expect lesson.revisions.map(each => each.usable) == model[at].usable
    for first, revision in lesson.revisions {
      expect revision.by_link == model[at].had.count(piece => piece.0 == first)
    }
  }

  expect outcome.events.sum(event => if event.what is :link_sent(sent) { sent.pieces } else { 0 })
    == model.sum(lesson => lesson.had.size)
}

// A family with no link and a course of its own. One of its first parcels may be lost.
data Remote { lessons: [LessonSketch; 3], mail_days: Days, lost: Few? }

// A parcel in the model below. Its load has each piece with its lesson.
data Posted { mailed: Int, is_lost: Bool, load: List<(Int, Piece)> }

// What the school knows of such a family. Here a lesson's `missing` pieces are those never mailed,
// or given up for lost.
data Ledger {
  remote: Remote,
  allowed: Int,  // days for the post, each way
  lessons: List<Progress>,
  reported: List<Progress>,  // by the latest inventory, which names the revision that's `begun`
  on_the_way: List<Posted> = [],
  sent: List<Posted> = [],  // every parcel so far
}

fn Progress.newest(self, today: Int) -> Int? { @published.find_last_where(day => day <= today) }

fn Progress.is_current(self, piece: Piece, today: Int) -> Bool {
  @newest(today) is some(newest) and @pieces[newest].get(piece.1) == piece
}

fn Ledger.is_back(self, parcel: Posted, today: Int) -> Bool {
  not parcel.is_lost and today >= parcel.mailed + 2 * @remote.mail_days
}

// The inventory on a drive that's back has all that the drive brought.
fn Ledger.read_inventories(edit self, today: Int) {
  for parcel in @sent.filter(each => @is_back(each, today) and not @is_back(each, today - 1)) {
    for (at, piece) in parcel.load {
      @reported[at].had.add(piece)
      @reported[at].begun = @lessons[at].newest(parcel.mailed)
    }
  }
}

fn Ledger.is_update(self, at: Int, today: Int) -> Bool {
  lesson = @reported[at]
  lesson.newest(today) is some(newest)
    and lesson.published[newest] >= @remote.lessons[at].starts
    and lesson.begun is some(named)
    and lesson.missing(named).is_empty()
}

// Forgets the parcels that are back or out of date, and takes up the pieces of any that's missing.
fn Ledger.review(edit self, today: Int, last_receipt: Int) {
  var kept = List<Posted>()
  for parcel in copy @on_the_way {
    if @is_back(parcel, today) { continue }
    if not parcel.load.any(((at, piece)) => @lessons[at].is_current(piece, today)) { continue }

    if last_receipt >= parcel.mailed + @allowed or today >= parcel.mailed + 2 * @allowed {
      for (at, piece) in parcel.load { _ = @lessons[at].had.swap_remove(piece) }
    } else {
      kept.push(parcel)
    }
  }

  @on_the_way = kept
}

// Returns each lesson and revision that needs a drive, earliest first, but with updates last.
fn Ledger.waiting(self, today: Int) -> List<(Int, Int)> {
  var waiting = List<(Int, Int)>()
  for at, lesson in @lessons {
    if lesson.newest(today) is some(newest) and not lesson.missing(newest).is_empty() {
      waiting.push((at, newest))
    }
  }

  waiting.sorted_by(((at, _)) => {
    (@is_update(at, today), @lessons[at].due, @lessons[at].published[0])
  })
}

// The order in NOTES.md: updates last, then the unit's start, then the days by which a drive would
// be late for it, and then the drives that are away and aren't overdue.
fn Ledger.rank(self, today: Int) -> (Bool, Int, Int, Int)? {
  (at, _) = try @waiting(today).first()
  starts = @remote.lessons[at].starts
  arrives = today + @allowed
  days_late = if arrives < starts { 0 } else { arrives - starts + 1 }
  away = @sent.count(parcel => not @is_back(parcel, today) and today < parcel.mailed + 2 * @allowed)
  (@is_update(at, today), starts, days_late, away)
}

fn Ledger.mail(edit self, today: Int, drive_size: Int) -> Posted {
  is_lost = @remote.lost is some(skipped) and @sent.size == skipped
  var parcel = Posted { mailed: today, is_lost, load: [] }
  for (at, revision) in @waiting(today) {
    missing = @lessons[at].missing(revision)
    for piece in missing.first_items(drive_size - parcel.load.size) {
      @lessons[at].had.add(piece)
      parcel.load.push((at, piece))
    }
  }

  @on_the_way.push(parcel)
  @sent.push(parcel)
  parcel
}

// A slow model of a term by post alone. Returns the day and the family of each parcel, in order.
fn mailed_by_model(
  remotes: [Remote],
  drives: Int,
  drive_size: Int,
  grace_days: Int,
  replace_after: Int?,
) -> List<(Int, Int)> {
  var ledgers = remotes.map(remote => Ledger {
    remote,
    allowed: remote.mail_days + grace_days,
    lessons: remote.lessons.map(lesson => Progress.of(lesson)),
    reported: remote.lessons.map(lesson => Progress.of(lesson)),
  })

  var mailed = List<(Int, Int)>(), returning = List<(Int, Int)>(), at_school = drives
  var replacement_days = List<Int>()
  for today in 1..=90 {
    for family, edit ledger in ledgers {
      back = returning.count(each => each == (today, family))
      at_school += back
      ledger.read_inventories(today)
      ledger.review(today, last_receipt: if back > 0 { today - ledger.remote.mail_days } else { 0 })
    }

    at_school += replacement_days.count(day => day == today)
    while at_school > 0 {
      ranks = ledgers.map(ledger => ledger.rank(today))
      best = ranks.filter_map(rank => rank).min() else break
      family = ranks.find(best) else panic("it's one of them")
      parcel = ledgers[family].mail(today, drive_size)
      at_school -= 1
      mailed.push((today, family))
      if not parcel.is_lost {
        returning.push((today + 2 * remotes[family].mail_days, family))
      } else if replace_after is some(wait) {
        replacement_days.push(today + 2 * remotes[family].mail_days + 2 * grace_days + wait)
      }
    }
  }

  mailed
}

test "each drive goes on the day, and to the family, that a plain model gives" (
  remotes: [Remote; 4],
  more_drives: Few,
  drive_size: Pieces,
  grace_days: Few,
  replace_after: Wait?,
) {
  families = remotes.map(remote => {
    mail = Mail {
      days: remote.mail_days,
      lost: if remote.lost is some(skipped) { [skipped + 1] } else { [] },
    }

    (samples.household(no_link, mail), remote.lessons.map(lesson => build_unit(lesson)))
  })

  drives = more_drives + 1
  scenario = replacing_after(replace_after, separate_terms(families, drives, drive_size))
  expect samples.mailings(simulation.run(Scenario { ..scenario, grace_days }))
    == mailed_by_model(remotes, drives, drive_size, grace_days, replace_after)
}
