// Compares the day and the family of each parcel, for families with no link, with a plain model.
import ../samples { replacing_after, separate_terms }
import ../scenario { Mail, Scenario, no_link }
import ../simulation
import ./named_pieces { NamedLesson, Piece }
import ./sketches { Days, Few, LessonSketch, Pieces, Wait, build_unit }

// A family with no link and a course of its own. One of its first parcels may be lost.
data Remote { lessons: [LessonSketch; 3], mail_days: Days, lost: Few? }

// A parcel in the model below. Its load has each piece with its lesson.
data Posted { mailed: Int, is_lost: Bool, load: List<(Int, Piece)> }

// What the school knows of one of that family's lessons.
data Record {
  named: NamedLesson,
  mailed: Set<Piece> = Set(),      // and not given up for lost
  reported: Set<Piece> = Set(),    // by the latest inventory
  reported_revision: Int? = none,  // the one that the inventory names
}

fn Record.unmailed(self, revision: Int) -> List<Piece> { @named.pieces_outside(revision, @mailed) }

fn Record.is_current(self, piece: Piece, today: Int) -> Bool {
  @named.newest(today) is some(newest) and @named.pieces[newest].get(piece.1) == piece
}

// What the school knows of the family.
data Ledger {
  remote: Remote,
  allowed: Int,  // days for the post, each way
  lessons: List<Record>,
  on_the_way: List<Posted> = [],
  sent: List<Posted> = [],  // every parcel so far
}

fn Ledger.is_back(self, parcel: Posted, today: Int) -> Bool {
  not parcel.is_lost and today >= parcel.mailed + 2 * @remote.mail_days
}

// The inventory on a drive that's back has all that the drive brought.
fn Ledger.read_inventories(edit self, today: Int) {
  for parcel in @sent.filter(each => @is_back(each, today) and not @is_back(each, today - 1)) {
    for (at, piece) in parcel.load {
      @lessons[at].reported.add(piece)
      @lessons[at].reported_revision = @lessons[at].named.newest(parcel.mailed)
    }
  }
}

fn Ledger.is_update(self, at: Int, today: Int) -> Bool {
  lesson = @lessons[at]
  lesson.named.newest(today) is some(newest)
    and lesson.named.published[newest] >= @remote.lessons[at].starts
    and lesson.reported_revision is some(revision)
    and lesson.named.pieces_outside(revision, lesson.reported).is_empty()
}

// Forgets the parcels that are back or out of date, and takes up the pieces of any that's missing.
fn Ledger.review(edit self, today: Int, last_receipt: Int) {
  var kept = List<Posted>()
  for parcel in copy @on_the_way {
    if @is_back(parcel, today) { continue }
    if not parcel.load.any(((at, piece)) => @lessons[at].is_current(piece, today)) { continue }

    if last_receipt >= parcel.mailed + @allowed or today >= parcel.mailed + 2 * @allowed {
      for (at, piece) in parcel.load { _ = @lessons[at].mailed.swap_remove(piece) }
    } else {
      kept.push(parcel)
    }
  }

  @on_the_way = kept
}

// Returns each lesson and revision that needs a drive, earliest first, but with updates last.
fn Ledger.waiting(self, today: Int) -> List<(Int, Int)> {
  var waiting = List<(Int, Int)>()
  for at, lesson in @lessons {
    if lesson.named.newest(today) is some(newest) and not lesson.unmailed(newest).is_empty() {
      waiting.push((at, newest))
    }
  }

  waiting.sorted_by(((at, _)) => {
    (@is_update(at, today), @lessons[at].named.due, @lessons[at].named.published[0])
  })
}

// The order in NOTES.md: updates last, then the unit's start, then the days by which a drive would
// be late for it, and then the drives that are away and aren't overdue.
fn Ledger.rank(self, today: Int) -> (Bool, Int, Int, Int)? {
  (at, _) = try @waiting(today).first()
  starts = @remote.lessons[at].starts
  arrives = today + @allowed
  days_late = if arrives < starts { 0 } else { arrives - starts + 1 }
  away = @sent.count(parcel => not @is_back(parcel, today) and today < parcel.mailed + 2 * @allowed)
  (@is_update(at, today), starts, days_late, away)
}

fn Ledger.mail(edit self, today: Int, drive_size: Int) -> Posted {
  is_lost = @remote.lost is some(skipped) and @sent.size == skipped
  var parcel = Posted { mailed: today, is_lost, load: [] }
  for (at, revision) in @waiting(today) {
    unmailed = @lessons[at].unmailed(revision)
    for piece in unmailed.first_items(drive_size - parcel.load.size) {
      @lessons[at].mailed.add(piece)
      parcel.load.push((at, piece))
    }
  }

  @on_the_way.push(parcel)
  @sent.push(parcel)
  parcel
}

// A slow model of a term by post alone. Returns the day and the family of each parcel, in order.
fn mailed_by_model(
  remotes: [Remote],
  drives: Int,
  drive_size: Int,
  grace_days: Int,
  replace_after: Int?,
) -> List<(Int, Int)> {
  var ledgers = remotes.map(remote => Ledger {
    remote,
    allowed: remote.mail_days + grace_days,
    lessons: remote.lessons.map(lesson => Record { named: NamedLesson.of(lesson) }),
  })

  var mailed = List<(Int, Int)>(), returning = List<(Int, Int)>(), at_school = drives
  var replacement_days = List<Int>()
  for today in 1..=90 {
    for family, edit ledger in ledgers {
      back = returning.count(each => each == (today, family))
      at_school += back
      ledger.read_inventories(today)
      ledger.review(today, last_receipt: if back > 0 { today - ledger.remote.mail_days } else { 0 })
    }

    at_school += replacement_days.count(day => day == today)
    while at_school > 0 {
      ranks = ledgers.map(ledger => ledger.rank(today))
      best = ranks.filter_map(rank => rank).min() else break
      family = ranks.find(best) else panic("it's one of them")
      parcel = ledgers[family].mail(today, drive_size)
      at_school -= 1
      mailed.push((today, family))
      if not parcel.is_lost {
        returning.push((today + 2 * remotes[family].mail_days, family))
      } else if replace_after is some(wait) {
        replacement_days.push(today + 2 * remotes[family].mail_days + 2 * grace_days + wait)
      }
    }
  }

  mailed
}

test "each drive goes on the day, and to the family, that a plain model gives" (
  remotes: [Remote; 4],
  more_drives: Few,
  drive_size: Pieces,
  grace_days: Few,
  replace_after: Wait?,
) {
  families = remotes.map(remote => {
    mail = Mail {
      days: remote.mail_days,
      lost: if remote.lost is some(skipped) { [skipped + 1] } else { [] },
    }

    (samples.household(no_link, mail), remote.lessons.map(lesson => build_unit(lesson)))
  })

  drives = more_drives + 1
  scenario = replacing_after(replace_after, separate_terms(families, drives, drive_size))
  expect samples.mailings(simulation.run(Scenario { ..scenario, grace_days }))
    == mailed_by_model(remotes, drives, drive_size, grace_days, replace_after)
}
