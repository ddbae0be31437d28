// Checks how soon the school acts in generated terms: on a lost parcel, a dead link or a late
// lesson.
import ../outcome { Outcome }
import ../samples { days_of, is_mailing, link, term, unit }
import ../scenario { Household, Link, Mail, Scenario, Span, no_link }
import ../simulation
import ./sketches {
  Days, Few, LessonSketch, Pieces, When, build_unit, first_day_up, is_down, is_off, spans,
}

// One family, whose one lesson is too large for its link, and whose first parcel is lost.
data Loss {
  published: Days,
  mail_days: Days,
  grace_days: Few,
  outage: (When, Days)?,
  crash: (When, Days)?,
  school_crash: (When, Days)?,
}

fn Loss.run(self, terms: Link, drives: Int) -> Outcome {
  family = Household {
    ..samples.household(
      Link { ..terms, outages: spans(@outage) },
      Mail { days: @mail_days, lost: [1] },
    ),
    crashes: spans(@crash),
  }

  simulation.run(Scenario {
    ..term([unit(90, 900, published: @published)], [family], drives),
    grace_days: @grace_days,
    school_crashes: spans(@school_crash),
  })
}

fn Loss.is_heard(self, day: Int) -> Bool {
  not (is_down(@outage, day) or is_off(@crash, day) or is_off(@school_crash, day))
}

fn Loss.mailed(self) -> Int { first_day_up(@school_crash, @published) }

// The day on which README.md says that the school gives up on the parcel.
fn Loss.noticed(self, has_link: Bool) -> Int {
  mailed = @mailed()
  allowed = @mail_days + @grace_days
  var day = mailed + allowed
  while day < mailed + 2 * allowed and not (has_link and @is_heard(day)) { day += 1 }
  first_day_up(@school_crash, day)
}

test "a lost parcel is mailed again on the very day that it's missed" (loss: Loss, has_link: Bool) {
  // This link carries check-ins alone.
  outcome = loss.run(if has_link { link(0) } else { no_link }, drives: 2)
  noticed = loss.noticed(has_link)
  expect days_of(outcome, what => what is :missed(_)).first() == noticed
  expect days_of(outcome, is_mailing) == [loss.mailed(), noticed]
  expect days_of(outcome, what => what is :opened(_))
    == [first_day_up(loss.crash, noticed + loss.mail_days)]
}

test "with no drive to spare, the link takes over from the very day that a parcel is missed" (
  loss: Loss,
) {
  outcome = loss.run(link(10), drives: 1)
  noticed = loss.noticed(true)
  expect days_of(outcome, what => what is :link_sent(_))
    .all(day => day < loss.mailed() or day >= noticed)

  var full_days = List<Int>()
  for day in noticed..=90 {
    if loss.is_heard(day) and not is_down(loss.school_crash, day) { full_days.push(day) }
  }

  expect days_of(outcome, what => what is :link_sent(sent) and sent.pieces == 10) == full_days
}

test "however the school crashes, a dead link brings a drive after five days of listening" (
  dies: Days,
  published_after: Days,
  crashes: [(Days, Few); 4],
) {
  var school_crashes = List<Span>(), last_down = 0
  for (gap, more_days) in crashes {
    school_crashes.push(Span { from: last_down + gap, to: last_down + gap + more_days })
    last_down += gap + more_days
  }

  // The link would easily bring this lesson, if it still worked.
  published = dies + published_after
  family = samples.household(Link { ..link(10), outages: [Span { from: dies, to: 90 }] })
  scenario = term([unit(200, 5, published: published)], [family], drives: 1)
  outcome = simulation.run(Scenario { ..scenario, school_crashes })

  var unheard = 0, mailing_days = List<Int>()
  for day in 1..=90 {
    is_down_today = school_crashes.any(crash => crash.covers(day))
    if is_down_today and school_crashes.any(crash => crash.covers(day - 1)) { continue }
    if day >= dies { unheard += 1 }
    if unheard >= 5 and day >= published and not is_down_today { mailing_days.push(day) }
  }

  expect days_of(outcome, is_mailing) == mailing_days.first_items(1)
}

type Bulk = Int where 1 <= it <= 300
type Term = Int where 1 <= it <= 120

// One family, with nothing lost or delayed, and more drives than it could use.
data Faultless {
  lessons: [(Days, Term, Bulk); 4],  // when it's published, when it starts, and its size
  per_day: Pieces,
  cap: Bulk,
  period_days: When,
  mail_days: Days,
  grace_days: Few,
  drive_size: Bulk,
}

fn Faultless.run(self) -> Outcome {
  units = @lessons.map(((published, starts, size)) => unit(starts, size, published: published))
  terms = Link { ..link(@per_day, @cap * 4), period_days: @period_days }
  family = samples.household(terms, Mail { days: @mail_days })
  simulation.run(Scenario {
    ..term(units, [family], drives: 1200, drive_size: @drive_size),
    days: 120,
    grace_days: @grace_days,
  })
}

test "with no faults and drives to spare, a lesson is on time, or as soon as a drive would be" (
  sketch: Faultless,
) {
  outcome = sketch.run()

  // A new lesson can change the link's plans, and so can a parcel that was mailed before it.
  last_published = sketch.lessons.map(lesson => Int(lesson.0)).max() else panic("there are four")
  var settled = last_published
  for mailed in days_of(outcome, is_mailing) {
    if mailed < last_published { settled = max(settled, mailed + sketch.mail_days) }
  }

  by_drive = settled + sketch.mail_days + sketch.grace_days
  for lesson in outcome.families[0].lessons {
    expect lesson.first_usable() is some(day) and day <= max(lesson.unit_starts - 1, by_drive)
  }
}

test "however busy the link, a late lesson waits no longer for a drive than the post is allowed" (
  lessons: [LessonSketch; 2],
  per_day: Pieces,
  notice: When,
  mail_days: Days,
  grace_days: Few,
) {
  // Each day a new lesson is published that takes all of the link.
  daily = List.filled_by(90, at => unit(at + 1 + notice, per_day, published: at + 1))
  units = lessons.map(lesson => build_unit(lesson)) + daily
  family = samples.household(link(per_day), Mail { days: mail_days })
  outcome = simulation.run(Scenario { ..term(units, [family], drives: 200), grace_days })
  for lesson in outcome.families[0].lessons.first_items(lessons.size) {
    newest = lesson.revisions.last() else panic("a lesson has a first revision")
    mailed_by = max(lesson.unit_starts, newest.published) + mail_days + grace_days
    expect newest.usable is some(day) and day <= mailed_by + mail_days
  }
}
