// Sketches of terms, which the tests beside this file generate, and the scenarios that they stand
// for. Sizes are given in pieces.
import ../events { Event }
import ../samples { corrected, pieces, replacing_after, revised, term, unit }
import ../scenario { Holdup, Household, Link, Mail, Release, Scenario, Span, Unit }

pub type Few = Int where 0 <= it <= 3
pub type Days = Int where 1 <= it <= 12
pub type When = Int where 1 <= it <= 40
pub type Pieces = Int where 1 <= it <= 60
pub type Speed = Int where 0 <= it <= 12
pub type Wait = Int where 0 <= it <= 12
type Chance = Int where 0 <= it <= 60

// It comes `gap` days after the revision before, and keeps up to `keeps` of that one's pieces.
pub data RevisionSketch { gap: Days, size: Pieces, keeps: Pieces? }

pub fn RevisionSketch.kept(self, size_before: Int) -> Int {
  min(@keeps else 0, min(size_before, @size - 1))
}

pub data LessonSketch {
  starts: When,
  size: Pieces,
  published: Days,
  revisions: [RevisionSketch?; 3],
}

pub data FamilySketch {
  per_day: Speed,
  cap: Pieces,
  period_days: Days,
  link_loss: Chance,
  outage: (When, Days)?,
  mail_days: Days,
  extra_days: Few,
  mail_loss: Chance,
  holdup: When?,
  crash: (When, Days)?,
}

pub data Sketch {
  seed: u16,
  drives: Few,
  drive_size: Pieces,
  replace_after: Wait?,
  grace_days: Few,
  lessons: [LessonSketch; 4],
  families: [FamilySketch; 3],
  school_crash: (When, Days)?,
}

pub fn spans(sketch: (When, Days)?) -> List<Span> {
  if sketch is some((from, days)) { [Span { from, to: from + days - 1 }] } else { [] }
}

fn build_family(name: Str, sketch: FamilySketch) -> Household {
  Household {
    name,
    courses: ["geo"],
    link: Link {
      per_day: pieces(sketch.per_day),
      cap: pieces(sketch.cap),
      period_days: sketch.period_days,
      loss_percent: sketch.link_loss,
      outages: spans(sketch.outage),
    },
    mail: Mail {
      days: sketch.mail_days,
      extra_days: sketch.extra_days,
      loss_percent: sketch.mail_loss,
      delayed: if sketch.holdup is some(days) { [Holdup { parcel: 1, days }] } else { [] },
    },
    crashes: spans(sketch.crash),
  }
}

pub fn build_unit(lesson: LessonSketch) -> Unit {
  var day: Int = lesson.published, size: Int = lesson.size, releases = List<Release>()
  for revision in lesson.revisions.filter_map(each => each) {
    day += revision.gap
    changed = revision.size - revision.kept(size)
    size = revision.size
    releases.push(
      if revision.keeps is none { revised(day, size) } else { corrected(day, size, changed) }
    )
  }

  unit(lesson.starts, lesson.size, releases, lesson.published)
}

pub fn build(sketch: Sketch) -> Scenario {
  units = sketch.lessons.map(lesson => build_unit(lesson))
  families = List.filled_by(3, at => build_family("{at}", sketch.families[at]))
  Scenario {
    ..replacing_after(
      sketch.replace_after,
      term(units, families, sketch.drives, sketch.drive_size),
    ),
    seed: sketch.seed,
    grace_days: sketch.grace_days,
    school_crashes: spans(sketch.school_crash),
  }
}

// The first day of a crash is the one on which the node fails, and it's off for the rest.
pub fn is_down(crash: (When, Days)?, day: Int) -> Bool {
  crash is some((from, days)) and from <= day < from + days
}

pub fn is_off(crash: (When, Days)?, day: Int) -> Bool {
  is_down(crash, day) and is_down(crash, day - 1)
}

pub fn first_day_up(crash: (When, Days)?, earliest: Int) -> Int {
  var day = earliest
  while is_down(crash, day) { day += 1 }
  day
}

pub fn family_of(sketch: Sketch, event: Event) -> FamilySketch {
  sketch.families[event.family?.to_int() else panic("a family is named by its position")]
}
