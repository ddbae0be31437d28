// The scenario file, which describes a school's calendar, its families and their routes.
import json { Json }
import settings { SizeBase }
import ./lessons { ByteCount, DayCount, Revision, max_days }
import ./pool { DriveCount }

// The simulator keeps track of every piece, so this keeps a run within a few gigabytes of memory.
pub const max_pieces = 100_000_000

// An amount of data, written as 4096 or "1.5GB".
pub data Amount { bytes: ByteCount }

pub Amount is Shown, FromText {
  is_number = true
  misfit = "must be a size such as 300MB, of at most 100TB"

  fn text(self) -> Text { "{@bytes}" }

  fn read(text: Str) -> Amount? {
    Amount { bytes: try ByteCount.of(try SizeBase.decimal.parse_size(text)) }
  }
}

pub type Delay = Int where 0 <= it <= max_days
pub type Percent = Int where 0 <= it <= 100
pub type Name = Text where not it.is_blank(), "can't be blank"
pub type PositiveAmount = Amount where it.bytes >= 1, "can't be 0"

pub data Scenario {
  days: DayCount,
  seed: Int = 1,
  piece_size: PositiveAmount = Amount { bytes: 1_000_000 },
  drives: Drives = Drives { count: 0, size: Amount { bytes: 0 } },
  grace_days: Delay = 3,  // how much longer than usual the school allows for a parcel
  courses: List<Course>,
  families: List<Household>,
  school_crashes: List<Span> = [],
} where drives.count == 0 or drives.size.bytes >= piece_size.bytes, "a drive must hold a piece"

pub Scenario is Json

// With no `replace_after`, the days for which a drive may be overdue, none is ever replaced.
pub data Drives { count: DriveCount, size: Amount, replace_after: Delay? = none }

pub Drives is Json { null_is_none = false }

pub data Course { name: Name, units: List<Unit> }
pub data Unit { name: Name, starts: DayCount, lessons: List<Lesson> }

pub data Lesson {
  name: Name,
  size: PositiveAmount,
  published: DayCount = 1,
  revised: List<Release> = [],
}
  where are_in_order(published, revised),
    "each revision must come on a later day than the one before"

// It needs a `size` or a `changed`, which `parse` checks. With no size, it's as large as the one
// before.
pub data Release { day: DayCount, size: PositiveAmount? = none, changed: PositiveAmount? = none }

pub Release is Json { null_is_none = false }

pub data Household {
  name: Name,
  courses: List<Name>,
  link: Link = no_link,
  mail: Mail = Mail {},
  crashes: List<Span> = [],
}

// The parcels that are mailed to a family are numbered from 1.
pub type ParcelNumber = Int where it >= 1

pub data Mail {
  days: DayCount = 14,        // each way
  extra_days: Delay = 0,      // each trip takes up to this much longer, at random
  loss_percent: Percent = 0,  // of trips
  lost: List<ParcelNumber> = [],
  lost_returning: List<ParcelNumber> = [],
  delayed: List<Holdup> = [],
}

pub data Holdup { parcel: ParcelNumber, days: Delay }

pub data Link {
  per_day: Amount,
  cap: Amount,
  period_days: DayCount = 30,
  loss_percent: Percent = 0,  // of messages
  outages: List<Span> = [],
}

// Both days are included.
pub data Span { from: DayCount, to: DayCount } where from <= to, "can't end before it begins"

pub fn Span.covers(self, day: Int) -> Bool { @from <= day <= @to }

pub const no_link = Link { per_day: Amount { bytes: 0 }, cap: Amount { bytes: 0 } }

fn are_in_order(published: Int, revised: [Release]) -> Bool {
  every at, release in revised {
    release.day > if at == 0 { published } else { revised[at - 1].day }
  }
}

// One lesson in a family's calendar. Its title is "course/unit/lesson".
pub data Entry { title: Text, unit_starts: DayCount, revisions: List<Revision> }

// Lists a family's lessons. A lesson's position here is its id for that family.
pub fn Scenario.calendar(self, household: Household) -> List<Entry> {
  var entries = List<Entry>()
  for course in @courses {
    if not household.courses.has(course.name) { continue }
    for unit in course.units {
      for lesson in unit.lessons {
        title = "{course.name}/{unit.name}/{lesson.name}"
        entries.push(Entry { title, unit_starts: unit.starts, revisions: @revisions(lesson) })
      }
    }
  }

  entries
}

// Returns the size of each revision, from the first on. One that gives none keeps the size before.
fn Lesson.sizes(self) -> List<Amount> {
  var sizes: List<Amount> = [@size]
  for before, release in @revised { sizes.push(release.size else sizes[before]) }
  sizes
}

fn Scenario.revisions(self, lesson: Lesson) -> List<Revision> {
  var releases: List<Release> = [Release { day: lesson.published }]
  releases.extend(lesson.revised)
  sizes = lesson.sizes()
  List.filled_by(releases.size, at => {
    piece_count = @pieces_in(sizes[at])
    kept = piece_count - @pieces_in(releases[at].changed else sizes[at])
    Revision { number: at + 1, published: releases[at].day, piece_count, kept }
  })
}

fn Scenario.pieces_in(self, amount: Amount) -> Size { amount.bytes.ceil_div(@piece_size.bytes) }

pub data Invalid { message: Text }

pub fn parse(source: [u8]) -> Scenario {
  scenario = json.decode_strict<Scenario>(source) catch e { fail Invalid { message: "{e}" } }
  check_releases(scenario)
  check_names(scenario)
  check_piece_total(scenario)
  scenario
}

// Its messages name a field as the JSON reader's do.
fn check_releases(scenario: Scenario) {
  for course_at, course in scenario.courses {
    for unit_at, unit in course.units {
      for lesson_at, lesson in unit.lessons {
        sizes = lesson.sizes()
        for at, release in lesson.revised {
          if release.problem(before: sizes[at], size: sizes[at + 1]) is some(problem) {
            place = "courses[{course_at}].units[{unit_at}].lessons[{lesson_at}].revised[{at}]"
            fail Invalid { message: "\"{place}.{problem.field}\": {problem.reason}" }
          }
        }
      }
    }
  }
}

table Problem      | field: Str | reason: Str {
  no_size          | "size"     | "is needed"
  changes_too_much | "changed"  | "can't be more than size"
  keeps_too_much   | "changed"  | "leaves more unchanged than the revision before has"
}

// `before` is the size of the revision just before, and `size` is this one's, given or not.
fn Release.problem(self, before: Amount, size: Amount) -> Problem? {
  changed = @changed else return if @size is none { :no_size } else { none }
  unchanged = size.bytes - changed.bytes
  if unchanged < 0 {
    :changes_too_much
  } else if unchanged > before.bytes {
    :keeps_too_much
  } else {
    none
  }
}

fn check_names(scenario: Scenario) {
  course_names = scenario.courses.map(course => course.name)
  check_distinct("courses", course_names)
  for course in scenario.courses {
    check_distinct("units of {course.name}", course.units.map(unit => unit.name))
    for unit in course.units {
      check_distinct("lessons of {unit.name}", unit.lessons.map(lesson => lesson.name))
    }
  }

  check_distinct("families", scenario.families.map(household => household.name))
  for household in scenario.families {
    if household.courses.first_where(name => not course_names.has(name)) is some(unknown) {
      fail Invalid { message: "{household.name} takes {unknown}, which isn't a course" }
    }
  }
}

fn check_distinct(what: Str, names: [Name]) {
  var seen = Set<Text>()
  for name in names {
    if not seen.add(name) { fail Invalid { message: "two {what} are named {name}" } }
  }
}

fn check_piece_total(scenario: Scenario) {
  var total = 0
  for household in scenario.families {
    for entry in scenario.calendar(household) {
      for revision in entry.revisions {
        total += revision.piece_count
        if total > max_pieces {
          fail Invalid {
            message: "the families need over {max_pieces.with_commas()} pieces: raise piece_size",
          }
        }
      }
    }
  }
}
