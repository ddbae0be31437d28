// Small scenarios for tests, and ways to read their events. Sizes are given in pieces.
import ./events { Event, Happening }
import ./outcome { Outcome }
import ./scenario {
  Amount, Course, Delay, Drives, Household, Lesson, Link, Mail, Release, Scenario, Unit,
}

pub fn pieces(count: Int) -> Amount { Amount { bytes: count * 1_000_000 } }

pub fn revised(day: Int, size: Int) -> Release { Release { day, size: pieces(size) } }

pub fn corrected(day: Int, size: Int, changed: Int) -> Release {
  Release { day, size: pieces(size), changed: pieces(changed) }
}

// A unit with one lesson.
pub fn unit(starts: Int, size: Int, take revised: List<Release> = [], published: Int = 1) -> Unit {
  Unit {
    name: "day{starts}",
    starts,
    lessons: [Lesson { name: "lesson", size: pieces(size), published, revised }],
  }
}

// The cap has one piece's worth to spare, which pays for the check-ins.
pub fn link(per_day: Int, cap: Int = 9999) -> Link {
  Link { per_day: pieces(per_day), cap: pieces(cap + 1) }
}

pub fn household(link: Link, mail: Mail = Mail { days: 10 }) -> Household {
  Household { name: "Ng", courses: ["geo"], link, mail }
}

pub fn term(
  take units: List<Unit>,
  take families: List<Household>,
  drives: Int = 0,
  drive_size: Int = 1000,
) -> Scenario {
  Scenario {
    days: 90,
    drives: Drives { count: drives, size: pieces(drive_size) },
    courses: [Course { name: "geo", units }],
    families,
  }
}

pub fn replacing_after(days: Delay?, take scenario: Scenario) -> Scenario {
  scenario.drives.replace_after = days
  scenario
}

// Each family takes a course of its own, and both are named by their position.
pub fn separate_terms(
  families: [(Household, List<Unit>)],
  drives: Int = 1,
  drive_size: Int = 5000,
) -> Scenario {
  var scenario = Scenario { ..term([], [], drives, drive_size), courses: [] }
  for at, (family, units) in families {
    scenario.courses.push(Course { name: "{at}", units })
    scenario.families.push(Household { ..family, name: "{at}", courses: ["{at}"] })
  }

  scenario
}

fn events_of(outcome: Outcome, is_wanted: fn(Happening) -> Bool) -> List<Event> {
  outcome.events.filter(event => is_wanted(event.what))
}

pub fn days_of(outcome: Outcome, is_wanted: fn(Happening) -> Bool) -> List<Int> {
  events_of(outcome, is_wanted).map(event => event.day)
}

pub fn is_mailing(what: Happening) -> Bool { what is :mailed(_) }

// Returns the day on which each parcel was mailed, and the family that it was for.
pub fn mailings(outcome: Outcome) -> List<(Int, Int)> {
  events_of(outcome, is_mailing).map(event => {
    (event.day, event.family?.to_int() else panic("a family is named by its position"))
  })
}
