// Small scenarios for tests. Sizes are given in pieces.
import ./scenario { Amount, Course, Household, Lesson, Link, Release, Scenario, Unit }

pub fn pieces(count: Int) -> Amount { Amount { bytes: count * 1_000_000 } }

pub fn revised(day: Int, size: Int) -> Release { Release { day, size: pieces(size) } }

// A unit with one lesson.
pub fn unit(starts: Int, size: Int, take revised: List<Release> = [], published: Int = 1) -> Unit {
  Unit {
    name: "day{starts}",
    starts,
    lessons: [Lesson { name: "lesson", size: pieces(size), published, revised }],
  }
}

// The cap has one piece's worth to spare, which pays for the check-ins.
pub fn link(per_day: Int, cap: Int = 9999) -> Link {
  Link { per_day: pieces(per_day), cap: pieces(cap + 1) }
}

pub fn household(link: Link, name: Str = "Ng") -> Household {
  Household { name, courses: ["geo"], link }
}

pub fn term(take units: List<Unit>, take families: List<Household>) -> Scenario {
  Scenario { days: 90, courses: [Course { name: "geo", units }], families }
}
