// What a simulation found.
import json { Json }
import ./events { Event }
import ./lessons { Day }
import ./scenario { Entry }

pub data Outcome { days: Int, families: List<FamilyOutcome>, drives: Drives, events: List<Event> }

pub Outcome is Json

// Where the school believes its drives to be at the end. An overdue one should have been back.
pub data Drives { at_school: Int, away: Int, overdue: Int }

pub data FamilyOutcome {
  name: Text,
  lessons: List<LessonOutcome>,
  link_cap: Int,
  link_bytes_by_period: List<Int>,
  parcels_mailed: Int,
}

pub data LessonOutcome { title: Text, unit_starts: Day, revisions: List<RevisionOutcome> }

// A piece that came by both routes counts for the one that brought it first.
pub data RevisionOutcome {
  number: Int,
  published: Day,
  pieces: Int,
  by_link: Int = 0,
  by_mail: Int = 0,
  usable: Day? = none,
}

// Leaves out the revisions that are published after the simulation ends.
pub fn LessonOutcome.new(entry: Entry, last_day: Day) -> LessonOutcome {
  published = entry.editions.filter(edition => edition.published <= last_day)
  LessonOutcome {
    title: entry.title,
    unit_starts: entry.unit_starts,
    revisions: published.map(edition => RevisionOutcome {
      number: edition.revision.number,
      published: edition.published,
      pieces: edition.revision.piece_count,
    }),
  }
}

// The first day on which the lesson could be opened, in any revision.
pub fn LessonOutcome.first_usable(self) -> Day? {
  @revisions.filter_map(revision => revision.usable).min()
}

pub type Verdict =
  | on_time
  | outdated  // usable in time, but not in the newest revision that there was then
  | late(days: Int)
  | missed  // still not usable when the simulation ended
  | not_due

pub fn LessonOutcome.verdict(self, last_day: Day) -> Verdict {
  due = @unit_starts - 1
  newest = @revisions.last_where(revision => revision.published <= due)
  if newest?.usable is some(day) and day <= due { return :on_time }
  if due > last_day { return :not_due }

  first = @first_usable() else return :missed
  if first > due { :late(first - due) } else { :outdated }
}
