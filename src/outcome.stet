// What a simulation found.
import bitset { BitSet }
import json { Json }
import ./events { Event }
import ./lessons { Day, Revision }
import ./scenario { Entry }

pub data Outcome { days: Int, families: List<FamilyOutcome>, drives: Drives, events: List<Event> }

pub Outcome is Json

// Where the school believes its drives to be at the end. An overdue one should have been back.
pub data Drives {
  at_school: Int,
  away: Int,
  overdue: Int,
  replaced: Int? = none,  // over the whole run, if the scenario gives `replace_after`
}

pub data FamilyOutcome {
  name: Text,
  lessons: List<LessonOutcome>,
  link_cap: Int,
  link_bytes_by_period: List<Int>,
  parcels_mailed: Int,
}

pub data LessonOutcome { title: Text, unit_starts: Day, revisions: List<RevisionOutcome> }

// A piece is counted once, for the revision that first had it and the route that first brought it.
pub data RevisionOutcome {
  number: Int,
  published: Day,
  pieces: Int,
  changed: Int? = none,  // the number of its last pieces that are new, if it's a correction
  by_link: Int = 0,
  by_mail: Int = 0,
  usable: Day? = none,
}

// Leaves out the revisions that are published after the simulation ends.
pub fn LessonOutcome.new(entry: Entry, last_day: Day) -> LessonOutcome {
  published = entry.revisions.filter(revision => revision.published <= last_day)
  LessonOutcome {
    title: entry.title,
    unit_starts: entry.unit_starts,
    revisions: published.map(revision => RevisionOutcome {
      number: revision.number,
      published: revision.published,
      pieces: revision.piece_count,
      changed: revision.changed(),
    }),
  }
}

pub type Route = link | mail

// Counts pieces that have just been saved for the first time. `revisions` are the lesson's, up to
// the one that the pieces were sent for.
pub fn LessonOutcome.count_pieces(edit self, revisions: [Revision], pieces: BitSet, route: Route) {
  claim @revisions.size == old @revisions.size
    and every at, revision in @revisions { revision.usable == (old @revisions)[at].usable }

  // The pieces from `end` on have been counted for later revisions.
  var end = revisions[revisions.size - 1].piece_count
  first = pieces.first_from(0) else return
  for at, revision in reverse revisions {
    if end <= first { break }
    if revision.kept >= end { continue }

    match route {
      :link => @revisions[at].by_link += pieces.count_in(revision.kept, end)
      :mail => @revisions[at].by_mail += pieces.count_in(revision.kept, end)
    }

    end = revision.kept
  }
}

// The first day on which the lesson could be opened, in any revision.
pub fn LessonOutcome.first_usable(self) -> Day? {
  @revisions.filter_map(revision => revision.usable).min()
}

pub type Verdict =
  | on_time
  | outdated  // usable in time, but not in the newest revision that there was then
  | late(days: Int)
  | missed  // still not usable when the simulation ended
  | not_due

pub fn LessonOutcome.verdict(self, last_day: Day) -> Verdict {
  due = @unit_starts - 1
  newest = @revisions.last_where(revision => revision.published <= due)
  if newest?.usable is some(day) and day <= due { return :on_time }
  if due > last_day { return :not_due }

  first = @first_usable() else return :missed
  if first > due { :late(first - due) } else { :outdated }
}
