# Notes

## Rules that must always hold
1. A lesson opens only when every piece of one revision is on our computer, and then the newest such
   revision does open. A correction needs all its pieces, kept and new, and a piece that it replaced
   never stands in for a new one.
2. A late drive never replaces newer material, whether that's whole or still arriving.
3. Our link never carries more than its cap in a billing period, whatever crashes or gets lost.
4. The link goes first to the earliest lesson that it can still finish on time, but a backup never
   takes the room that it needs to save another lesson. It sends an older revision only when it can
   finish that on time, and can't save the newest.
5. The school never mails a drive that it doesn't have, or loads one with more than it holds. Unless
   the school has crashed, none stays there while a family needs one. A drive that has been replaced is
   no longer one of the school's, and its return never frees the new one.
6. When a parcel goes missing, every piece of it that the newest revision has, and the family lacks, is
   sent again, by the link or on another drive.
7. A drive never goes to one family while another needs one for a lesson that comes earlier in this
   order: updates come after all other lessons, and within each kind the earliest unit comes first.
8. No piece is sent, by either route, that the latest inventory shows the family has, whichever
   revision it came for.
9. A drive is replaced just when its time is up and the school is running, and never sooner. Its time
   is up `replace_after` days after it became overdue, if it's still not back.
10. A scenario without `replace_after` replaces nothing, and its output says nothing of replacements.
    It runs as quickly as if there were no such setting.
11. A drive always carries the lesson that won it, or as much as fits.
12. A late lesson never takes away another's backup.

## Other rules that a user would notice
- Lessons are simulated by their sizes. Every piece costs a whole `piece_size`, even a lesson's last.
- The cap counts both directions, and lost messages too. It renews with each billing period.
- A lesson that arrives on its unit's first day is late. It has to be usable by the end of the day
  before.
- An ordinary revision shares no pieces with earlier ones, so it travels in full. A correction keeps
  its first pieces from the revision just before, and a piece counts for every revision that has it.
- A lesson's pieces on one drive, or in one day's link, are saved together, and then the newest whole
  revision opens, even if nothing was sent for it. Drives that come on the same day are saved in turn.
- Pieces that were sent for the open revision, or an older one, aren't saved or counted in the report.
- A delivery says which pieces each revision up to its own kept. That takes no room on either route.
- A lesson opens in an old revision while no newer one is whole. The newer one's pieces are kept.
- A lesson is "on time, in an old revision" if it opened in time, but the newest revision from before
  its unit didn't. A revision that's published after the unit begins doesn't change whether a lesson
  was on time, but it can make a late one later.
- Lessons that are due on the same day go in the order in which they were first published.
- The family's share of the cap is enough to check in daily with the largest inventory that its
  calendar allows. `per_day` limits only the pieces. A link whose `per_day`, or whose remaining cap,
  is less than a piece carries check-ins alone.
- The school sends pieces only on a day when it has heard the family's check-in. After five days
  without one, it plans the mail as if there were no link. Days when the school was off don't count.
- A quarter of the school's share is kept for lessons that are due in this billing period and can
  still be saved. It's released in time to be used before the period ends.
- A lesson that's already late, or is revised after its unit begins, waits on the link behind every
  lesson that the link can save, even one that isn't due for months.
- A lesson is an update if its newest revision was published on or after its unit's first day, and the
  revision that the latest inventory names is whole.
- For each family, take the first of its lessons that need a drive, in rule 7's order. The next drive
  goes to the family for which that comes first, however long ago its unit began, however long its post
  takes, and even if another lesson is then late. A lesson whose parcel went missing, or that's revised
  after its unit began, still counts from its unit's start. In a tie, it goes to:
  1. The family that a drive should reach soonest, allowing `grace_days`. All that it should reach on
     time are equal.
  2. The one with fewer drives away that aren't overdue, going or returning, whatever they carry.
  3. The one listed first.
- A family needs a drive if its link, at half strength, wouldn't bring a lesson by its day, or as soon
  as a drive would if that's later. All that goes before the lesson on the link counts, and a late one
  can't count on the reserve. Half is rounded down, so a link of one piece a day counts as none.
- A lesson with missing pieces that are in no parcel also needs a drive on any day when the link has
  chosen something to bring on time, even a backup, once its family's `days` plus `grace_days` have
  passed since its unit's first day, and since its newest revision was published. For the mail, a link
  makes its choice even on a day without a check-in, until it has been silent for five.
- A drive takes first the lessons that need one when it's mailed, in rule 7's order. Any room left
  takes the others, earliest first, updates or not. Ties are as on the link.
- A parcel is trusted with a lesson if the usual `days` plus `grace_days` would bring it on time. But
  the link keeps a lesson that it can easily bring if a replacement parcel would be too late. Those
  pieces are its backup.
- When a parcel is mailed, the lessons are taken earliest first, counting only missing pieces that are
  in no earlier parcel. The link can easily bring one if, at half strength, it fits by its own day after
  those that already fit. One that doesn't fit, or is already late, takes no room.
- Backups are given only at mailing. A link that comes back after a parcel has gone takes up none.
- Each day the link first chooses the lessons to save, earliest first, without counting backups. Then
  it takes the backups earliest first, and keeps each if all of it fits by its day with everything
  already chosen still on time. Otherwise it relies on the parcel, and brings just the rest of the
  lesson, which may be late if that parcel is lost.
- If the link can't save a lesson's newest revision, and the latest inventory shows at least one piece
  of an unfinished older one, it saves that, provided all its missing pieces fit. It makes no
  difference whether they're in a parcel, or a still older revision is open. It has to be the revision
  that the inventory names, and a piece that it kept is enough.
- That older revision takes its lesson's place on the link, even if a later lesson is then late. While
  it's chosen, the link sends nothing for the newest, even with room to spare that day.
- Drives carry only the newest revision. In deciding whether one is needed, that revision stands among
  the late lessons, with the older one's pieces ahead of it. A piece that both lack counts for each.
- A parcel that was mailed for an earlier revision counts for the pieces that the newest keeps, with
  the trust and the backup that it had. If the family lacks none of those, it's never missed.
- A parcel is missing when an inventory from its last allowed day or later lacks its pieces, or when
  its drive isn't back after twice that time. So a family with no link is sent a second copy if a
  drive is lost on its way back.
- A drive that turns up late is copied as usual, and rejoins the pool unless it has been replaced.
  Then it's retired.
- The school takes in its post before it replaces anything. So a drive that came back during a crash
  isn't replaced, even if its time ran out first.
- Giving up on a parcel doesn't start a drive's time any sooner, and hearing that it was copied doesn't
  stop it.
- A crash strikes partway through its first day: only some of that day's pieces are sent or saved, and
  nothing is mailed. A half-copied drive is copied again later. Disks survive crashes.
- The school pays for a day's pieces before it sends them, so its crash can spend cap on pieces that
  were never sent.
