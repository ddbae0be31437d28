# Notes

## Rules that must always hold
1. A lesson opens only when every piece of one revision is on our computer, and then the newest such
   revision does open. A correction needs all its pieces, kept and new, and a piece that it replaced
   never stands in for a new one.
2. A late drive never replaces newer material, whether that's whole or still arriving.
3. Our link never carries more than its cap in a billing period, whatever crashes or gets lost.
4. The link goes first to the earliest lesson that it can still finish on time. A backup never takes the
   room that it needs to save another lesson, and a late lesson never takes away another's backup. It
   sends an older revision only when it can finish that on time, and can't save the newest.
5. The school never mails a drive that it doesn't have, or loads one with more than it holds. Unless
   the school has crashed, none stays there while a family needs one.
6. When a parcel goes missing, every piece of it that the newest revision has, and the family lacks, is
   sent again, by the link or on another drive.
7. A drive never goes to one family while another needs one for a lesson that comes earlier in this
   order: updates come after all other lessons, and within each kind the earliest unit comes first. It
   always carries the lesson that won it, or as much as fits.
8. No piece is sent, by either route, that the latest inventory shows the family has, whichever
   revision it came for.
9. A drive is replaced just when it has been overdue for `replace_after` days and the school is running,
   and never sooner. The drive is then no longer one of the school's, and its return never frees the new
   one. Without `replace_after`, nothing is replaced, and a run neither mentions replacements nor spends
   time on them.

## Other rules that a user would notice
These use README.md's words, and leave out what it says.

### Pieces
- Lessons are simulated by their sizes. Every piece costs a whole `piece_size`, even a lesson's last.
- A lesson's pieces on one drive, or in one day's link, are saved together before any revision opens, and
  the one that opens needn't be the one that they were sent for. Drives that come on the same day are
  saved in turn. Pieces that were sent for the open revision, or an older one, aren't saved or counted.

### The link
- The cap counts both directions, and lost messages too. The family's share is enough to check in daily
  with the largest inventory that its calendar allows. `per_day` limits only the pieces. A link whose
  `per_day`, or whose remaining cap, is less than a piece carries check-ins alone.
- The reserve is a quarter of the school's share, and is only for lessons that can still be saved. It's
  released just in time to be used before the period ends.
- The school sends pieces only on a day when it has heard the family's check-in. It plans the mail as if
  the link were working until five days have passed without one, and then as if there were no link. Days
  when the school was off don't count.
- Lessons that are due on the same day go in the order in which they were first published, on a drive too.
- A lesson that's already late, or is revised after its unit begins, waits behind every lesson that the
  link can save, even one that isn't due for months.
- **Backups.** A parcel is trusted with a lesson if the allowed days would bring it on time. But the link
  backs up a lesson that it can easily bring, if a replacement parcel would be too late.
  - That's settled only at mailing, so a link that comes back later takes up no backups. The lessons are
    taken earliest first, counting only missing pieces that are in no earlier parcel. The link can easily
    bring one if, at half strength, it fits by its own day after those that already fit. One that doesn't
    fit, or is already late, takes no room.
  - Each day the link first chooses the lessons to save, without counting backups. Then it takes the
    backups earliest first, and keeps each if all of it fits by its day with everything already chosen
    still on time. Otherwise it brings just the rest of the lesson, which may be late if the parcel is lost.
- **Older revisions.** The link finishes the one that the latest inventory names, if the family has at
  least one of its pieces, even a kept one, and all the missing ones fit. It makes no difference whether
  they're in a parcel, or a still older revision is open.
  - It takes its lesson's place on the link, even if a later lesson is then late. While it's chosen, the
    link sends nothing for the newest, even with room to spare that day.
  - Drives carry only the newest revision. In deciding whether one is needed, that revision stands among
    the late lessons, with the older one's pieces ahead of it. A piece that both lack counts for each.

### Drives
- A lesson needs a drive, for its missing pieces that are in no parcel, in either of these cases:
  - The link at half strength wouldn't bring them by its day, or as soon as a drive would if that's later.
    All that goes before the lesson on the link counts, and a late one can't count on the reserve. Half is
    rounded down, so a link of one piece a day counts as none.
  - The link has chosen something to bring on time that day, even a backup, and the allowed days have
    passed since the unit's first day, and since the newest revision was published.
- Families are compared by the first of their lessons that need a drive, in rule 7's order, however long
  their post takes, and even if another lesson is then late. A lesson whose parcel went missing, or that's
  revised after its unit began, still counts from its unit's start. In a tie, the drive goes to:
  1. The family that it should reach soonest, allowing `grace_days`. All that it should reach on time are
     equal.
  2. The one with fewer drives away that aren't overdue, going or returning, whatever they carry.
  3. The one listed first.
- The lessons that only fill a drive's spare room go earliest first, updates or not.
- Giving up on a parcel doesn't make its drive overdue any sooner, and hearing that it was copied doesn't
  keep it from being replaced. But the school takes in its post before it replaces anything, so a drive
  that came back during a crash isn't replaced, even if its time ran out first.

### Crashes
- A crash strikes partway through its first day: only some of that day's pieces are sent or saved, and
  nothing is mailed. A half-copied drive is copied again later. Disks survive crashes.
- The school pays for a day's pieces before it sends them, so its crash can spend cap on pieces that
  were never sent.
