# Lessons by Link or Mail

Simulates an outback school that gets lessons onto family computers by a slow, capped satellite link
and a limited pool of mailed drives, and reports when each lesson became usable.

    stet build
    tmp/main examples/term.json            # the report
    tmp/main examples/term.json --events   # what happened each day, and then the report
    tmp/main examples/term.json --json --seed 7

The example's report begins and ends like this:

    Nguyen
    lesson                        starts  rev  published  usable  pieces  by link  by mail  result
    geography/rivers/maps              8    1          1       3     300      300        0  on time
    geography/rivers/flood film        8    1          1      37    2000     2000        0  30 days late
    ...
    Lessons after 75 days: 11 on time, 1 late.
    Drives: 3 at the school, 0 away, 1 overdue.

The same scenario and seed always give the same output. The exit code is 0 even if lessons were late,
1 for a mistake in the scenario, 2 for a wrong option or an unreadable file, and 3 if output was lost.

## What the nodes do
Each day, a **family** copies any drive that has come and mails it back with an inventory of its
pieces. Then it checks in by sending that inventory over the link.

The **school** knows only what those inventories say. Each day it:
1. Gives up on any parcel that's overdue, so that its pieces are needed again.
2. Replaces any drive that has been overdue for `replace_after` days, if the scenario gives that.
3. Mails a drive to each family whose link couldn't cope at half strength, or is still busy with other
   lessons when a late one has waited as long as the post is allowed. It begins with the family that
   needs one for the earliest unit, however long ago that began, but updates come last. A drive takes
   the lessons that need it in that order, and then any others that there's room for.
4. Answers each check-in with pieces that no parcel can be trusted to bring on time, starting with
   the earliest lesson that the link can still finish. It backs up a parcel only with room that no
   such lesson needs. If it can't save a lesson's newest revision, it finishes an older one that's
   partly received, provided that will be on time. Lessons that will be late go last.

An inventory names only the newest revision of each lesson that anything has arrived for. So once one
names a newer revision, an older one isn't taken up again, however little it lacks. That happens even
if the family was listening when the link sent some of the newer one, and it was all lost.

An update is a lesson whose newest revision was published on or after its unit's first day, when the
revision that the latest inventory names is whole. If the inventory names a partial revision, the lesson
is no update, even if the family has an older one open. It then waits for a drive like any other lesson.

A late lesson can wait for ever behind other late pieces, since its wait only has a limit on a day when
the link has something to bring on time. On a link of 100MB a day, a 250MB lesson for day 3 is never
usable, while drives sit idle, if a 100MB lesson for day 2 is revised in full every day.

A lesson is on time if it's usable by the day before its unit begins. NOTES.md has the finer rules.

## The scenario
A scenario is a JSON file like [examples/term.json](examples/term.json). Days count from 1. A size is
a number of bytes, or text such as `"300MB"` or `"2GiB"`. A span is `{"from": 3, "to": 5}`, and
includes both days. Fields are required unless a default is given, in parentheses.

| In | Fields |
|-|-|
| the scenario | `days`, `courses`, `families`, `drives` (none), `piece_size` (1MB), `seed` (1), `school_crashes` as spans (none), and `grace_days` (3), the delay that the school allows for in the post |
| `drives` | `count`, `size`, and `replace_after` (never), from 0 to 10,000 days. See [Replacing drives](#replacing-drives) |
| a course | `name`, `units` |
| a unit | `name`, the day that it `starts`, `lessons` |
| a lesson | `name`, `size`, the day that it's `published` (1), and `revised` (none), as in `[{"day": 20, "size": "5MB"}]` |
| a revision | `day`, `size`, and `changed` (all of it), with which `size` may be left out. See [Corrections](#corrections) |
| a family | `name`, the names of its `courses`, `link` (none), `mail` (the defaults below), `crashes` as spans (none) |
| `link` | the sizes `per_day` and `cap`, `period_days` after which the cap renews (30), `loss_percent` of messages (0), `outages` as spans (none) |
| `mail` | `days` each way (14), up to `extra_days` more at random (0), `loss_percent` of trips (0), and the fates of this family's parcels, which are numbered from 1: `"lost": [1]`, `"lost_returning": [2]`, `"delayed": [{"parcel": 3, "days": 20}]` (none) |

A scenario can have up to 10,000 days, 100,000 drives, sizes of 100 TB, and 100 million pieces over
all families, counting each revision in full. A year of 250 lessons for 200 families takes about 2
seconds and 650 MB. Time grows with days × families × lessons, and with the square of the number of
drives that one lesson fills: 20,000 take about 3 seconds. It also grows with days × pieces, so one
lesson of 100 million pieces takes about 4 seconds to go by link over a year. Each parcel on its way
takes time for every correction since it was mailed: 2,000 that are out for 6,000 days, while their
lesson is corrected daily, take about 30 seconds. Time and memory also grow with the parcels mailed,
which replacements can keep up for ever: 500 drives that are lost and replaced every other day for
10,000 days take about 20 seconds and 900 MB.

## Corrections
A revision that gives `changed` sends only that much again: `{"day": 27, "changed": "5MB"}`. Its `size`
is that of the revision before, unless it gives one. `changed` is rounded up to whole pieces, and that
many of the revision's last pieces are new. It keeps the rest from the revision just before, at the
same positions, including any that that one kept. If it keeps at least one piece it's a correction,
and otherwise it's an ordinary revision.

`changed` can't be 0 or more than `size`, and `size` less `changed` can't be more than the size of the
revision before.

- On the family's computer, a piece counts for every revision that has it, whichever it was sent for.
  After each delivery the newest whole revision opens. One that's passed over has no usable day.
- An inventory shows the kept pieces of the revision that it names, and the school sends just what the
  family lacks of the newest, kept or new.
- A parcel that was mailed before a correction still counts for the pieces that are kept. If it goes
  missing, those go again, and the replaced ones don't.

The report counts each piece once, in the row of the revision that first had it. Here a correction's 5
new pieces came by link while the film was in the post, so the first revision was passed over:

    lesson      starts  rev  published  usable    pieces  by link  by mail  result
    art/a/film      30    1          1       -       900        0      900  on time
                          2          4      11  5 of 900        5        0

With `--json`, that correction has `"pieces":900,"changed":5`. An event about the link names the
revision that the pieces were sent for.

## Replacing drives
A drive is overdue from twice its family's `days` plus twice `grace_days` after it was mailed. With
`"drives": {"count": 1, "size": "5GB", "replace_after": 7}`, the school replaces one that's still not
back 7 days after that, whether or not anyone needs it. One that comes back on that very day isn't
replaced. Without `replace_after`, none ever is.

The new drive has the old one's size and number. It's at the school at once, can be mailed that day, and
may be replaced in its turn. Drives are replaced lowest number first. A crashed school replaces nothing,
even on the crash's first day, and catches up when it restarts.

Each replacement is an event of the family that the old drive was mailed to, and the report's last line
counts them, even if there were none:

    day 24: Hill: drive 1 is replaced
    ...
    Drives: 1 at the school, 0 away, 0 overdue, 1 replaced.

With `--json`, the event's type is `replaced`, with `drive`, and `drives` has `replaced` after `overdue`.

The old drive may only have been slow. If it reaches the family, it's copied as usual. If it then reaches
the school, its inventory is read and it's retired, so the pool never has more than `count` drives. It
still counts as replaced. In JSON this event's type is `retired`, with `drive`:

    day 25: Hill: an old drive 1 turns up at the school and is retired

## What's proved, and what isn't
The numbers are those of the rules in NOTES.md. The proofs are about each step that a node takes.
That the simulation takes those steps on the right days, with the right messages, is only tested.

For the school, a family "lacks" a piece if the newest inventory that it has heard says so. A "backup"
is pieces that the link sends although a parcel should bring them on time. The "reserve" is the part of
the cap that's kept for lessons due in this billing period.

**1 and 2. Lessons open whole, and never go back.** Proved:
- When pieces are stored for a revision that's newer than the open one, they count for every revision
  that has them, and for no other. So a replaced piece never stands in for a new one.
- The newest revision that then has all its pieces, kept and new, opens if it's newer than the open one,
  and that day is recorded as the one on which it became usable. Nothing else opens.
- An older revision never replaces the open one. No piece is lost of the open revision or a newer one,
  and none appears that wasn't delivered.
- An inventory shows just which pieces are missing from a lesson's newest revision, however many
  corrections have been published since the one that it names.

Only tested: working out from `changed` how many pieces are kept, that both nodes are told so, the
report's counts of pieces, and turning the recorded days into results such as "3 days late".

**3. The cap.** Proved: the school's and the family's shares add up to the cap, and neither's meter
passes its share in a period. Every check-in and every piece is charged, and no step of either node
forgets a charge. That the link's total stays within the cap is checked on every message: the
simulated provider keeps its own count, and stops the program if it's over.

**4. What the link sends.** The school goes by a forecast, so a lesson that it chooses to save can still
be late after losses or an outage. Proved:
- The link sends only pieces that the family lacks, and none twice in a day. They're of a lesson's newest
  revision, or of an older one that's partly received, and never of both in a day.
- For the newest revision, it leaves out pieces that a parcel should bring on time, unless they're a
  backup. It plans with all the others that the family lacks.
- The forecast equals running the link a day at a time, at full speed with no losses. The school chooses
  no more than that can deliver in time, backups and older revisions included.
- It only gives up on saving a lesson if neither revision fits beside the chosen lessons that are due no
  later, leaving out their backups. So a backup never takes the room to save a lesson.
- It only takes up an older revision if the newest won't fit after the lessons already chosen.
- It only drops a saved lesson's backup if that would be late, or would make something chosen late.
- If the link sends anything, it begins with the earliest lesson that needs it and that it can save, or
  with a backup that's due no later. The rest of what's chosen follows, earliest first, and each gets all
  that was planned for it before the next starts. Late lessons come last, earliest first.
- It only draws on the reserve as far as the lessons chosen for this period need it. What it holds back
  could still be sent in the rest of the period.

Only tested: that the school is told of each new revision, how it counts a lesson's pieces with and
without their backup, the order of lessons that are due on the same day, the size of the reserve, and
when the link races a late parcel.

**5. Drives.** Proved:
- Each parcel goes on a drive that was at the school, no two on the same one, and that drive is then on
  loan to its family.
- The load that's chosen for a drive fits, and has only pieces that the family lacks.
- After a mailing, no drive is left at the school while a family needs one. Here and under 7 and 11,
  which lessons need a drive is only proved as far as 6 says.
- When a drive that has been replaced comes back, that changes nothing in the pool.

That any other returned drive was on loan is checked on every return. Only tested: that the parcel
carries the load that was chosen, that it's never empty, and that the post keeps an old drive and its
replacement apart.

**6. Missing parcels.** Proved:
- The school's record of a parcel has just the pieces that were chosen for it, and its allowed days.
- A parcel's days run out when an inventory comes from its last allowed day or later, or when its drive
  is due back. When the school looks over its parcels, it gives up on just those whose days have run out
  and that have a piece of a newest revision that the family lacks, whichever revision they were mailed
  for. No piece is then left waiting for such a parcel.
- If the family lacks a piece of a newest revision and it's in no parcel, the link sends it in answer to
  a check-in, unless other pieces take all that it can spare that day, or it's finishing an older
  revision of that lesson. A drive that's loaded takes the piece or is full.
- A family needs a drive if its link, at half strength and with nothing else to send, couldn't bring
  such pieces of a lesson by its day, or as soon as a drive would if that's later. It never needs one
  while all that it lacks is in the post.
- It also needs one for such pieces if the link has chosen anything to bring on time, and the days
  allowed for the post have passed since the lesson's unit began and its newest revision was published.

Only tested: that this wait brings a drive no sooner, that a drive is mailed when other lessons, an older
revision or the reserve would hold a lesson up, and that everything arrives in the end.
Generated tests check the exact day on which a lost parcel is missed and its pieces go again by each
route, and on which a dead link brings a drive, through outages and crashes.

**7 and 11. Who gets a scarce drive, and what's on it.** Proved:
- Each drive goes to a family that needs one for some lesson, and at that moment no family needs one for
  a lesson that comes earlier. Updates come after all other lessons, and each kind goes by the day that
  it's due, however long ago that was, and however long the post takes.
- The load begins with the lesson that won the drive. It has all that the family lacks of that lesson
  and that's in no parcel, or else that lesson fills it.
- The other lessons that need a drive follow in the same order, and then the rest, earliest first. None
  is given room until those before it have all that they can use.

Only tested: which lessons are updates, that a lesson is due the day before its unit starts, and the
order of families, or of a drive's lessons, in a tie. For families with no link, the day and the family
of every parcel are compared with a plain model, with revisions, updates, lost parcels and replacements.

**8. Nothing is sent that the family has reported.** Proved: the link's pieces, and those chosen for a
drive, have none that the school's newest inventory shows, even if a correction has kept them since. A
generated test also follows the pieces themselves through corrections, losses and late parcels, and
checks rules 1, 6 and 8 on them.

**9 and 10. Replacements.** Proved:
- A drive that's mailed is due back after twice the days that the school allows for that family's post.
- The school looks for drives to replace on just the days when it's running.
- It then replaces just those that are away and have been overdue for `replace_after` days or more, and
  none if that isn't given. The new ones are at the school, and the other drives are left alone.
- It lists each replacement once, lowest number first, with the family that the old drive went to.

Only tested: that the days allowed, `replace_after` and the days when the school is running are the
scenario's, that replacing comes after the day's returns and giving up and before mailing, the events,
and the report's count, which is left out without `replace_after`. Generated tests check the exact day
on which each drive is replaced, and each old one is retired, through crashes and delays. Rule 10's
speed is only measured by hand.

**12. Backups.** Proved, of the pieces that are in no earlier parcel when one is mailed:
- A lesson is only given a backup if a replacement parcel would be too late for it, and the link at half
  strength could bring it by its own day, after the backups before it. So a late lesson is given none.
- If a replacement would be too late, a lesson is only refused a backup when it doesn't fit beside the
  other backups that are due no later. So a late lesson takes none of its room.

Only tested: that a late lesson changes nothing in the link's daily choice of backups, beyond what 4
says. A parcel's backups are also compared with a plain model.

**The rest is only tested:** reading a scenario, the simulated link, post and crashes, and the report.
Generated terms with every kind of fault check the rules from end to end. On a faultless link, the
lessons that are on time, and the day on which each revision opens, are compared with plain models. So
is each day's choice of lessons and backups. The school's choices aren't claimed to be the best
possible, and nothing proves that the program can't panic.

## The code
In src/, `family` and `shelf` are a family's node, and `school`, `account`, `manifest`, `need`, `plan`,
`forecast` and `pool` are the school's. Both use `meter`, `inventory` and `history`. `simulation` runs
them over `satellite`, `post` and `crashes`.
