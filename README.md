# Lessons by Link or Mail

An outback school has to get large lessons onto family computers before each unit begins. Its satellite
links are slow and capped, and its drives are few and take weeks in the post. This program simulates
the school dividing the lessons between the two routes, through losses, crashes and revisions. It
reports when each lesson became usable.

## Run it
A scenario describes the courses, the families and their routes. This one has a family that needs some
maps by day 5, and a large film by day 20:

```sh
stet build
tmp/main - <<'END'
{
  "days": 30,
  "drives": {"count": 1, "size": "16GB"},
  "courses": [{"name": "geography", "units": [
    {"name": "rivers", "starts": 5, "lessons": [{"name": "maps", "size": "300MB"}]},
    {"name": "deserts", "starts": 20, "lessons": [{"name": "film", "size": "4GB"}]}
  ]}],
  "families": [{
    "name": "Nguyen",
    "courses": ["geography"],
    "link": {"per_day": "100MB", "cap": "3GB"},
    "mail": {"days": 9}
  }]
}
END
```

The link brings the maps by day 3, and a drive brings the film on day 10. Lessons travel in pieces, of
1MB here, and the report counts those that came by each route:

```text
Nguyen
lesson                  starts  rev  published  usable  pieces  by link  by mail  result
geography/rivers/maps        5    1          1       3     300      300        0  on time
geography/deserts/film      20    1          1      10    4000        0     4000  on time
Link use by period: 300.0 MB (cap 3.0 GB). Parcels mailed: 1.

Lessons after 30 days: 2 on time.
Drives: 1 at the school, 0 away, 0 overdue.
```

A lesson is on time if it's usable by the day before its unit begins. It's "on time, in an old revision"
if it opened in time, but the newest revision from before its unit didn't. A revision that's published
after the unit begins doesn't change whether a lesson was on time, but it can make a late one later.

You can name a file in place of `-`. [examples/term.json](examples/term.json) is a longer term, with
three families and several faults:

    tmp/main examples/term.json            # the report
    tmp/main examples/term.json --events   # what happened each day, and then the report
    tmp/main examples/term.json --json --seed 7

The same scenario and seed always give the same output. The exit code is 0 even if lessons were late,
1 for a mistake in the scenario, 2 for a wrong option or an unreadable file, and 3 if output was lost.

## What's proved, in short
The rules that the school and the families follow are proved for every input, one step at a time:
- A lesson opens only when every piece of one revision is there, and a late drive never replaces newer
  material.
- The school and the family each pay for what they send from their own share of the link's cap, and
  neither can overspend. The total is also checked on every message.
- If the link sends anything, it begins with the earliest lesson that needs it and that it can still save,
  or with a lesson that's due no later and that it's sending in case a parcel is lost.
- Neither route is given a piece that the family's latest inventory shows it has.
- The school gives up on a missing parcel once its time has run out, and its pieces are then needed again.
- A scarce drive goes to the family that needs one for the earliest lesson, and the load that's chosen
  for it begins with that lesson. Late revisions of lessons that a family already has come last.
- When the school looks over its drives, it replaces just those whose time is up.

The rest is only tested. That includes reading a scenario, the simulated link, post and crashes, taking
the steps on the right days with the right messages, and the report. The school's choices aren't
claimed to be the best possible, and nothing proves that the program can't panic.
[The proofs in detail](#the-proofs-in-detail) says where each proof stops.

## What the school and the families do
Each day, a **family** copies any drive that has come and mails it back with an inventory of its
pieces. Then it checks in by sending that inventory over the link.

The **school** knows only what those inventories say. Each day it takes these steps:
1. It gives up on any parcel that's missing, so that its pieces are needed again.
2. It replaces any drive that has been overdue for `replace_after` days, if the scenario gives that.
3. It mails a drive to each family whose link couldn't cope at half strength, or is still busy with other
   lessons when a late one has waited as long as the post is allowed. It begins with the family that
   needs one for the earliest unit, however long ago that began, but updates come last. A drive takes
   the lessons that need it in that order, and then any others that there's room for.
4. It answers each check-in with pieces that no parcel can be trusted to bring on time, starting with
   the earliest lesson that the link can still finish. It backs up a parcel only with room that no
   such lesson needs. If it can't save a lesson's newest revision, it finishes an older one that's
   partly received, provided that will be on time. Lessons that will be late go last.

These words have exact meanings, and NOTES.md has the finer rules:
- The post is **allowed** a family's `days` plus `grace_days` each way.
- A parcel that's still needed is **missing** when an inventory from its last allowed day or later lacks
  its pieces, or failing that, once its drive is overdue. So a family with no link is sent a second copy
  if a drive is lost on its way back.
- A drive is **overdue** if it isn't back twice the allowed days after it was mailed.
- A **backup** is pieces that the link sends although a parcel should bring them on time.
- The **reserve** is the part of the cap that's kept for lessons that are due in this billing period.
- An **update** is a lesson whose newest revision was published on or after its unit's first day, when
  the revision that the latest inventory names is whole. If the inventory names a partial revision, the
  lesson is no update, even if the family has an older one open.

## The scenario
A scenario is written in JSON, and its days count from 1. A size is a number of bytes, or text such as
`"300MB"` or `"2GiB"`. A span is `{"from": 3, "to": 5}`, and includes both days. Fields are required
unless a default is given, in parentheses.

| In | Fields |
|-|-|
| the scenario | `days`, `courses`, `families`, `drives` (none), `piece_size` (1MB), `seed` (1), `school_crashes` as spans (none), and `grace_days` (3), the delay that the school allows for in the post |
| `drives` | `count`, `size`, and `replace_after` (never), from 0 to 10,000 days. See [Replacing drives](#replacing-drives) |
| a course | `name`, `units` |
| a unit | `name`, the day that it `starts`, `lessons` |
| a lesson | `name`, `size`, the day that it's `published` (1), and `revised` (none), as in `[{"day": 20, "size": "5MB"}]` |
| a revision | `day`, `size`, and `changed` (all of it), with which `size` may be left out. See [Corrections](#corrections) |
| a family | `name`, the names of its `courses`, `link` (none), `mail` (the defaults below), `crashes` as spans (none) |
| `link` | the sizes `per_day` and `cap`, `period_days` after which the cap renews (30), `loss_percent` of messages (0), `outages` as spans (none) |
| `mail` | `days` each way (14), up to `extra_days` more at random (0), `loss_percent` of trips (0), and the fates of this family's parcels, which are numbered from 1: `"lost": [1]`, `"lost_returning": [2]`, `"delayed": [{"parcel": 3, "days": 20}]` (none) |

### Corrections
A revision that gives `changed` sends only that much again: `{"day": 27, "changed": "5MB"}`. Its `size`
is that of the revision before, unless it gives one. `changed` is rounded up to whole pieces, and that
many of the revision's last pieces are new. It keeps the rest from the revision just before, at the
same positions, including any that that one kept. If it keeps at least one piece it's a correction,
and otherwise it's an ordinary revision, which shares no pieces with earlier ones and travels in full.

`changed` can't be 0 or more than `size`, and `size` less `changed` can't be more than the size of the
revision before.

- On the family's computer, a piece counts for every revision that has it, whichever it was sent for.
  After each delivery the newest whole revision opens. One that's passed over has no usable day.
- An inventory shows the kept pieces of the revision that it names, and the school sends just what the
  family lacks of the newest, kept or new.
- A parcel that was mailed before a correction still counts for the pieces that are kept, with the trust
  and the backup that it had. If it goes missing, those go again, and the replaced ones don't. If the
  family lacks none of them, it's never missed.
- A delivery says which pieces each revision up to its own kept. That takes no room on either route.

The report counts each piece once, in the row of the revision that first had it. Here a correction's 5
new pieces came by link while the film was in the post, so the first revision was passed over:

    lesson      starts  rev  published  usable    pieces  by link  by mail  result
    art/a/film      30    1          1       -       900        0      900  on time
                          2          4      11  5 of 900        5        0

With `--json`, that correction has `"pieces":900,"changed":5`. An event about the link names the
revision that the pieces were sent for.

### Replacing drives
With `"drives": {"count": 1, "size": "5GB", "replace_after": 7}`, the school replaces a drive that's
still not back 7 days after it became overdue, whether or not anyone needs it. One that comes back on
that very day isn't replaced. Without `replace_after`, none ever is.

The new drive has the old one's size and number. It's at the school at once, can be mailed that day, and
may be replaced in its turn. Drives are replaced lowest number first. A crashed school replaces nothing,
even on the crash's first day, and catches up when it restarts.

Each replacement is an event of the family that the old drive was mailed to, and the report's last line
counts them, even if there were none:

    day 24: Hill: drive 1 is replaced
    ...
    Drives: 1 at the school, 0 away, 0 overdue, 1 replaced.

With `--json`, the event's type is `replaced`, with `drive`, and `drives` has `replaced` after `overdue`.

A drive that turns up late is copied as usual, and its inventory is read when it reaches the school. It
rejoins the pool unless it has been replaced. In that case it's retired, so the pool never has more than
`count` drives, and it still counts as replaced. In JSON this event's type is `retired`, with `drive`:

    day 25: Hill: an old drive 1 turns up at the school and is retired

## Where the school does badly
These all follow from its rules, and the report doesn't explain them.
- **A late lesson can wait for ever behind other late pieces.** Its wait only has a limit on a day when
  the link has something to bring on time. On a link of 100MB a day, a 250MB lesson for day 3 is never
  usable, while drives sit idle, if a 100MB lesson for day 2 is revised in full every day.
- **One family can take every replacement drive.** If two families need the only drive for the same unit,
  and the first one's post loses everything, it can be sent 23 parcels in a year and the second none. A
  computer that's off for months does much the same.
- **The school doesn't notice a lossy link.** It plans as if nothing were lost, so a link that loses half
  of its messages can leave a lesson weeks late while drives sit idle.
- **The reserve is held back from a lesson that's due just after the cap renews.** It's only released in
  the period's last days, so an outage then wastes it, and the lesson can be late after weeks of idleness.
- **Check-ins can take the whole cap.** Their share is set aside from day 1, for lessons that aren't yet
  published too. With 16KB pieces, one 450GB lesson leaves nothing of a 100MB cap for any lesson's pieces.
- **A newer revision hides an older one, however little that lacks.** An inventory names only the newest
  revision that anything has arrived for, and the link doesn't go back to an earlier one. That happens
  even if the family was listening when the link sent some of the newer one, and it was all lost.

## Size and time
A scenario can have up to 10,000 days, 100,000 drives, sizes of 100 TB, and 100 million pieces over
all families, counting each revision in full. Within those limits, these are what make a run slow:

| The cost grows with | For example | That takes about |
|-|-|-|
| days × families × lessons | a year of 250 lessons for 200 families | 2 seconds and 650 MB |
| the parcels in the post at once | that year with 100,000 drives of 700MB | 70 seconds and 3 GB |
| days × pieces | one lesson of 100 million pieces, by link over a year | 8 seconds |
| the square of the drives that one lesson fills | 20,000 drives | 8 seconds |
| parcels × the corrections since each was mailed | 2,000 parcels that are out for 6,000 days, while their lesson is corrected daily | 35 seconds |
| the parcels mailed, which replacements can keep up for ever | 500 drives that are lost and replaced every other day for 10,000 days | 20 seconds and 900 MB |

## The proofs in detail
For the school, a family "lacks" a piece if the newest inventory that it has heard says so.

**Opening lessons.** Pieces that are stored for a revision newer than the open one count for every
revision that has them, and for no other. The newest revision that's then whole opens if it's newer than
the open one, that day is recorded as the one on which it became usable, and nothing else opens. No piece
is lost of the open revision or a newer one, and none appears that wasn't delivered. An inventory shows
just which pieces are missing from a lesson's newest revision, however many corrections have been
published since the one that it names.

Working out from `changed` how many pieces are kept is only tested, as is telling the school and the
family so. So are the report's counts of pieces, and its results such as "3 days late".

**The cap.** The two shares add up to the cap, and neither's meter passes its share in a period. Every
check-in and every piece is charged, and no step forgets a charge. The simulated provider keeps its own
count of the total, and stops the program if that's over the cap.

**What the link sends.** The school goes by a forecast, so a lesson that it chooses to save can still be
late after losses or an outage. These rules are proved:
- The link sends only pieces that the family lacks, and none twice in a day. They're of a lesson's newest
  revision, or of an older one that's partly received, and never of both in a day.
- For the newest revision, it leaves out pieces that a parcel should bring on time, unless they're a
  backup. It plans with all the others that the family lacks.
- The forecast equals running the link a day at a time, at full speed with no losses. The school chooses
  no more than that can deliver in time, backups and older revisions included.
- It only gives up on saving a lesson if neither revision fits beside the chosen lessons that are due no
  later, leaving out their backups. So a backup never takes the room to save a lesson.
- It only takes up an older revision if the newest won't fit after the lessons already chosen.
- It only drops a saved lesson's backup if that would be late, or would make something chosen late.
- If the link sends anything, it begins with the earliest lesson that needs it and that it can save, or
  with a backup that's due no later. The rest of what's chosen follows, earliest first, and each gets all
  that was planned for it before the next starts. Late lessons come last, earliest first.
- It only draws on the reserve as far as the lessons chosen for this period need it. What it holds back
  could still be sent in the rest of the period.

That the school is told of each new revision is only tested. So are how it counts a lesson's pieces with
and without their backup, the order of lessons that are due on the same day, the size of the reserve,
and when the link races a late parcel.

**Backups at mailing.** Of the pieces that are in no earlier parcel, a lesson's are only given a backup
if a replacement parcel would be too late, and the link at half strength could bring them by their day,
after the backups before them. If a replacement would be too late, they're only refused one when they
don't fit beside the other backups that are due no later. So a late lesson is given none, and takes no
room from another. That it changes nothing in the link's daily choice of backups is only tested.

**Missing parcels.** The school's record of a parcel has just the pieces that were chosen for it, and its
allowed days. When it looks over its parcels, it gives up on just those whose days have run out and that
have a piece of a newest revision that the family lacks. No piece is then left waiting for such a parcel.
If the family lacks a piece of a newest revision and it's in no parcel, a drive that's loaded takes it or
is full. The link sends it in answer to a check-in, unless other pieces take all that it can spare that
day, or it's finishing an older revision of that lesson. That everything arrives in the end is only tested.

**Who needs a drive.** A family needs one if its link, at half strength and with nothing else to send,
couldn't bring a lesson's pieces that are in no parcel by its day, or as soon as a drive would if that's
later. It also needs one for such pieces if the link has chosen anything to bring on time, and the days
allowed for the post have passed since the lesson's unit began and its newest revision was published. It
never needs one while all that it lacks is in the post.

That this wait brings a drive no sooner is only tested, as is mailing one when other lessons, an older
revision or the reserve would hold a lesson up. Where the rules below speak of needing a drive, they're
only proved this far.

**Mailing drives.** These rules are proved:
- Each parcel goes on a drive that was at the school, no two on the same one, and that drive is then on
  loan to its family. After a mailing, no drive is left at the school while a family needs one.
- Each drive goes to a family that needs one for some lesson, and at that moment no family needs one for
  a lesson that comes earlier. Updates come after all other lessons, and each kind goes by the day that
  it's due, however long ago that was, and however long the post takes.
- The load that's chosen fits, and has only pieces that the family lacks. It begins with the lesson that
  won the drive, and has all that the family lacks of it and that's in no parcel, or else is filled by it.
- The other lessons that need a drive follow in the same order, and then the rest, earliest first. None
  is given room until those before it have all that they can use.

Which lessons are updates is only tested. So are the order in a tie, that a lesson is due the day before
its unit starts, and that the parcel carries the load that was chosen and is never empty.

**Replacing drives.** A drive that's mailed is due back after twice the days that the school allows for
that family's post. The school looks for drives to replace on just the days when it's running. It then
replaces just those that have been overdue for `replace_after` days or more, and none if that isn't
given. The new ones are at the school, and the other drives are left alone. It lists each replacement
once, lowest number first, with the family that the old drive went to. When a replaced drive comes back,
that changes nothing in the pool. That any other returned drive was on loan is checked on every return.

It's only tested that the days allowed, `replace_after` and the school's crashes are the scenario's, that
replacing comes after the day's returns and giving up and before mailing, and that the post keeps an old
drive and its replacement apart. So are the events and the report's count. That a run without
`replace_after` spends no time on replacements is only measured by hand.

**What the tests add.** Generated terms with every kind of fault check the rules from end to end. They
check the exact day on which a lost parcel is missed and its pieces go again, a dead link brings a drive,
and a drive is replaced or retired. Another test follows the pieces themselves through corrections,
losses and late parcels. Plain models are compared with the link's daily choices and a parcel's backups,
with the lessons that a faultless link has on time and the day on which each revision opens, and with
the day and the family of every parcel for families with no link.

## The code
In src/, `family` and `shelf` are a family's node, and `school`, `account`, `manifest`, `need`,
`forecast` and `pool` are the school's. Both use `meter`, `inventory` and `history`. `simulation` runs
them over `satellite`, `post` and `crashes`.

The school's choices are made in src/plan/. `rounds` chooses what the link can bring on time, `queue`
puts the late lessons behind that, and `link` takes a day's pieces from the queue. `ranking` says which
lessons need a drive, `loading` fills one, and `backups` says what the link goes on sending. Both routes
use `packing`.

A module's tests are beside it. src/stories/ runs the whole command, with a file for each subject, and
src/trials/ has the generated terms and the models of them. `stet prove --thorough` and
`stet test --thorough --scripts` run all the checks.
