# Lessons by Link or Mail

Simulates an outback school that gets lessons onto family computers by a slow, capped satellite link
and a limited pool of mailed drives, and reports when each lesson became usable.

    stet build
    tmp/main examples/term.json            # the report
    tmp/main examples/term.json --events   # what happened each day, and then the report
    tmp/main examples/term.json --json --seed 7

The example's report begins and ends like this:

    Nguyen
    lesson                        starts  rev  published  usable  pieces  by link  by mail  result
    geography/rivers/maps              8    1          1       3     300      300        0  on time
    geography/rivers/flood film        8    1          1      37    2000     2000        0  30 days late
    ...
    Lessons after 75 days: 11 on time, 1 late.
    Drives: 3 at the school, 0 away, 1 overdue.

The same scenario and seed always give the same output. The exit code is 0 even if lessons were late,
1 for a mistake in the scenario, 2 for a wrong option or an unreadable file, and 3 if output was lost.

## What the nodes do
Each day, a **family** copies any drive that has come and mails it back with an inventory of its
pieces. Then it checks in by sending that inventory over the link.

The **school** knows only what those inventories say. Each day it:
1. Gives up on any parcel that's overdue, so that its pieces are needed again.
2. Mails a drive to each family whose link couldn't cope at half strength, earliest need first.
3. Answers each check-in with pieces that no parcel can be trusted to bring on time, starting with
   the earliest lesson that the link can still finish. Lessons that will be late go last.

NOTES.md has the finer rules.

## The scenario
A scenario is a JSON file like [examples/term.json](examples/term.json). Days count from 1. A size is
a number of bytes, or text such as `"300MB"` or `"2GiB"`. A span is `{"from": 3, "to": 5}`, and
includes both days. Fields are required unless a default is given, in parentheses.

| In | Fields |
|-|-|
| the scenario | `days`, `courses`, `families`, `drives` (none), `piece_size` (1MB), `seed` (1), `school_crashes` as spans (none), and `grace_days` (3), the delay that the school allows for in the post |
| `drives` | `count`, `size` |
| a course | `name`, `units` |
| a unit | `name`, the day that it `starts`, `lessons` |
| a lesson | `name`, `size`, the day that it's `published` (1), and `revised` (none), as in `[{"day": 20, "size": "5MB"}]` |
| a family | `name`, the names of its `courses`, `link` (none), `mail` (the defaults below), `crashes` as spans (none) |
| `link` | the sizes `per_day` and `cap`, `period_days` after which the cap renews (30), `loss_percent` of messages (0), `outages` as spans (none) |
| `mail` | `days` each way (14), up to `extra_days` more at random (0), `loss_percent` of trips (0), and the fates of this family's parcels, which are numbered from 1: `"lost": [1]`, `"lost_returning": [2]`, `"delayed": [{"parcel": 3, "days": 20}]` (none) |

A scenario can have up to 10,000 days, 100,000 drives, sizes of 100 TB, and 100 million pieces over
all families. A year of 250 lessons for 200 families takes about 5 seconds and 650 MB. Time grows with
days × families × lessons, and with the square of the number of drives that one lesson fills.

## What's proved, and what isn't
Proved:
- A lesson opens when every piece of one revision has been stored, and not before. An older revision
  never replaces the open one, or removes any piece of a newer one.
- The school's and the family's shares of a link add up to its cap, and neither's meter passes its
  share in a period. Every check-in and every piece is charged, and no charge is forgotten.
- If the link sends anything, it begins with the earliest lesson that its forecast says it can finish
  on time. The forecast, and working out what a family needs, are only tested.
- The pool only lends a drive that's at the school, and a load always fits on its drive.

Checked on every message: the simulated provider keeps its own count, and stops the program if a link
passes its cap.

Only tested: noticing missing parcels and reassigning their pieces, which family gets a drive, the
simulated network and crashes, and the report. Generated terms with every kind of fault check the
rules above from end to end, and that everything arrives in the end. On a faultless link, the lessons
that are on time are compared with a plain model's. The school's choices aren't claimed to be the best
possible.

## The code
In src/, `family` and `shelf` are a family's node, and `school`, `account`, `plan`, `forecast` and
`pool` are the school's. Both use `meter` and `inventory`. `simulation` runs them over `satellite`,
`post` and `crashes`.
