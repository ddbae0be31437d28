# Reviews

## 2027-01-09, at 3dd7fdc
One bug found.

### Bug: a drive that's mailed for an early lesson is filled with a later one instead
Nothing is lost or delayed in either input, and nothing crashes. Run each with `tmp/main - --events`.

**It makes the family's own lesson 30 days late.**

    {"days": 120, "drives": {"count": 1, "size": "4GB"},
     "courses": [{"name": "art", "units": [
       {"name": "a", "starts": 18, "lessons": [{"name": "film", "size": "1700MB"}]},
       {"name": "b", "starts": 21, "lessons": [{"name": "film", "size": "900MB"}]},
       {"name": "c", "starts": 100, "lessons": [{"name": "film", "size": "9GB"}]}]}],
     "families": [{"name": "Hill", "courses": ["art"], "link": {"per_day": "100MB", "cap": "10GB"}}]}

- Right: all three are on time. The link is busy with a, so by NOTES.md b needs a drive, and the one
  that's mailed on day 1 has room for it and arrives on day 15. Take away Hill's link, and the program
  does have all three on time. Having a link shouldn't cost a family a lesson.
- Seen: that drive has a, none of b, and 2,300 pieces of c, whose unit is on day 100. The second, on
  day 29, has only c, though b is late by then. c opens on day 43. b opens on day 50, "30 days late",
  with 0 pieces by mail.

**It takes a scarce drive from another family.**

    {"days": 120, "drives": {"count": 1, "size": "1GB"},
     "courses": [
       {"name": "art", "units": [
         {"name": "first", "starts": 2, "lessons": [{"name": "intro", "size": "300MB"}]},
         {"name": "last", "starts": 100, "lessons": [{"name": "film", "size": "9GB"}]}]},
       {"name": "maths", "units": [
         {"name": "sums", "starts": 20, "lessons": [{"name": "film", "size": "500MB"}]}]}],
     "families": [
       {"name": "Hill", "courses": ["art"], "link": {"per_day": "100MB", "cap": "10GB"},
        "mail": {"days": 10}},
       {"name": "Dale", "courses": ["maths"], "mail": {"days": 10}}]}

- Right: Hill wins the drive on day 1 for the unit of day 2, so the intro goes on it and opens on day
  11. Dale's unit of day 20 is then the earliest, so by rule 7 Dale gets the drive on day 21, and its
  film opens on day 31.
- Seen: Hill gets the drive on days 1, 21 and 41, and each time it has only the film for day 100. The
  intro comes by link, "62 days late". Dale gets the drive on day 61, and is "52 days late". Without the
  intro, Dale gets it on day 1 and is on time.

### For the owner to decide
Each of these follows README.md or NOTES.md, but could hurt. The post takes 5 days in 1 and 2.
1. **Should one family be able to take every replacement?** Two families without links need 900MB for
   day 30, with one drive. If the first one's post loses everything and `replace_after` is 0, it's sent
   23 parcels in a year and the second none. If its computer is just off from day 2 to 200, and
   `replace_after` is 7, the school buys 8 drives and the second family's lesson is 182 days late.
2. **Should an old drive that turns up rejoin the pool?** This is the open question in NOTES.md. With
   `replace_after` 0, a parcel that's 8 days slow costs a new drive, and the sound old one is retired
   while the family still waits for 15GB. So the count to budget for includes drives that were never lost.
3. **Should the school notice a lossy link?** 1200MB for day 41, on a link of 100MB a day with a 10GB
   cap and `loss_percent` 50, is 21 days late with seed 2 and 28 with seed 5. Five drives stay at the
   school throughout, and the post takes 14 days. Over seeds 1 to 8, it's late five times.
4. **Should the reserve be held back from a lesson that's due just after the cap renews?** 1000MB for
   day 32, on a link of 100MB a day with a 1001MB cap, stops on day 8 with 250MB left. An outage on days
   28 to 30 then wastes the reserve, and the lesson is 2 days late after 19 idle days.
5. **Should a revision of which nothing arrived hide an older one?** A 10MB lesson for day 12 is revised
   to 4MB on day 8, on a link of 1MB a day with `loss_percent` 10 and seed 11. Day 8's one piece is lost.
   The first revision lacks 3 pieces with 3 days to go, but is dropped, and the lesson is a day late.

### What else was tried
- 30,000 random terms with revisions, corrections, losses, delays, outages and crashes, checked from the
  JSON by a separate script: the day and order of each replacement, where each drive is, loads, the cap,
  the link's speed, and that lessons open whole and never go back. None broke those, or panicked.
- The edges of `replace_after` and of sizes, a correction that grows a lesson, odd names, empty, cut and
  deeply nested files, a linked file, the program's own output as input, and a full disk. All were fine.
- The largest year, of 250 lessons for 200 families, with various pools. It takes 3 seconds with 300
  large drives, and 11 with 40 small ones. With 100,000 drives of 700MB it takes about 75 seconds and
  2.8 GB, which README.md doesn't foretell, but no school has such a pool.

## 2027-01-09, second review, at 7bfe5c1
One new bug found. The code hasn't changed since the review above, so its bug is still open too.

### Bug: the link drops a lesson that it could easily bring, and sends one that's already late
The drive here has both lessons, so this isn't the bug above. Run it with `tmp/main - --events`.

    {"days": 60, "drives": {"count": 3, "size": "16GB"},
     "courses": [{"name": "art", "units": [
       {"name": "a", "starts": 2, "lessons": [{"name": "film", "size": "800MB"}]},
       {"name": "b", "starts": 21, "lessons": [{"name": "film", "size": "700MB"}]}]}],
     "families": [{"name": "Hill", "courses": ["art"], "link": {"per_day": "100MB", "cap": "10GB"},
                   "mail": {"lost": [1]}}]}

- Right: b opens on day 7, on time. By NOTES.md, "the link keeps a lesson that it can easily bring if a
  replacement parcel would be too late". b takes 7 of its 20 days, or 14 at half strength, and a
  replacement would come on day 32. a can't be on time, so it waits behind b and takes none of its room.
  The program does open b on day 7 if there are no drives, or if a is 2GB.
- Seen: b is left to the parcel, with no backup. The link sends a on days 1 to 8, and is idle on days 9
  to 17. It starts b on day 18, when the parcel is missed, and b opens on day 24, "4 days late".

### For the owner to decide
Each of these follows README.md or NOTES.md, or looks deliberate, but could hurt. The post takes 14 days.
1. **Should a late lesson that the link never gets to be sent a drive?** A link of 100MB a day, with a
   10GB cap, is kept busy by a new 100MB lesson each day, for a unit 7 days later. A 500MB lesson for
   day 3 is "never usable" after 180 days, with no piece sent, while five drives stay at the school.
   Each day the link seems about to be free, so no drive is ever needed.
2. **Should small corrections be able to take every drive?** Two families have no links, and share three
   drives. One's 900MB lesson for day 20 opens on day 15, and has 1MB corrected weekly from day 8. It's
   sent 22 parcels in 200 days, all but the first with one piece. The other's 900MB lesson for day 60,
   published on day 30, is never mailed.
3. **Should a crash cost the cap pieces that were never sent?** 900MB for day 20, on a link with a
   `per_day` and a cap of 1GB, and no drives. The school crashes on day 1, having paid for 900 pieces and
   sent 208. The lesson is 12 days late, and the report shows 307 MB of the 1 GB used in that period.
   NOTES.md doesn't mention this.
4. **Should a link that comes back take up a backup?** 900MB for day 24, on a link of 130MB a day with a
   10GB cap that's out on days 1 to 5. A drive goes on day 5 and is lost. The link works from day 6, but
   is idle until day 22, and the lesson is 5 days late. With no drives it opens on day 12.
5. **Is a parcel still "on the way" once its lesson is revised?** In a tie for a drive, it isn't counted.
   Hill and Dale have no links, share two drives, and each need 900MB for day 30. Hill's is mailed on day
   1 and revised on day 5, when Dale's is published. Hill, listed first, gets the second drive too, and
   Dale is 14 days late. NOTES.md's "fewer parcels on the way" reads as if Dale should get it. Dale would
   then be on time, and Hill on time in the old revision.
6. **Should check-ins be able to take the whole cap?** With 16KB pieces, a 450GB lesson that's published
   on day 200 sets aside all of a 100MB cap from day 1. A 5MB lesson for day 20 gets no piece in 60 days,
   on a link of 10MB a day that carries 960 bytes a period. The report doesn't say why.

### What else was tried
- 12,000 random terms with faults, each compared with variants of itself. A shorter run's events are the
  start of a longer one's, the text's results agree with the JSON, and a usable revision's pieces add
  up. With plenty of drives everything arrives, and other families don't change the first one's results.
- 12,000 random terms without faults. No parcel was given up on, and no drive was replaced. Adding drives,
  raising the cap or speeding up the post never spoiled a term that was all on time. Adding a link did
  twice, each time with a single drive that was away when it was needed.
- 41 ways to write a size, extreme seeds, repeated keys, nulls, a byte order mark and UTF-16. Each was
  read sensibly or refused. No two of 420 pairs of seed and family had the same losses.
- 25 large shapes, such as 5,000 families, 20,000 lessons, daily corrections and 132 outages. The slowest
  took 18 seconds. The most memory was 5.8 GB, for a lesson of 10 million pieces that's mailed again and
  again to a computer that's off for 300 days.
