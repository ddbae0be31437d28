# Reviews

## 2027-01-09, at 3dd7fdc
One bug found.

### Bug: a drive that's mailed for an early lesson is filled with a later one instead
Nothing is lost or delayed in either input, and nothing crashes. Run each with `tmp/main - --events`.

**It makes the family's own lesson 30 days late.**

    {"days": 120, "drives": {"count": 1, "size": "4GB"},
     "courses": [{"name": "art", "units": [
       {"name": "a", "starts": 18, "lessons": [{"name": "film", "size": "1700MB"}]},
       {"name": "b", "starts": 21, "lessons": [{"name": "film", "size": "900MB"}]},
       {"name": "c", "starts": 100, "lessons": [{"name": "film", "size": "9GB"}]}]}],
     "families": [{"name": "Hill", "courses": ["art"], "link": {"per_day": "100MB", "cap": "10GB"}}]}

- Right: all three are on time. The link is busy with a, so by NOTES.md b needs a drive, and the one
  that's mailed on day 1 has room for it and arrives on day 15. Take away Hill's link, and the program
  does have all three on time. Having a link shouldn't cost a family a lesson.
- Seen: that drive has a, none of b, and 2,300 pieces of c, whose unit is on day 100. The second, on
  day 29, has only c, though b is late by then. c opens on day 43. b opens on day 50, "30 days late",
  with 0 pieces by mail.

**It takes a scarce drive from another family.**

    {"days": 120, "drives": {"count": 1, "size": "1GB"},
     "courses": [
       {"name": "art", "units": [
         {"name": "first", "starts": 2, "lessons": [{"name": "intro", "size": "300MB"}]},
         {"name": "last", "starts": 100, "lessons": [{"name": "film", "size": "9GB"}]}]},
       {"name": "maths", "units": [
         {"name": "sums", "starts": 20, "lessons": [{"name": "film", "size": "500MB"}]}]}],
     "families": [
       {"name": "Hill", "courses": ["art"], "link": {"per_day": "100MB", "cap": "10GB"},
        "mail": {"days": 10}},
       {"name": "Dale", "courses": ["maths"], "mail": {"days": 10}}]}

- Right: Hill wins the drive on day 1 for the unit of day 2, so the intro goes on it and opens on day
  11. Dale's unit of day 20 is then the earliest, so by rule 7 Dale gets the drive on day 21, and its
  film opens on day 31.
- Seen: Hill gets the drive on days 1, 21 and 41, and each time it has only the film for day 100. The
  intro comes by link, "62 days late". Dale gets the drive on day 61, and is "52 days late". Without the
  intro, Dale gets it on day 1 and is on time.

### For the owner to decide
Each of these follows README.md or NOTES.md, but could hurt. The post takes 5 days in 1 and 2.
1. **Should one family be able to take every replacement?** Two families without links need 900MB for
   day 30, with one drive. If the first one's post loses everything and `replace_after` is 0, it's sent
   23 parcels in a year and the second none. If its computer is just off from day 2 to 200, and
   `replace_after` is 7, the school buys 8 drives and the second family's lesson is 182 days late.
2. **Should an old drive that turns up rejoin the pool?** This is the open question in NOTES.md. With
   `replace_after` 0, a parcel that's 8 days slow costs a new drive, and the sound old one is retired
   while the family still waits for 15GB. So the count to budget for includes drives that were never lost.
3. **Should the school notice a lossy link?** 1200MB for day 41, on a link of 100MB a day with a 10GB
   cap and `loss_percent` 50, is 21 days late with seed 2 and 28 with seed 5. Five drives stay at the
   school throughout, and the post takes 14 days. Over seeds 1 to 8, it's late five times.
4. **Should the reserve be held back from a lesson that's due just after the cap renews?** 1000MB for
   day 32, on a link of 100MB a day with a 1001MB cap, stops on day 8 with 250MB left. An outage on days
   28 to 30 then wastes the reserve, and the lesson is 2 days late after 19 idle days.
5. **Should a revision of which nothing arrived hide an older one?** A 10MB lesson for day 12 is revised
   to 4MB on day 8, on a link of 1MB a day with `loss_percent` 10 and seed 11. Day 8's one piece is lost.
   The first revision lacks 3 pieces with 3 days to go, but is dropped, and the lesson is a day late.

### What else was tried
- 30,000 random terms with revisions, corrections, losses, delays, outages and crashes, checked from the
  JSON by a separate script: the day and order of each replacement, where each drive is, loads, the cap,
  the link's speed, and that lessons open whole and never go back. None broke those, or panicked.
- The edges of `replace_after` and of sizes, a correction that grows a lesson, odd names, empty, cut and
  deeply nested files, a linked file, the program's own output as input, and a full disk. All were fine.
- The largest year, of 250 lessons for 200 families, with various pools. It takes 3 seconds with 300
  large drives, and 11 with 40 small ones. With 100,000 drives of 700MB it takes about 75 seconds and
  2.8 GB, which README.md doesn't foretell, but no school has such a pool.
