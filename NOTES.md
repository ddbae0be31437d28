# Notes

## Open questions about the spec
- **Does the cap count both directions, and does it renew?** Taken as yes to both. Each family has a
  cap for each billing period, and lost messages count against it too.
- **Is a lesson that arrives on its unit's first day on time?** Taken as no, since the spec says
  "before each unit begins". It has to be usable by the end of the day before.
- **May a lesson open in an old revision?** Taken as yes, while no newer one is whole, since a child
  is better off with it than with nothing. The pieces of the newer revision are kept.
- **Should the school finish sending a revision that it has since revised?** Taken as no. So a
  revision just before a unit can make a lesson late that the old one would have had on time.

## Rules that must always hold
1. A lesson opens only when every piece of one revision is on our computer, and then it does open.
2. A late drive never replaces newer material, whether that's whole or still arriving.
3. Our link never carries more than its cap in a billing period, whatever crashes or gets lost.
4. The link goes first to the earliest lesson that it can still finish on time.
5. The school never mails a drive that it doesn't have, or loads one with more than it holds.
6. When a parcel goes missing, its pieces are sent again, by the link or on another drive.
