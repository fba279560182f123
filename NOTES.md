# Notes

## Open questions about the spec
- **What makes one size smaller than another?** A size has several ratings, which needn't rise
  together, so the catalog's own order decides. It's never sorted.
- **Do two small units come before one large one?** By default they don't: every single size is
  tried before any pair. A request can ask for the smallest size first instead.
- **What if a condition lies between two rows of a table, or in both?** Between them it's outside
  the table, since nothing is interpolated. In both, the lower factor counts.

## Rules that must always hold
1. What I'm given meets every one of my demands, with its margin, in exact arithmetic.
2. I'm given the first allowed option that's adequate, and am told that there's none only if none
   is. No size is accepted or passed over because of how another size did.
3. A size is never chosen if my conditions lie outside a table that corrects a rating I need, or if
   I left out something that the table needs to know.
4. Each option before the chosen one is listed, with a demand that it really doesn't meet.
5. The governing demand is the one with the least headroom.
6. A rounded figure never makes an option look better than it is.
