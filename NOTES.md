# Notes

## Open questions about the spec
- **What makes one size smaller than another?** A size has several ratings, which needn't rise
  together, so the catalog's own order decides. It's never sorted.
- **Do two small units come before one large one?** By default they don't: every single size is
  tried before any pair. A request can ask for the smallest size first instead.
- **What if a condition lies between two rows of a table, or in both?** Between them it's outside
  the table, since nothing is interpolated. In both, the lower factor counts.

## Rules that must always hold
1. What I'm given meets every one of my demands, with its margin, in exact arithmetic.
2. I'm given the first allowed option that's adequate, and am told that there's none only if none
   is. No size is accepted or passed over because of how another size did.
3. A size is never chosen if my conditions lie outside a table that corrects a rating I need, or if
   I left out something that the table needs to know.
4. Each option before the chosen one is listed, with a demand that it really doesn't meet.
5. The governing demand is the one with the least headroom.
6. A rounded figure never makes an option look better than it is.

## Other rules
- A capacity that's exactly what's required is adequate.
- Headroom is what's spare as a percentage of what's required, margin included. A demand of zero has
  none, and governs only if all the demands are zero or it disqualifies the size.
- If several demands tie, or several disqualify a size, the first in the request governs.
- A size that lacks a demanded rating is disqualified, even by a demand of zero.
- If several tables would disqualify a size for one demand, the first in the request is named.
- `:units_plus` adds the whole of its condition, even if that's a fraction or is negative.
- A table is ignored unless it corrects a rating that's demanded. A factor may be 0, or above 1.
- An option that a size's `max_units` forbids isn't listed as rejected, since no demand ruled it out.
- An empty catalog has no adequate option. An empty list of demands or of unit counts is refused.
- Names and labels are compared exactly, including their case and spaces.
- A report or a refusal's message shows each control character in a name or a label as �, and leaves
  out invisible direction marks. The fields of a `Selection` or a `BadRequest` keep what was given.
