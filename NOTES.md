# Notes

## Open questions about the spec
None.

## Rules that must always hold
A limit is a kind of demand, so a rule about demands covers limits too.
1. What I'm given meets every one of my demands, and stays within every limit, with their margins,
   in exact arithmetic.
2. I'm given the first allowed option that's adequate, and am told that there's none only if none
   is. No size is accepted or passed over because of how another size did.
3. A size is never chosen if my conditions lie outside a table that corrects a rating I need or
   limit, or if I left out something that the table needs to know.
4. Each option before the chosen one is listed, with a demand that it really doesn't meet.
5. The governing demand is the one with the least headroom.
6. A rounded figure never makes an option look better than it is.
7. A mistake in my request that's refused is really there, and every request with one is refused.
8. In a report, a demand's capacity reads as at least what's required exactly when the demand is met.
   So a limit reads as kept exactly when it is.
9. If I say that one unit may be out, what I'm given can lose a unit and still meet my demands, with
   their margins, in exact arithmetic.
10. If one unit may be out, no demand is shown with more to spare than it has, either with one out
    or with all running, and none has less headroom either way than the governing one.
11. Every condition that I give is either used or named as unused, and never both.
12. I'm told that no option is allowed only if none is.

## Other rules
- The catalog's order says which size is smaller. It's never sorted.
- By default, single units come before pairs.
- Nothing is interpolated. The lowest of overlapping rows counts, but for a limit the highest does,
  even if another demand reads the same rating.
- An option comes to its rating, times the limit's multiplier and each factor, combined over its
  units, and then raised by the margin.
- A limit has to say how units combine. A setting of the other kind of demand can't be given, or is
  refused. The demand that's made from a limit keeps the default load, which has no effect on it.
- A value of the wrong kind for a row that might apply disqualifies the size.
- A capacity that's exactly what's required is adequate, and so is coming to exactly a limit.
- Headroom is what's spare as a percentage of what's required, margin included. A demand of zero has
  none, and governs only if no demand has any or it disqualifies the size.
- For a limit, the amount counts as the capacity, and what the option comes to as what's required.
  So an option that comes to zero has no headroom, like a demand of zero.
- A limit's corrected figure and what the option comes to are rounded up, and the rest down.
- If several demands tie, or several disqualify a size, the first in the request governs.
- A size that lacks a demanded rating is disqualified, even by a demand or a multiplier of zero.
- If several tables would disqualify a size for one demand, the first in the request is named.
- A table that corrects no demanded rating isn't looked up.
- Whether a condition is used goes by the tables' columns alone, whatever their rows say and whichever
  sizes are tried. So a program can read the unused ones even if no option is allowed.
- A factor may be 0, or above 1.
- An empty list of demands or of unit counts is refused.
- A `Selection` that a caller builds field by field is taken to have had options to try, unless it
  sets `no_option_is_allowed`.
- Names and labels are compared exactly, including their case and spaces.
- A report or a refusal's message shows each control character in a name or a label as �, and leaves
  out invisible direction marks. The fields of a `Selection` or a `BadRequest` keep what was given.
- If one unit may be out, an option is still all the units that are installed, for its name, its
  place in the order, the unit counts and `max_units`. A single unit isn't allowed, or listed.
- It's ruled out if it fails either with one unit out or with all running. Each demand gets the
  figures for whichever leaves it less to spare, and a table counts the units that run. Being
  disqualified counts as the least. A tie goes to one unit out, even between two disqualifications.
- If one unit may be out and no option is allowed, the report's one line blames that, even for an
  empty catalog. An empty list of unit counts is still refused.
