# Notes

## Rules that must always hold
A limit is a kind of demand, so a rule about demands covers limits too.
1. What I'm given meets every one of my demands, with their margins, in exact arithmetic. If I say
   that one unit may be out, it does so both with all its units running and when it loses one.
2. I'm given the first allowed option that's adequate. I'm told that none is adequate, or that none
   is allowed, only if that's so. No size is accepted or passed over because of how another size did.
3. A size is never chosen if my conditions lie outside a table that corrects a rating I need or
   limit, or if I left out something that the table needs to know.
4. Each option before the chosen one is listed, with a demand that it really doesn't meet.
5. No demand has less headroom than the governing one, or less to spare than it's shown with. If one
   unit may be out, that's so both with one out and with all running.
6. A rounded figure never makes an option look better than it is, and in a report, a demand reads as
   met exactly when it is.
7. A mistake in my request that's refused is really there, and every request with one is refused.
8. Every condition that I give is either used or named as unused, and never both.

## Other rules
These are the ones that neither SPEC.md nor README.md gives.
- A factor may be 0, or above 1.
- A size that lacks a demanded rating is disqualified, even by a demand of zero.
- A table that corrects no demanded rating isn't looked up.
- A demand and a limit on the same rating each take their own factor from rows that overlap.
- The demand that's made from a limit has the default load, which has no effect on it.
- If a demand disqualifies a size both with one unit out and with all running, its check is the one
  for one unit out.
- Whether a condition is used goes by the tables' columns alone, whatever their rows say and whichever
  sizes are tried. So a program can read the unused ones even if no option is allowed.
- An empty list of demands or of unit counts is refused, whether or not one unit may be out.
- Of several mistakes, a refusal names the first in this order: an empty list, a repeated name, a
  table's ratings or rows, a table's negative count or unknown size, and a limit with a shared load.
  Every table's ratings and rows come before any table's counts and sizes.
- A `Selection` that a caller builds field by field is taken to have had options to try, unless it
  sets `no_option_is_allowed` and has none chosen or rejected.
- A report or a refusal's message shows each control character in a name or a label as �, and leaves
  out invisible direction marks. The fields of a `Selection` or a `BadRequest` keep what was given.
