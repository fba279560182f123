# sizing
This package picks the smallest catalog size that meets all your demands, and names the demand that
ruled out each smaller one. It suits cables, pumps, shelves, servers and anything else that comes in
standard sizes, with ratings that shrink under heat, crowding or age. You give it a catalog, tables
that correct the ratings, and demands with safety margins. It works in exact arithmetic, so rounding
never gets a size accepted.

Start with [the example](#choose-a-size), and read [what's proved](#whats-proved),
[what's only tested](#whats-only-tested) and [the warnings](#warnings) before you rely on an answer.
The fine points come after those: [the request](#the-request), [the answer](#the-answer),
[upper limits](#upper-limits) and [one unit out](#one-unit-out).

## Choose a size
Run `stet add PATH local/sizing` in your project, where PATH is this folder. Then save this program as
main.stet, and run it with `stet run main.stet`. It chooses one or two pumps that will still deliver
enough after ten years of wear.

```stet
import local/sizing { Amount, CatalogSize, Demand, Request, Row, Table }

fn pump(name: Str, flow: Amount, head: Amount) -> CatalogSize {
  CatalogSize { name, ratings: Map.of_pairs([("flow", flow), ("head", head)]) }
}

fn main() {
  wear = Table {
    name: "wear",
    corrects: ["flow"],
    columns: [:condition("years")],
    rows: [
      Row { cells: [:between(0, 5)], factor: 1 },
      Row { cells: [:above_up_to(5, 15)], factor: 0.85 },
    ],
  }

  selection = sizing.select(Request {
    catalog: [pump("P40", 40, 18), pump("P60", 60, 32)],
    tables: [wear],
    conditions: Map.of_pairs([("years", :number(10))]),
    demands: [
      Demand { name: "peak", rating: "flow", amount: 55, margin_percent: 10, load: :shared },
      Demand { name: "lift", rating: "head", amount: 20 },
    ],
    unit_counts: [1, 2],
  })

  Console.print(sizing.report(selection))
}
```
```
Chosen: 2 × P60
Governing demand: lift, has 32.00 and needs 20.00 (60.00% headroom)

Demand  Rating and corrections  Corrected  Capacity  Required  Spare  Headroom
peak    60 × 0.85 (wear)            51.00    102.00     60.50  41.50    68.59%
lift    32                          32.00     32.00     20.00  12.00    60.00%

Ruled out  By    Because
P40        peak  has 34.00 and needs 60.50 (-43.81% headroom)
P60        peak  has 51.00 and needs 60.50 (-15.71% headroom)
2 × P40    lift  has 18.00 and needs 20.00 (-10.00% headroom)
```
An *option* is a size and a number of units of it, such as two of P60. `select` tries the options in
order, and chooses the first that's *adequate*, which means that it meets every demand. A demand's
*headroom* is what it has to spare, as a percentage of what it requires with its margin. The demand
with the least headroom *governs*. A size is *disqualified* if it lacks a rating that you need, or if
a table has no factor for it.

A demand can also be an [upper limit](#upper-limits), such as a voltage drop, and you can ask for an
option that carries on with [one unit out](#one-unit-out). For a longer example, run
`stet run demo/main.stet` in this folder. It sizes a cable, with tables that depend on the size and
on the number of cables.

## What's proved
`select`, `report` and `trial_report` always end, and never overflow or panic, unless memory or the
stack runs out. The only recursion is in the `big` library's arithmetic on very long numbers.

The rules below hold for the request as you typed it. They can't tell that a label is
[misspelled](#warnings), or that the catalog is out of order. A limit counts as a demand.

These are proved of the choice:
- The chosen option is an allowed one, and meets every demand with its margin, in exact arithmetic.
- An option meets a limit exactly when it isn't disqualified, and [comes to](#upper-limits) at most
  the amount. A margin can only make a limit stricter. `as_demand` keeps every setting.
- If one unit may be out, "adequate" means that an option has at least two units, and meets every
  demand both with one out and with all running.
- No allowed option before the chosen one is adequate. If nothing is chosen, none is adequate.
- The rejected options are exactly the allowed ones before the chosen one, in order and once each.
  Each really fails its governing demand.
- `no_option_is_allowed` is true exactly when none is. A report begins "No option is allowed" only
  then. Otherwise, if nothing is chosen, it begins "No option is adequate.", whatever `rejected` holds.
- `select` fails exactly when the request has one of the mistakes in `BadRequest`, and the one that
  it names is really there. With an empty catalog, no rating or size counts as unknown.

These are proved of the tables that correct a demanded rating:
- A size is chosen only if each has a row that applies, and no row that might apply but for a value
  that's missing or of the wrong kind.
- Of the rows that apply, the lowest factor is used, or for a limit the highest.
- Each column reads the value that it names, to the last digit. A range includes just the ends that
  it says, and a name or a label matches only if it's exactly the same.
- No table counts fewer of the chosen option's units than are running.
- `unused_conditions` has each condition of yours that none of them reads, and no other name.

These are proved of each option's checks, of which there's one for each demand:
- A check that isn't disqualified lists the catalog's rating, any multiplier, and the name and factor
  of each table that corrects it, in order. They multiply out to its corrected rating. Its capacity,
  requirement and headroom are exact.
- A disqualified check names the missing rating, or else the first table that gave no factor. It says
  rightly whether the size was outside that table, or a value couldn't be used.
- A check has a `limit` exactly when its demand is one, and that's the amount.
- The governing demand is the first that disqualified the size, or else the first with the least
  headroom. A demand of zero counts as having the most, as does a limit where the option comes to zero.
- If one unit may be out, each check is for whichever leaves its demand less to spare, with a tie
  going to one unit out. `has_one_unit_out` rightly says which, and a trial's is its governing check's.
- So no demand has less to spare than its check shows, either with one out or with all running, and
  none has less headroom either way than the governing one. That holds for rejected options too.

These are proved of the figures that people read:
- `Figures` rounds what's required and a limit's corrected figure up, and the rest down, to the places
  that you ask for. A shortfall, or an excess over a limit, shows however small it is. Each figure
  prints just as it was rounded.
- A report rounds the same way in each demand's row, even a disqualified one, and in the two figures
  of "has … and needs …" or "comes to … and is limited to …".
- There, a demand reads as met exactly when it is. Places are added only where a demand that's met
  would look short, and no more than that takes. A row's headroom gets none.

## What's only tested
The proofs about reports stop at one row, one reason or the first words. These things are only tested:
- How a report is put together: which options, demands and reasons it shows, that it passes on your
  `places`, and its wording and layout, including how each reason ends and the "Running" column.
- The text of a report's "Rating and corrections" column, and of the headroom in a reason.
- The order of the unused conditions, and the line of a report that names them.
- The text of what a table was asked, as in `ambient = 65`, and of a `BadRequest`.
- Which mistake a refusal names, if the request has several.
- That no name or label can add a line to a report or a refusal, or control a terminal.
- That a count of units can't be confused with a size's name.
- That allowing more options after the chosen one adds almost no time.
- The default values of fields, and that `Number.read`, `Amount.of` and `Units.of` refuse bad input.

The tests compare every figure, reason and report with those of a plain model, on over 25,000
generated requests. Some have small whole numbers, which often tie. The others have negative,
six-place and huge numbers, names that are nearly the same, and demands within a millionth of a
capacity. Both kinds are tried with plain demands, with limits and with one unit out, and a request
that has a mistake has to be refused. A script also runs very large requests, with up to 20,000
options tried, 2,000 tables, and 100,000 sizes or conditions.

## Warnings
### Mistakes that can give you the wrong size
**List the catalog from the smallest size to the largest.** The package never sorts it, and can't
tell that it's out of order.

**A row of just `:anything` accepts conditions that lie beyond all the other rows.** If a table only
matters sometimes, spell the other cases out, in rows whose factor is 1.

**Don't mix labels and numbers in one column.** If a row might apply, but a value that it needs is
missing, or is a label in place of a number or the reverse, the size is disqualified.

**A misspelled label can lose a row's factor without a word.** Some misspelled sizes are
[refused](#refusals), but nothing is said in these cases:
- The name that you typed is another size's, or you left the size's row out and a catch-all applies.
- The column has no `:anything`, but another row that spells the size rightly applies as well.
- The label is for a condition or a property, and another row applies. There's no list of those
  labels to check it against.

**The list of unused conditions can't reveal a missing table whose conditions another table uses.**
If it does name a condition, look for a table that you left out, or a misspelled name.

**A limit that's read from JSON as a plain `Demand` becomes a minimum,** so that a 300 W size passes
a 200 W limit. `json.decode` skips the `in_parallel` that it doesn't know, before this package can
see it. Read limits as `Limit`s, in a list of their own, and use `json.decode_strict`, which refuses
one that's among the demands:

```stet
import json { Json }

data Needs is Json { demands: List<Demand> = [], limits: List<Limit> = [] }

fn read_demands(text: Str) -> List<Demand> {
  needs = json.decode_strict<Needs>(text)
  needs.demands + needs.limits.map(limit => limit.as_demand())
}
```

**An option that may lose a unit still has to do with all its units running,** as they do from day to
day. One more unit can take a total over a limit that `:adds_up`, crowd the others, or lie outside a
table, so a table that counts units needs rows for both counts. Three 300 W servers under a 900 W
limit are adequate, but show no headroom.

### Ways to misread an answer
**Names and labels are compared exactly, even where they look alike.** "P40" and "P40 " with a space
are two sizes, so a report can seem to choose one that it also rules out.

**A right-to-left name, such as a Hebrew one, can reorder its row in some viewers,** so that the
figures are under the wrong headings. The text itself and the fields that your program reads are in
the right order.

**`Figures.of` can make a demand that's met look short,** since it never [adds places](#rounding) as
a report does. In your own display, go by `check.passes()` or the headroom, which is negative only
for a real shortfall.

**`check.required` is just zero for a limit that disqualified the size.** Read `check.comes_to()`,
which is none there.

### Memory, time and panics
**Memory grows with options times demands,** since each rejected option keeps all its checks. With
three tables a check takes about 660 bytes, so trying 800 options against 8,760 demands takes 4.7 GB.

**Each option that's tried reads the whole of every table that it needs.** With a table that names
100,000 sizes, trying them all takes about 20 seconds.

**`Amount(n)` and `Units(n)` panic if the number is out of range,** since it's checked at run time.
`Amount.of(n)` and `Units.of(n)` return none instead.

## The request
| In a `Request` | What it is |
|-|-|
| `catalog` | The sizes, from the smallest to the largest. Each has named `ratings`, and may have `properties` for tables to read, and a `max_units`. |
| `tables` | Each multiplies the ratings that it `corrects` by the factor of the row that applies. |
| `conditions` | Named numbers and labels, for tables to read. |
| `demands` | Each needs a rating to be at least its `amount`, plus `margin_percent`. Units in parallel add up only for `load: :shared`. [Upper limits](#upper-limits) go here too, in any order or alone. No two may share a name. |
| `unit_counts` | The numbers of identical units that may be used. The default is `[1]`. |
| `prefer` | `:fewest_units`, the default, tries every size singly before any pair. `:smallest_size` tries every count of a size before the next size. |
| `one_unit_may_be_out` | Whether an option also has to do with [one unit out](#one-unit-out). The default is `false`. |

### Numbers
Numbers are decimals with up to six places, below about 9.2 trillion. `Number.read(text)` reads one,
and returns none rather than rounding it. Ratings, factors, demands, multipliers and margins are
Amounts, which can't be negative, and `Amount.of(number)` checks that. Everything that's worked out
from them is an exact fraction of any size.

### Tables
A table's column is a `:condition(name)`, a size's `:property(name)`, the `:size_name`, the number of
`:units`, or `:units_plus(name)`, which adds a condition to that number. A row has a cell for each
column: `:anything`, `:label(text)`, `:exactly(n)`, `:at_most(n)`, `:at_least(n)`, `:below(n)`,
`:above(n)`, `:between(low, high)`, `:above_up_to(low, high)` or `:from_below(low, high)`.
- If no row applies, the size is disqualified. Nothing is interpolated or extrapolated.
- If several rows apply, the lowest factor counts, or for a limit the highest.
- If a row might apply, but a value that it needs is missing or of the wrong kind, the size is
  disqualified.

### Refusals
`select` fails with a `BadRequest` for a mistake such as a repeated name, or a table that corrects a
rating which no size has. A mistake in a table is refused even if the table corrects no rating that's
demanded.
- A request is refused if a `:units_plus` column's condition is below zero. Zero and fractions are
  allowed, and so is a negative condition that only other columns read.
- A request is refused if a `:size_name` column has both an `:anything` and a label that names no
  size in the catalog, unless the catalog is empty. Without an `:anything` in that column, rows may
  name other sizes, so a catalog can be filtered.

## The answer
`select` returns a `Selection`. Its `chosen` is a `Trial`, or none if nothing is adequate, and its
`rejected` has a `Trial` for each option before that.

| | |
|-|-|
| `trial.size`, `.position`, `.units` | The size's name, its index in the catalog, and how many of it. |
| `trial.checks` | A `Check` for each demand, with what's `required`, and the corrected rating or why there's none. |
| `trial.governing()` | The check with the least headroom, or the one that disqualified the size. |
| `check.spare()`, `.headroom_percent()` | What's left on top of the margin. Both are `Exact`, which has `compare`, `round_down` and `round_up`. |
| `Figures.of(check, places)` | A check's numbers for your own display. What's required is rounded up, as is a limit's corrected figure, and the rest down. |
| `report(selection)`, `trial_report(trial)` | Those figures as text, to two places unless you pass another number. |

### Rounding
Rounding against the option can make a demand that's met look short, as 10.12 against 10.13 when both
are 10.125. A report then gives that demand's figures, all but its headroom, the fewest extra places
at which it doesn't: "has 10.125 and needs 10.125".

### How a report names and lists options
A report writes two of P40 as `2 × P40`. If a size's own name has a "×", it's put in double quotes,
as in `"2 × P40"` for one twin pump and `2 × "2 × P40"` for two.

To keep a report short, take any number of options off `rejected`, as in
`report(Selection { ..selection, rejected: [] })`.

### When nothing is chosen
If options were tried and none was adequate, the report begins "No option is adequate."

Options that `max_units` forbids aren't tried or listed. If it forbids them all, or the catalog is
empty, nothing is chosen or rejected, `selection.no_option_is_allowed` is true, and the report is one
line that begins "No option is allowed".

### Unused conditions
A condition is *used* if a `:condition` or `:units_plus` column reads it, in a table that corrects a
rating which you need or limit. `selection.unused_conditions` lists the others, in the order of their
code points. If there are any, `report` ends with a line such as `Conditions not used: "ambient",
"others"`, unless no option is allowed.

## Upper limits
To stay under something, write a `Limit`, and put its `as_demand()` among your demands. This cable
carries 120 A for 180 m, which is 21.6 amp-kilometers, and may drop 20 V. Its "mv" is the millivolts
that it drops for each amp and meter.

```stet
import local/sizing { Amount, CatalogSize, Demand, Limit, Request, Row, Table }

fn cable(name: Str, amps: Amount, mv: Amount) -> CatalogSize {
  CatalogSize { name, ratings: Map.of_pairs([("amps", amps), ("mv", mv)]) }
}

fn main() {
  rows = [Row { cells: [:at_most(90)], factor: 1.2 }]
  drop = Limit { name: "drop", rating: "mv", amount: 20, multiplier: 21.6, in_parallel: :divides }
  selection = sizing.select(Request {
    catalog: [cable("C50", 192, 1), cable("C70", 246, 0.69), cable("C95", 298, 0.52)],
    tables: [Table { name: "hot", corrects: ["mv"], columns: [:condition("t")], rows }],
    conditions: Map.of_pairs([("t", :number(70))]),
    demands: [
      Demand { name: "load", rating: "amps", amount: 120, margin_percent: 25, load: :shared },
      drop.as_demand(),
    ],
  })

  Console.print(sizing.report(selection))
}
```
```
Chosen: C70
Governing demand: drop, comes to 17.89 and is limited to 20.00 (11.82% headroom)

Demand  Rating and corrections          Corrected  Capacity  Required  Spare  Headroom
load    246                                246.00    246.00    150.00  96.00    64.00%
drop    limit: 0.69 × 21.6 × 1.2 (hot)      17.89     20.00     17.89   2.11    11.82%

Ruled out  By    Because
C50        drop  comes to 25.92 and is limited to 20.00 (-22.84% headroom)
```

| In a `Limit` | What it is |
|-|-|
| `name`, `rating` | Its own name, and that of the rating that it reads. |
| `amount` | The most that's allowed. |
| `multiplier` | What the rating is multiplied by. The default is 1. |
| `margin_percent` | Raises what the option comes to. The default is 0. |
| `in_parallel` | Whether the figure is `:on_each_unit`, `:divides` among the units, or `:adds_up`. There's no default. |

One unit's corrected figure is its rating, times the multiplier and each table's factor. The option
*comes to* that figure, combined over its units and then raised by the margin, and meets the limit
if that's at most the amount. A size that can't be rated is disqualified, even with a multiplier of
zero. A `Limit` has no `load`. If you set `load: :shared` on its demand, the request is refused.

In a `Check`, in `Figures` and in a report's row, the amount is the capacity, and what the option
comes to is what's required. So spare, headroom, governing and extra places work as for any demand,
and an option that comes to zero has no headroom.

| | |
|-|-|
| `check.limit` | The amount, or none if the check isn't a limit's. |
| `check.comes_to()` | What the option comes to, as an `Exact`. It's none if the size was disqualified. |
| `rating.multiplier`, `.corrected` | The multiplier, and one unit's figure after it and the factors. |

## One unit out
To carry on when a unit fails or is being serviced, set `one_unit_may_be_out`. With `pump` from the
first example:

```stet
fn main() {
  selection = sizing.select(Request {
    catalog: [pump("P40", 40, 18), pump("P60", 60, 32)],
    demands: [
      Demand { name: "peak", rating: "flow", amount: 100, load: :shared },
      Demand { name: "lift", rating: "head", amount: 20 },
    ],
    unit_counts: [1, 2, 3],
    one_unit_may_be_out: true,
  })

  Console.print(sizing.report(selection))
}
```
```
Chosen: 3 × P60
Governing demand: peak, has 120.00 and needs 100.00 (20.00% headroom) with one unit out

Demand  Rating and corrections  Corrected  Capacity  Required  Spare  Headroom  Running
peak    60                          60.00    120.00    100.00  20.00    20.00%   2 of 3
lift    32                          32.00     32.00     20.00  12.00    60.00%   2 of 3

Ruled out  By    Because
2 × P40    peak  has 40.00 and needs 100.00 (-60.00% headroom) with one unit out
2 × P60    peak  has 60.00 and needs 100.00 (-40.00% headroom) with one unit out
3 × P40    peak  has 80.00 and needs 100.00 (-20.00% headroom) with one unit out
```
- An option is still all the units that you install. Its name, `trial.units`, its place in the order,
  `unit_counts` and `max_units` all go by that number.
- Each demand is worked out with one unit out and with all running. The units that run carry the
  load, and are what a table counts.
- Its check is for **whichever leaves it less to spare**, and `check.has_one_unit_out` says which.
  Being disqualified counts as the least, and an exact tie goes to one unit out.
- The governing demand is picked from those checks, and `trial.has_one_unit_out` goes by it. A reason
  that gives figures ends in "with one unit out" or "with all units running".
- In both reports, the table of demands gets a last column, "Running", with the units that each row
  is for, even a disqualified one.
- A single unit isn't allowed or listed, so give `unit_counts` too. If no option is allowed, for
  whatever reason, the report is "No option is allowed: one unit may be out, and no size is allowed a
  count above 1."
- `selection.one_unit_may_be_out` and `trial.one_unit_may_be_out` repeat what you asked for.

## Working on the package
Run `stet test --scripts` for the tests, and `stet prove` for the proofs. NOTES.md lists the rules
that must always hold.

A request goes from sizing.stet to src/search.stet, which validates it and tries each option.
src/trials.stet checks every demand against one option, by way of src/checking.stet, and
src/reports.stet lays out the answer. What the claims mean by a demand that's met, a check that's
right and a valid request is in the files whose names end in `_spec`. Those, and the model in
tests/model/, are kept apart from the code that they check, so that one slip can't change both.
