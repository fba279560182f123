# sizing
Picks the smallest catalog size that meets several demands after correction tables are applied, and
names the demand that ruled out each smaller one. It suits cables, pumps, shelves, servers and
anything else that comes in standard sizes, with ratings that shrink under heat, crowding or age.
A demand can also be an [upper limit](#upper-limits), such as a voltage drop, and a request can
ask to carry on with [one unit out](#one-unit-out).

Add it to a program with `stet add PATH local/sizing`, where PATH is this folder.

```stet
import local/sizing { Amount, CatalogSize, Demand, Request, Row, Table }

fn pump(name: Str, flow: Amount, head: Amount) -> CatalogSize {
  CatalogSize { name, ratings: Map.of_pairs([("flow", flow), ("head", head)]) }
}

fn main() {
  wear = Table {
    name: "wear",
    corrects: ["flow"],
    columns: [:condition("years")],
    rows: [
      Row { cells: [:between(0, 5)], factor: 1 },
      Row { cells: [:above_up_to(5, 15)], factor: 0.85 },
    ],
  }

  selection = sizing.select(Request {
    catalog: [pump("P40", 40, 18), pump("P60", 60, 32)],
    tables: [wear],
    conditions: Map.of_pairs([("years", :number(10))]),
    demands: [
      Demand { name: "peak", rating: "flow", amount: 55, margin_percent: 10, load: :shared },
      Demand { name: "lift", rating: "head", amount: 20 },
    ],
    unit_counts: [1, 2],
  })

  Console.print(sizing.report(selection))
}
```
```
Chosen: 2 × P60
Governing demand: lift, has 32.00 and needs 20.00 (60.00% headroom)

Demand  Rating and corrections  Corrected  Capacity  Required  Spare  Headroom
peak    60 × 0.85 (wear)            51.00    102.00     60.50  41.50    68.59%
lift    32                          32.00     32.00     20.00  12.00    60.00%

Ruled out  By    Because
P40        peak  has 34.00 and needs 60.50 (-43.81% headroom)
P60        peak  has 51.00 and needs 60.50 (-15.71% headroom)
2 × P40    lift  has 18.00 and needs 20.00 (-10.00% headroom)
```
demo/main.stet sizes a cable, with tables that depend on the size and on the number of cables.

## What you supply
| In a `Request` | What it is |
|-|-|
| `catalog` | The sizes, **from the smallest to the largest**. Each has named `ratings`, and may have `properties` for tables to read, and a `max_units`. |
| `tables` | Each multiplies the ratings that it `corrects` by the factor of the row that applies. |
| `conditions` | Named numbers and labels, for tables to read. |
| `demands` | Each needs a rating to be at least its `amount`, plus `margin_percent`. Units in parallel add up only for `load: :shared`. [Upper limits](#upper-limits) go here too, in any order or alone. No two may share a name. |
| `unit_counts` | The numbers of identical units that may be used. The default is `[1]`. |
| `prefer` | `:fewest_units`, the default, tries every size singly before any pair. `:smallest_size` tries every count of a size before the next size. |
| `one_unit_may_be_out` | Whether an option also has to do with [one unit out](#one-unit-out). The default is `false`. |

A table's column is a `:condition(name)`, a size's `:property(name)`, the `:size_name`, the number of
`:units`, or `:units_plus(name)`, which adds a condition to that number. A row has a cell for each
column: `:anything`, `:label(text)`, `:exactly(n)`, `:at_most(n)`, `:at_least(n)`, `:below(n)`,
`:above(n)`, `:between(low, high)`, `:above_up_to(low, high)` or `:from_below(low, high)`.
- If no row applies, the size is disqualified. Nothing is interpolated or extrapolated. So if a table
  only matters sometimes, give the other cases a row whose factor is 1. Spell those cases out, since
  a row of just `:anything` also accepts conditions that lie beyond all the other rows.
- If several rows apply, the lowest factor counts, or for a limit the highest.
- If a row might apply, but a value that it needs is missing, or is a label in place of a number or
  the reverse, the size is disqualified. So don't mix labels and numbers in one column.
- A request is refused if a `:units_plus` column's condition is below zero. Zero and fractions are
  allowed, and so is a negative condition that only other columns read.
- A request is refused if a `:size_name` column has both an `:anything` and a label that names no
  size in the catalog, unless the catalog is empty. Without an `:anything` in that column, rows may
  name other sizes, so a catalog can be filtered.

That last check can't catch every misspelling. A row's factor is still lost without a word if:
- The name that you typed is another size's, or you left the size's row out and a catch-all applies.
- The column has no `:anything`, but another row that spells the size rightly applies as well.
- The label is for a condition or a property, and another row applies. There's no list of those
  labels to check it against.

Names and labels are compared exactly, even where they look alike. "P40" and "P40 " with a space are
two sizes, so a report can seem to choose one that it also rules out. And in some viewers, a
right-to-left name, such as a Hebrew one, can reorder its row, so that the figures are under the
wrong headings. The text itself and the fields that your program reads are in the right order.

Numbers are decimals with up to six places, below about 9.2 trillion. `Number.read(text)` reads one,
and returns none rather than rounding it. Ratings, factors, demands, multipliers and margins are
Amounts, which can't be negative, and `Amount.of(number)` checks that. Everything that's worked out
from them is an exact fraction of any size.

## What you get
`select` returns a `Selection`. Its `chosen` is a `Trial`, or none if nothing is adequate, and its
`rejected` has a `Trial` for each option before that. It fails with a `BadRequest` for a mistake such
as a repeated name, or a table that corrects a rating which no size has. A mistake in a table is
refused even if the table corrects no rating that's demanded.

| | |
|-|-|
| `trial.size`, `.position`, `.units` | The size's name, its index in the catalog, and how many of it. |
| `trial.checks` | A `Check` for each demand, with what's `required`, and the corrected rating or why there's none. |
| `trial.governing()` | The check with the least headroom, or the one that disqualified the size. |
| `check.spare()`, `.headroom_percent()` | What's left on top of the margin. Both are `Exact`, which has `compare`, `round_down` and `round_up`. |
| `Figures.of(check, places)` | A check's numbers for your own display. What's required is rounded up, as is a limit's corrected figure, and the rest down. |
| `report(selection)`, `trial_report(trial)` | Those figures as text, to two places unless you pass another number. |

That rounding can make a demand that's met look short, as 10.12 against 10.13 when both are 10.125. A
report then gives that demand's figures, all but its headroom, the fewest extra places at which it
doesn't: "has 10.125 and needs 10.125". `Figures.of` never adds places, so in your own display go by
`check.passes()` or the headroom, which is negative only for a real shortfall.

A report writes two of P40 as `2 × P40`. If a size's own name has a "×", it's put in double quotes,
as in `"2 × P40"` for one twin pump and `2 × "2 × P40"` for two.

Options that `max_units` forbids aren't listed. If it forbids them all, or the catalog is empty,
nothing is chosen or rejected, `selection.no_option_is_allowed` is true, and the report is one line
that begins "No option is allowed". If options were tried and none was adequate, it begins "No option
is adequate." To keep a report short, take any number of options off `rejected`, as in
`report(Selection { ..selection, rejected: [] })`.

A condition is *used* if a `:condition` or `:units_plus` column reads it, in a table that corrects a
rating which you need or limit. `selection.unused_conditions` lists the others, in the order of their
code points. If there are any, `report` ends with a line such as `Conditions not used: "ambient",
"others"`, unless no option is allowed. Look for a table that you left out, or a misspelled name.
**This can't reveal a missing table whose conditions another table uses.**

**Memory grows with options times demands,** since each rejected option keeps all its checks. With
three tables a check takes about 660 bytes, so trying 800 options against 8,760 demands takes 4.7 GB.

## Upper limits
To stay under something, write a `Limit`, and put its `as_demand()` among your demands. This cable
carries 120 A for 180 m, which is 21.6 amp-kilometers, and may drop 20 V. Its "mv" is the millivolts
that it drops for each amp and meter.

```stet
import local/sizing { Amount, CatalogSize, Demand, Limit, Request, Row, Table }

fn cable(name: Str, amps: Amount, mv: Amount) -> CatalogSize {
  CatalogSize { name, ratings: Map.of_pairs([("amps", amps), ("mv", mv)]) }
}

fn main() {
  rows = [Row { cells: [:at_most(90)], factor: 1.2 }]
  drop = Limit { name: "drop", rating: "mv", amount: 20, multiplier: 21.6, in_parallel: :divides }
  selection = sizing.select(Request {
    catalog: [cable("C50", 192, 1), cable("C70", 246, 0.69), cable("C95", 298, 0.52)],
    tables: [Table { name: "hot", corrects: ["mv"], columns: [:condition("t")], rows }],
    conditions: Map.of_pairs([("t", :number(70))]),
    demands: [
      Demand { name: "load", rating: "amps", amount: 120, margin_percent: 25, load: :shared },
      drop.as_demand(),
    ],
  })

  Console.print(sizing.report(selection))
}
```
```
Chosen: C70
Governing demand: drop, comes to 17.89 and is limited to 20.00 (11.82% headroom)

Demand  Rating and corrections          Corrected  Capacity  Required  Spare  Headroom
load    246                                246.00    246.00    150.00  96.00    64.00%
drop    limit: 0.69 × 21.6 × 1.2 (hot)      17.89     20.00     17.89   2.11    11.82%

Ruled out  By    Because
C50        drop  comes to 25.92 and is limited to 20.00 (-22.84% headroom)
```

| In a `Limit` | What it is |
|-|-|
| `name`, `rating` | Its own name, and that of the rating that it reads. |
| `amount` | The most that's allowed. |
| `multiplier` | What the rating is multiplied by. The default is 1. |
| `margin_percent` | Raises what the option comes to. The default is 0. |
| `in_parallel` | Whether the figure is `:on_each_unit`, `:divides` among the units, or `:adds_up`. There's no default. |

One unit's corrected figure is its rating, times the multiplier and each table's factor. The option
*comes to* that figure, combined over its units and then raised by the margin, and meets the limit
if that's at most the amount. A size that can't be rated is disqualified, even with a multiplier of
zero. A `Limit` has no `load`. If you set `load: :shared` on its demand, the request is refused.

In a `Check`, in `Figures` and in a report's row, the amount is the capacity, and what the option
comes to is what's required. So spare, headroom, governing and extra places work as for any demand,
and an option that comes to zero has no headroom.

| | |
|-|-|
| `check.limit` | The amount, or none if the check isn't a limit's. |
| `check.comes_to()` | What the option comes to, as an `Exact`. It's none if the size was disqualified, where `check.required` is just zero. |
| `rating.multiplier`, `.corrected` | The multiplier, and one unit's figure after it and the factors. |

**A limit that's read from JSON as a plain `Demand` becomes a minimum,** so that a 300 W size passes
a 200 W limit. `json.decode` skips the `in_parallel` that it doesn't know, before this package can
see it. Read limits as `Limit`s, in a list of their own, and use `json.decode_strict`, which refuses
one that's among the demands:

```stet
import json { Json }

data Needs is Json { demands: List<Demand> = [], limits: List<Limit> = [] }

fn read_demands(text: Str) -> List<Demand> {
  needs = json.decode_strict<Needs>(text)
  needs.demands + needs.limits.map(limit => limit.as_demand())
}
```

## One unit out
To carry on when a unit fails or is being serviced, set `one_unit_may_be_out`. With `pump` from the
first example:

```stet
fn main() {
  selection = sizing.select(Request {
    catalog: [pump("P40", 40, 18), pump("P60", 60, 32)],
    demands: [
      Demand { name: "peak", rating: "flow", amount: 100, load: :shared },
      Demand { name: "lift", rating: "head", amount: 20 },
    ],
    unit_counts: [1, 2, 3],
    one_unit_may_be_out: true,
  })

  Console.print(sizing.report(selection))
}
```
```
Chosen: 3 × P60
Governing demand: peak, has 120.00 and needs 100.00 (20.00% headroom) with one unit out

Demand  Rating and corrections  Corrected  Capacity  Required  Spare  Headroom  Running
peak    60                          60.00    120.00    100.00  20.00    20.00%   2 of 3
lift    32                          32.00     32.00     20.00  12.00    60.00%   2 of 3

Ruled out  By    Because
2 × P40    peak  has 40.00 and needs 100.00 (-60.00% headroom) with one unit out
2 × P60    peak  has 60.00 and needs 100.00 (-40.00% headroom) with one unit out
3 × P40    peak  has 80.00 and needs 100.00 (-20.00% headroom) with one unit out
```
- An option is still all the units that you install. Its name, `trial.units`, its place in the order,
  `unit_counts` and `max_units` all go by that number.
- Each demand is worked out with one unit out and with all running. The units that run carry the
  load, and are what a table counts.
- Its check is for **whichever leaves it less to spare**, and `check.has_one_unit_out` says which.
  Being disqualified counts as the least, and an exact tie goes to one unit out.
- The governing demand is picked from those checks, and `trial.has_one_unit_out` goes by it. A reason
  that gives figures ends in "with one unit out" or "with all units running".
- In both reports, the table of demands gets a last column, "Running", with the units that each row
  is for, even a disqualified one.
- A single unit isn't allowed or listed, so give `unit_counts` too. If no option is allowed, for
  whatever reason, the report is "No option is allowed: one unit may be out, and no size is allowed a
  count above 1."
- `selection.one_unit_may_be_out` and `trial.one_unit_may_be_out` repeat what you asked for.

**An option still has to do with all its units running,** as they do from day to day. One more unit
can take a total over a limit that `:adds_up`, crowd the others, or lie outside a table, so a table
that counts units needs rows for both counts. Three 300 W servers under a 900 W limit are adequate,
but show no headroom.

## What's proved
`select`, `report` and `trial_report` always end, and never overflow or panic, unless memory or the
stack runs out. The only recursion is in the `big` library's arithmetic on very long numbers.

The rules below hold for the request as you typed it. They can't tell that a label is
[misspelled](#what-you-supply), or that the catalog is out of order. A limit counts as a demand.

Of the choice:
- The chosen option is an allowed one, and meets every demand with its margin, in exact arithmetic.
- An option meets a limit exactly when it isn't disqualified, and [comes to](#upper-limits) at most
  the amount. A margin can only make a limit stricter. `as_demand` keeps every setting.
- If one unit may be out, "adequate" means that an option has at least two units, and meets every
  demand both with one out and with all running.
- No allowed option before the chosen one is adequate. If nothing is chosen, none is adequate.
- The rejected options are exactly the allowed ones before the chosen one, in order and once each.
  Each really fails its governing demand.
- `no_option_is_allowed` is true exactly when none is. A report begins "No option is allowed" only
  then. Otherwise, if nothing is chosen, it begins "No option is adequate.", whatever `rejected` holds.
- `select` fails exactly when the request has one of the mistakes in `BadRequest`, and the one that
  it names is really there. With an empty catalog, no rating or size counts as unknown.

Of the tables that correct a demanded rating:
- A size is chosen only if each has a row that applies, and no row that might apply but for a value
  that's missing or of the wrong kind.
- Of the rows that apply, the lowest factor is used, or for a limit the highest.
- Each column reads the value that it names, to the last digit. A range includes just the ends that
  it says, and a name or a label matches only if it's exactly the same.
- No table counts fewer of the chosen option's units than are running.
- `unused_conditions` has each condition of yours that none of them reads, and no other name.

Of each trial's checks:
- A check that isn't disqualified lists the catalog's rating, any multiplier, and the name and factor
  of each table that corrects it, in order. They multiply out to its corrected rating. Its capacity,
  requirement and headroom are exact.
- A disqualified check names the missing rating, or else the first table that gave no factor. It says
  rightly whether the size was outside that table, or a value couldn't be used.
- A check has a `limit` exactly when its demand is one, and that's the amount.
- The governing demand is the first that disqualified the size, or else the first with the least
  headroom. A demand of zero counts as having the most, as does a limit where the option comes to zero.
- If one unit may be out, each check is for whichever leaves its demand less to spare, with a tie
  going to one unit out. `has_one_unit_out` rightly says which, and a trial's is its governing check's.
- So no demand has less to spare than its check shows, either with one out or with all running, and
  none has less headroom either way than the governing one. That holds for rejected options too.

Of the figures that people read:
- `Figures` rounds what's required and a limit's corrected figure up, and the rest down, to the places
  that you ask for. A shortfall, or an excess over a limit, shows however small it is. Each figure
  prints just as it was rounded.
- A report rounds the same way in each demand's row, even a disqualified one, and in the two figures
  of "has … and needs …" or "comes to … and is limited to …".
- There, a demand reads as met exactly when it is. Places are added only where a demand that's met
  would look short, and no more than that takes. A row's headroom gets none.

### What's only tested
The proofs about reports stop at one row, one reason or the first words. These are only tested:
- How a report is put together: which options, demands and reasons it shows, that it passes on your
  `places`, and its wording and layout, including how each reason ends and the "Running" column.
- The text of a report's "Rating and corrections" column, and of the headroom in a reason.
- The order of the unused conditions, and the line of a report that names them.
- The text of what a table was asked, as in `ambient = 65`, and of a `BadRequest`.
- That no name or label can add a line to a report or a refusal, or control a terminal.
- That a count of units can't be confused with a size's name.
- That allowing more options after the chosen one adds almost no time.
- The default values of fields, and that `Number.read`, `Amount.of` and `Units.of` refuse bad input.

The tests compare every figure, reason and report with a plain model's, on over 20,000 generated
requests, half of them drawn with limits. Half of each kind have small whole numbers, which often
tie. The rest have negative, six-place and huge numbers, names and labels that are nearly the same,
and demands within a millionth of a capacity. One with a negative count or an unknown size has to be
refused, and is then mended and compared. Another 7,500 requests let one unit be out. A script runs
20,000 options against plain demands, against limits and with one unit out, a request with 2,000
tables, one with 100,000 conditions, and one whose table names 100,000 sizes. That last one is
answered by its first size. Each option that's tried reads the whole table, so trying all 100,000
takes about 20 seconds.

An `Amount` or a `Units` that you convert from a plain number is checked at run time. `Amount(n)`
and `Units(n)` panic if it's out of range, where `.of(n)` returns none.
