# Reviews

## 2027-01-09, at ca9d9ad: no bug found
Tried from a program that added the package, as a user would:
- 60,000 random requests against a separate model in exact fractions. Every word and figure of both
  reports agreed. They had demands, limits, both orders, one unit out, ties, overlapping rows, missing
  and wrong-kind values, the largest numbers and counts, and 0 to 255 places. In 562 options, only
  running all the units failed. The model followed README.md where that departs from the ticket (3).
- Odd names (empty, wide, "×", control characters), odd text for `Number.read`, and `Figures.of`.
- 100,000 sizes, 20,000 unit counts, 2,000 tables and 5,000 demands. Each took under a second, but
  see 5.

### For the owner to decide
None of these is a bug, since README.md or a ticket allows it, but each could hurt. The worst is first.
1. **With one unit out, the chosen option can show headroom that it doesn't have from day to day.**
   S has 8 "cpu" and 300 "w". Three units may be used, and one may be out. "work" needs 14 cpu, shared,
   and limit "power" allows 900 w, adding up. 3 × S is chosen, "work" governs with 14.28%, and "power"
   shows 600.00 and 50.00%. With all three running, power is 900, with 0% headroom, and neither the
   report nor the `Selection` says so. Should they give the all-running figures where those are worse?
2. **A mistyped label still undersizes, without a word.** P40 is rated 40, and 35 is needed. A table
   gives 0.5 for the seal "rubber", and 1 for anything. With the seal given as "Rubber", P40 is chosen
   at 40.00, though it's good for 20. The same happens if a row for "P4O" or "P60" was meant for
   "P40", and another row applies. A catch-all also lets a temperature of 900 through a table whose
   other row ends at 30. Should a label be refused if it differs from a row's only in case or spaces?
3. **An option that the ticket would choose is ruled out if it fails with all its units running.**
   This is the open question in NOTES.md. F has 100 "air", 180 is needed, shared, and a table gives 1
   for one unit and 0.9 for two. With three units and one out, the ticket gives 3 × F, with 180.00. The
   package says that no option is adequate: `outside table "duct" (units = 3)`. That errs on the safe
   side, and SPEC.md supports it.
4. **A disqualified option's own report doesn't say that its rows are for one unit out.** S has 300
   "w" and no "cpu", with two units and one out. "work" needs cpu, and "power" allows 500 w, adding up.
   The report for 2 × S shows power at 300.00 with 66.66% headroom, and "one unit out" appears nowhere.
   Two draw 600. The ticket asks for this wording.
5. **A table with rows for each size takes time that grows with the square of the catalog.** Where the
   last option is chosen, 20,000 sizes with a row each took 1 s, and 100,000 took 23 s (0.1 s with a
   one-row table). With ten rows a size, four counts and three demands, 1,000 sizes took 0.3 s and
   5,000 took 7 s. The script that names 100,000 sizes tries only the first. Are catalogs ever so large?

## 2027-01-09, at bb3ce49: no bug found
This one looked where the review above didn't, again from a program that added the package:
- 3,000 requests with up to 600 tables each, against a separate model in exact fractions. Demands were
  set at a known capacity, or a millionth off it, and 1,109 requests had an exact tie. I compared what
  a program reads, and not the reports: the options, `governing`, `passes`, `spare`,
  `headroom_percent`, `comes_to` and `Figures.of`. All agreed.
- The same with tables, rows and counts shuffled, and rows, counts and `corrects` repeated. Nothing
  changed. The caller built for JavaScript and for WebAssembly printed the same bytes.
- Catalogs and demands read from JSON. A negative, seven-place or oversized number, a count of 0 and a
  repeated rating were each refused.
- README.md's three examples, which print just what it shows, the demo, `stet release`, 200 calls
  from tasks, `Exact` on negative and extreme numbers, and a table with no rows or columns.
- A year of hourly demands, a million options, and 20,000 counts that `max_units` mostly forbids. None
  took over 9 s, but see 3.

### For the owner to decide
These add to the five above. None is a bug, since nothing that's written rules it out, or the mistake
is the caller's, but each could hurt. The worst is first.
1. **A limit that's read from JSON as a `Demand` becomes a minimum, without a word.** S has 300 "w".
   A caller's own `is Json` record has a `List<Demand>`, which `json.decode` fills from
   `{"name":"power","rating":"w","amount":200,"in_parallel":"adds_up"}`. S is chosen, as it "has 300.00
   and needs 200.00". Read as a `Limit`, the same text rules S out. The decoder skips `in_parallel`
   before the package can see it, and `json.decode_strict` refuses it. Also, a `Table` or a `Request`
   can't be put in such a record at all, since the compiler refuses `Column`. Should the package read
   requests from files itself, or README.md say how to?
2. **A condition that no table reads is ignored.** P40 is rated 40, and 35 is needed. With "ambient" at
   900 and `tables` left out by mistake, P40 is chosen at 40.00, and nothing mentions "ambient". Should
   a report list the conditions that weren't used?
3. **Memory grows with options times demands,** at about 650 bytes a check with three tables, since each
   rejected option keeps all of its checks. With 8,760 hourly demands, four counts and the last option
   chosen, 50 sizes took 1.1 GB, and 200 took 4.4 GB and 6 s. README.md gives no figure for memory.
4. **A demand with a Hebrew name can have its row shown backward.** P60 is rated 60, and "שיא" needs 50.
   The text is right, but laid out by Unicode's rules for mixed directions (I used FriBidi), the row
   runs 20.00%, 10.00, 50.00, 60.00, 60.00 from the left, under headings that keep their order. So no
   figure is under its own heading. Will reports be read in such languages?
5. **Names that differ invisibly make a report seem to contradict itself.** "P40" is rated 40, "P40 "
   with a space 60, and 50 is needed. The report both chooses P40 and rules it out. And if the seal
   "steel" ends in U+200E, a table with a row for "steel" gives `outside table "wear" (seal = "steel")`,
   since reports leave that mark out. Both follow NOTES.md.
6. **A catalog that's out of order oversizes, without a word.** With P60 listed before P40, and 35
   needed, P60 is chosen, and P40 isn't mentioned. README.md warns of this, and it's the safe side.
7. **A report that's shortened by hand gives a false reason.** With 300 sizes tried and none adequate,
   `report(Selection { ..selection, rejected: [] })` says "No option is allowed: the catalog is empty,
   or each size's max_units is below every unit count." `report` has no setting to leave the list out,
   and for a million options it's 72 MB.
