# Reviews

## 2027-01-09, at ca9d9ad: no bug found
Tried from a program that added the package, as a user would:
- 60,000 random requests against a separate model in exact fractions. Every word and figure of both
  reports agreed. They had demands, limits, both orders, one unit out, ties, overlapping rows, missing
  and wrong-kind values, the largest numbers and counts, and 0 to 255 places. In 562 options, only
  running all the units failed. The model followed README.md where that departs from the ticket (3).
- Odd names (empty, wide, "×", control characters), odd text for `Number.read`, and `Figures.of`.
- 100,000 sizes, 20,000 unit counts, 2,000 tables and 5,000 demands. Each took under a second, but
  see 5.

### For the owner to decide
None of these is a bug, since README.md or a ticket allows it, but each could hurt. The worst is first.
1. **With one unit out, the chosen option can show headroom that it doesn't have from day to day.**
   S has 8 "cpu" and 300 "w". Three units may be used, and one may be out. "work" needs 14 cpu, shared,
   and limit "power" allows 900 w, adding up. 3 × S is chosen, "work" governs with 14.28%, and "power"
   shows 600.00 and 50.00%. With all three running, power is 900, with 0% headroom, and neither the
   report nor the `Selection` says so. Should they give the all-running figures where those are worse?
2. **A mistyped label still undersizes, without a word.** P40 is rated 40, and 35 is needed. A table
   gives 0.5 for the seal "rubber", and 1 for anything. With the seal given as "Rubber", P40 is chosen
   at 40.00, though it's good for 20. The same happens if a row for "P4O" or "P60" was meant for
   "P40", and another row applies. A catch-all also lets a temperature of 900 through a table whose
   other row ends at 30. Should a label be refused if it differs from a row's only in case or spaces?
3. **An option that the ticket would choose is ruled out if it fails with all its units running.**
   This is the open question in NOTES.md. F has 100 "air", 180 is needed, shared, and a table gives 1
   for one unit and 0.9 for two. With three units and one out, the ticket gives 3 × F, with 180.00. The
   package says that no option is adequate: `outside table "duct" (units = 3)`. That errs on the safe
   side, and SPEC.md supports it.
4. **A disqualified option's own report doesn't say that its rows are for one unit out.** S has 300
   "w" and no "cpu", with two units and one out. "work" needs cpu, and "power" allows 500 w, adding up.
   The report for 2 × S shows power at 300.00 with 66.66% headroom, and "one unit out" appears nowhere.
   Two draw 600. The ticket asks for this wording.
5. **A table with rows for each size takes time that grows with the square of the catalog.** Where the
   last option is chosen, 20,000 sizes with a row each took 1 s, and 100,000 took 23 s (0.1 s with a
   one-row table). With ten rows a size, four counts and three demands, 1,000 sizes took 0.3 s and
   5,000 took 7 s. The script that names 100,000 sizes tries only the first. Are catalogs ever so large?
