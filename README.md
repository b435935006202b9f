# posaudit

Audits robot job files against a table of taught positions before a changeover. It reports references to names that don't exist, poses outside the arm's limits, poses near a wrist singularity, and positions that no job uses.

    stet build -o tmp/posaudit
    tmp/posaudit --positions demo/positions.csv --limits demo/limits.csv --tolerance 2 demo/*.job

```
Missing from the table: 2
  HOEM_1
    demo/clean.job:3
  P125
    demo/weld.job:6
Out of limits: 1
  P124: j2 is 131.5, outside -90 to 110
    demo/weld.job:4
Near a wrist singularity (|j5| <= 2): 1
  P123: j5 is -0.8
    demo/clean.job:2
    demo/weld.job:2
Unused positions: 1
  HOME_2
FAILED: checked 5 positions, and 7 references in 2 jobs
```

It exits with 1 if a job uses a missing name or a pose that's out of limits or near a singularity, and otherwise with 0. If the audit can't be done, it says why and exits with 2.

## The input
- **The position table** is CSV with the columns `name`, `j1`, `j2` and so on. Other columns are ignored. A name has ASCII letters, digits and `_`, and doesn't begin with a digit.
- **The limits** are CSV with the columns `joint`, `min` and `max`, and a row for each of the table's joints. There have to be at least five.
- **Angles** may have any number of digits, or an exponent, and are compared without rounding. Use one unit for the table, the limits and the tolerance.
- **Jobs** are plain text, in any robot language that refers to positions by name.

## What counts as a reference
A word that's exactly a name in the table is a reference, wherever it stands, even in a comment. P12 isn't found in P123 or P12_OLD.

Any other word is reported as missing if either of these holds:
- **It's numbered like a name in the table,** differing only in its numbers or its case. If the table has P0123 and ST1_PICK, that covers P99, p0123 and ST2_PICK.
- **A move goes to it.** It's the next word after an instruction that begins a line, apart from a line number. The instructions are MOVE, MOVJ, MOVL, MOVC, MOVS, MOVEJ, MOVEL, MOVEC, MOVEABSJ, JMOVE, LMOVE, PTP, LIN and CIRC, in any case, and `--move WORD` adds another. A number doesn't count, and nor does a word that runs straight into `(`, `[`, `=` or `.`, as in `Offs(…)` or `VJ=50`.

So `CALL TRAY` isn't reported when the table has no TRAY, unless you pass `--move CALL`. A job's own variable is reported if it meets either rule.

## What's proved and what's tested
Two rules are proved for each pose that's checked exactly, both in terms of the code that compares two angles. That comparison, and reading an angle, are only tested, against integers and on very long numbers.
- The pose is marked out of limits if and only if some joint is outside its inclusive range, and exactly those joints are listed.
- The pose is marked near a singularity exactly when joint 5 is between minus and plus the tolerance, inclusive. A joint 5 of zero always is.

Every pose that's reported has been checked exactly. But most rows never are, because a quick reading to eight decimal places shows that they break neither rule. That this passes no row that it shouldn't is only tested, against the exact reading of generated and damaged tables.

The rest is only tested too: reading the tables, finding references and missing names, the report and the exit codes. The search is compared with a plain reading of every word, and whole runs with a plain model. One test audits 20,000 positions and 2 million lines of jobs (75 MB). Indexes and arithmetic that aren't proved safe are checked at run time.

## Speed
`bench/plant.py` writes a plant to time it on. On four cores, with the files in the system's cache:

| Positions | Jobs | Time | Memory |
|-|-|-|-|
| 20,000 | 2,000 (65 MB) | 0.03 s | 8 MB |
| 200,000 | 20,000 (660 MB) | 0.25 s | 30 MB |
| 600,000 | 60,000 (2 GB) | 0.8 s | 75 MB |

The table is read more slowly, and takes far more memory, if it comes through a pipe or its headings aren't all on its first line.
