# posaudit

posaudit checks a robot cell's job files against its table of taught positions, so that an engineer can catch mistakes before a changeover. It reports references to names that don't exist, poses outside the arm's limits, poses near a wrist singularity, and positions that no job uses.

It's proved that poses are flagged by the exact rules, and that no use of a name in the table is overlooked. Reading the CSV files, finding where a RAPID or KRL move goes, and printing the report are mostly just tested. [What's proved and what's tested](#whats-proved-and-whats-tested) has the details, and [Limits](#limits) says what an audit can miss.

## Running an audit
You need a position table, the arm's limits and some jobs. The folder demo/ has an example of each. Its table, demo/positions.csv, gives each position's name and joint angles:

```
name,j1,j2,j3,j4,j5,j6,note
HOME_1,0,0,0,0,90,0,
HOME_2,90,0,0,0,90,0,old fixture
P12,170,25.5,40,0,-35.2,180,
P123,35.1,42,18.75,12,-0.8,90,seam start
P124,36.4,131.5,17.9,12,22.4,90,seam end
```

Its limits, demo/limits.csv, give the range of each joint, and both ends are allowed:

```
joint,min,max
j1,-170,170
j2,-90,110
j3,-70,200
j4,-190,190
j5,-120,120
j6,-360,360
```

Its two jobs are demo/clean.job and demo/weld.job. This is the second:

```
MOVJ HOME_1 VJ=50
MOVL P123 V=250
ARCON
MOVL P124 V=12
ARCOF
MOVL P125 V=250
```

From the project's folder, build the program and audit both jobs. The tolerance says how close to zero joint 5 has to be for a pose to be near a singularity.

    stet build -o tmp/posaudit
    tmp/posaudit --positions demo/positions.csv --limits demo/limits.csv --tolerance 2 demo/*.job

The report lists each finding, with the jobs and lines that use it:

```
Missing from the table: 2
  HOEM_1
    demo/clean.job:3
  P125
    demo/weld.job:6
Out of limits: 1
  P124: j2 is 131.5, outside -90 to 110
    demo/weld.job:4
Near a wrist singularity (|j5| <= 2): 1
  P123: j5 is -0.8
    demo/clean.job:2
    demo/weld.job:2
Unused positions: 1
  HOME_2
FAILED: checked 5 positions, and 7 references in 2 jobs
```

Every pose is checked and listed, even if no job uses it. But an unused position never fails the audit. The exit code gives the verdict:
- **It's 0 if the jobs pass.** Some of them may have no reference.
- **It's 1 if they fail,** because a job uses a missing name or a pose that's out of limits or near a singularity. They also fail if the whole run counts no references, and the report's last line but one is then `No references found: are these the right jobs, table and language?`
- **It's 2 if the audit can't be done.** The program then says why.

For ABB or KUKA jobs, add `--language rapid` or `--language krl`, so that comments and declarations aren't taken for uses (see [RAPID and KRL](#rapid-and-krl)). If a job's own variable is reported as missing, pass it to `--ignore` (see [Working variables](#working-variables)). `--help` lists all the options.

## The input
- **The position table** is CSV with the columns `name`, `j1`, `j2` and so on. Other columns are ignored. A name has ASCII letters, digits and `_`, and doesn't begin with a digit.
- **The limits** are CSV with the columns `joint`, `min` and `max`, and a row for each of the table's joints. There have to be at least five.
- **A row is one line,** in both files. A cell with an LF or a CR in it is refused, even a note, since two ditto marks (`"`) would make one cell of the rows between them. A quoted cell may have commas and doubled quotes.
- **Angles** may have any number of digits, or an exponent, and are compared without rounding. Use one unit for the table, the limits and the tolerance.
- **Jobs** are read as plain text, unless `--language` says that they're RAPID or KRL. They may be in any robot language that refers to positions by name.

A stray file among the jobs, as from `cell/*`, would make unused positions look used. So these are refused:
- **A position table,** such as a backup. Its first row that isn't empty, read as the table's headings are, has `name` and all of `j1` to `j5`. If that row isn't good CSV, the file is a job.
- **An audit report.** It begins `Missing from the table: `, after any byte-order mark.

An empty job is refused too, from a file or a pipe, since its positions would look unused. Any other text is taken for a job, even just a blank line, and the names in it count as uses.

A run is refused if it has `--positions`, `--limits`, `--tolerance` or `--language` more than once, even with the same value. `--move` and `--ignore` may be repeated.

## What counts as a reference
Without `--language`, a word that's exactly a name in the table is a reference, wherever it stands, even in a comment. P12 isn't found in P123 or P12_OLD. A word is a run of ASCII letters, digits and `_`, so P12 is found in P12-B and P12Ä.

Any other word is reported as missing if either of these holds:
- **It's numbered like a name in the table,** differing only in its numbers or its case. If the table has P0123 and ST1_PICK, that covers P99, p0123 and ST2_PICK. A name with no number covers nothing, so HOME doesn't cover `home`.
- **A move goes to it.** It's the next word on the line after an instruction that begins that line, apart from a line number such as `10:`, `10.` or `N10`. So `JMOVE #TRAY` and `movej("TRAY")` both go to TRAY. The instructions are MOVE, MOVJ, MOVL, MOVC, MOVS, MOVEJ, MOVEL, MOVEC, MOVEABSJ, JMOVE, LMOVE, PTP, LIN and CIRC, in any case, and `--move WORD` adds another. The word doesn't count if:
  - it begins with a digit
  - it runs straight into `(`, `[`, `=` or `.`, as in `Offs(…)` or `VJ=50`
  - one of `; ! / ) : $ * \ [ { = .` comes between the instruction and the word, as in `PTP $POS_ACT`
  - a `#` comes between them and doesn't touch the word, as in `movej(  # comment`.

So `CALL TRAY` isn't reported when the table has no TRAY, unless you pass `--move CALL`. Nor is it in `MOVC P12, TRAY`, `MoveL Offs(TRAY, …)` or `MoveL \Conc, TRAY`, since only a move's first word counts. A job's own variable or keyword is reported if it meets either rule, as TO is in `MOVE TO HOME`, unless you pass `--ignore TO` (see [Working variables](#working-variables)).

## RAPID and KRL
`--language rapid` or `--language krl` reads all of a run's jobs by that language's rules. With the demo's table, this RAPID job uses P12 and doesn't use P124, and only pEnd is missing:

    tmp/posaudit -p demo/positions.csv -l demo/limits.csv -t 2 --language rapid demo/cell.mod

```
PROC main()
  VAR robtarget pAbove;
  pAbove := Offs(p12, 0, 0, 50);
  MoveJ pAbove, v500, z10, tGun;
  ! MoveL P124, v100, fine, tGun;
  MoveC P12, Offs(pEnd, 0, 0, 5), v100, fine, tGun;
ENDPROC
```

This KRL job uses HOME_1 and P12, and only XEND is missing:

    tmp/posaudit -p demo/positions.csv -l demo/limits.csv -t 2 --language krl demo/cell.src

```
DEF cell()
  DECL E6POS ABOVE, BACK
  PTP home_1 ; was HOME_2
  ABOVE = P12
  CIRC ABOVE, XEND, CA 90
END
```

| | RAPID | KRL |
|-|-|-|
| Comment mark | `!` | `;` |
| Position types | robtarget, jointtarget | POS, E6POS, AXIS, E6AXIS, FRAME |
| One-point moves | MoveJ, MoveL, MoveAbsJ, ArcL, ArcLStart, ArcLEnd, SpotJ, SpotL, MoveJDO, MoveLDO, MoveJSync, MoveLSync, TriggJ, TriggL | PTP, LIN, SPTP, SLIN, SPL |
| Two-point moves | MoveC, ArcC, ArcCStart, ArcCEnd, MoveCDO, MoveCSync, TriggC | CIRC, SCIRC |

- **Comments and strings.** A comment runs from its mark to the line's end, and counts as white space. A string runs from `"` to the next `"` or the line's end. Neither begins inside the other. In a string, a table's name is a use, but nothing is missing. The rest is code.
- **Mixed line ends are refused.** A job has them if it has an LF, and also a CR with anything but a CR or an LF straight after it, even in a comment or a string. A CR at the job's very end is fine. Any other reason to refuse that file comes first.
- **Case** is ignored. The report spells a position as the table does, and a missing name as it's first reported. A table is refused if two of its names differ only in case.
- **Declarations.** A word in code is declared if just spaces or tabs part it from a position type before it. In KRL, so is each further word that's joined on by commas, even after an array's size, so `DECL E6POS A[3,2], B` declares A and B. A size runs from a `[` after the word and any spaces or tabs, to that line's next `]`. Without that `]`, the list ends. A declared word isn't a reference there, so a position that's only declared is unused. Unless `:=` or `=` comes next, it's the job's own variable, and is never missing in that job.
- **Moves** are found only in code, and `--move WORD` adds one with one point. A RAPID move may stand anywhere, and ends at `;`. A KRL move is its line's first word, and ends with the line. Commas outside all `()`, `[]` and `{}` part a move's arguments. Its points are the first one or two that don't begin with `\`.
- **A point names the word that it begins with,** inside any `Offs(` and `RelTool(`. It names nothing if that word begins with a digit, or if `(`, `[`, `{`, `.` or `:=` comes next, after any white space.
- **A RAPID point may be given by its parameter's name.** One word and its `:=` are skipped at the start of a point, and straight inside each `Offs(` or `RelTool(`, with any white space. So `ToPoint:=Offs(Point:=pGone,0,0,5)` names pGone. The skipped word is read as any other code is.
- **A word in code that the table lacks is missing** if a point names it or it's numbered like a name in the table, unless it's declared there, is the job's own or is ignored. It's reported at its own line.

## Working variables
`--ignore WORD` passes over a word in every job, so it's neither reported as missing nor counted among the references. It may be given many times, with or without a language. This job works out pCalc as it runs, and takes pTmp1 from another module. It passes with both ignored:

    tmp/posaudit -p demo/positions.csv -l demo/limits.csv -t 2 --language rapid --ignore pCalc --ignore 'pTmp*' demo/pallet.mod

- **WORD** is spelled as a position's name is, and covers just that whole word. With one `*` at its end, it covers each word that begins that way, so `pTmp*` covers pTmp and pTmp12, but not xpTmp. Any other WORD is refused, including `*` alone. It's fine if one is repeated or covers nothing.
- **Case** matters without a language, and doesn't with one.
- **Moves and declarations are read as before.** With pCalc ignored, `MoveC pCalc, pEnd` still has pEnd checked. With TO ignored, `MOVE TO TRAY` doesn't go to TRAY.
- **A name in the table is never passed over.** It's still a use, and is listed and counted, so `--ignore 'P1*'` can't hide a move to a P124 that's out of limits.

## Limits
- A job or a table that's cut short may pass. `MOVJ P124` without its last digit is a use of P12.
- Angles that are written in a job aren't checked. Only the table's are.
- A joint under another heading, such as `E1`, isn't checked.
- The table has to spell a KUKA point as the code does. An inline form shows P1 but moves to XP1, so the table needs XP1.
- Shift-JIS text can hide a name, since a character's second byte may be an ASCII letter. `CALL 位置P124` uses P124 in UTF-8, but not in Shift-JIS.
- Nothing checks that a job is in the language given.
- With a language, a working variable that's declared with a value, or in another file, is reported as missing, unless you pass it to `--ignore`.
- With a language, one declaration with no value hides that missing name in the whole job, even in another routine. After `PROC a(robtarget pPick)`, a `MoveL pPick` anywhere in that job passes.
- With a language, a missing name that isn't numbered like one in the table goes unnoticed outside the points of a listed move, as in `SearchL` or `p:=Offs(pGone,0,0,5)`.

## What's proved and what's tested
These are proved of what the audit finds, for any rows of the table and any bytes in the jobs. Reading the CSV files and printing the report are mostly just tested, as the second list says.
- **Angles.** Each is read as exactly the number that it spells, and compared without rounding.
- **Limits and singularity.** A pose is flagged as out of limits if and only if some joint is outside its inclusive range. It's flagged as near a singularity exactly when the absolute value of joint 5 is at most the tolerance. Either way it has its own name, and just the offending joints, with their angles as they were written.
- **Whole names.** A position counts as used if and only if a job has its name as a whole word. With a language, case is ignored, and a name doesn't count in a comment or where it's declared. A flagged pose has each job and line that uses it, and no others.
- **Comments.** With a language, what a comment says never changes which names are found, or on which lines.
- **Missing names.** A name is missing only if the table doesn't have it. With a language, case is ignored. Each word that the rules above call missing is found, with its job and line, and no other word is.
- **Ignored words.** A word that `--ignore` covers is never missing. For any other word, the option changes neither whether it's missing nor at which lines. It never changes whether a position in the table is used, or on which lines.
- **The exit code.** An audit exits with 0 only if some job uses a position, and no job has a missing name or uses a flagged pose. It exits with 1 only if that isn't so. Either way, every job that was given was read and searched.
- **Stray files.** A file that's empty, begins as a report does or is recognized as a position table is never audited as a job. Recognizing a table is only tested.
- **Mixed line ends.** With a language, a job that has them is never audited, so the run exits with neither 0 nor 1.

"Missing" means missing by the rules above. A misspelled name that meets none of them goes unnoticed, so an exit code of 0 doesn't prove that every name in a job exists.

These are only tested:
- **Reading the table, the limits and the tolerance.** One step is proved: in a plain table file, each line that isn't an empty row becomes one position, with its own name and angles. Reading the headings and dividing the file among the cores aren't proved. A table that comes through a pipe or is laid out unusually (see [Speed](#speed)) is read another way, which isn't proved either. The two ways are compared on generated and damaged tables.
- **Finding the names that RAPID's and KRL's moves go to.** So with a language, it's only tested that a move to a missing name is noticed and fails the audit, unless that name is numbered like one in the table.
- **Printing the report.** That covers the names and lines that it shows, their order and case, the counts, the line for no references, and the word PASSED or FAILED. Whole reports are compared with those of a simple model.
- **What's refused.** It's only tested that other bad input is noticed, such as bad CSV, a repeated option or a bad WORD for `--ignore`, and that good input gets a verdict at all.
- **The lists that the rules are built on.** The proofs use the same lists as the code, so they wouldn't catch a mistake in one. Those are the move instructions, including those from `--move`, each language's comment mark and position types, and the characters that make a word, are white space, or may come before a move or between it and its word.

Tests audit 20,000 positions and 2 million lines of jobs, with no language and with each, 2 million lines with 20,000 ignored words, and single lines of a million declarations or moves. Indexes and arithmetic that aren't proved safe are checked at run time, and so is the order in which jobs are added. If such a check fails, the run ends with 101.

To read the claims, start with src/guarantees.stet, src/main.stet and src/batches.stet. Their terms are defined in src/number.stet, src/arm.stet, src/checked_table.stet, src/names.stet, src/lines.stet, src/moves.stet, src/ignored.stet, src/mentions.stet and src/job_files.stet, and for a language in src/syntax.stet and src/declarations.stet. src/proofs/ has only the steps on the way. A module's tests are beside it, the tests of the whole command are in src/tests/, and the scripts in test/ run the built program.

## Speed
`bench/plant.py` writes a plant to time it on. On four cores, with the files in the system's cache:

| Positions | Jobs | Time | Memory |
|-|-|-|-|
| 20,000 | 2,000 (65 MB) | 0.03 s | 8 MB |
| 200,000 | 20,000 (660 MB) | 0.25 s | 30 MB |
| 600,000 | 60,000 (2 GB) | 0.8 s | 75 MB |

With a language, the first of those, which has 2 million lines, takes 0.1 s. Each job is read by one core, so 2 million lines in one job take 0.35 to 0.6 s, and up to four times the job's size in memory. The slowest that was tried took about 1 s: one such job with a move on every line, and a table of names that begin in thousands of different ways.

The table is read more slowly, and takes far more memory, if it comes through a pipe, its headings aren't all on its first line, or it has an empty row with the wrong number of cells, such as a line with just a space.
