# Reviews

## 2027-01-07, of 6938549

**No bug was found.**

### What was tried
- The 23 given cases, and 42,000 generated runs that were compared, report and exit code, with a model written for this review. They mixed all three ways of reading a job, `--move`, `--ignore`, each kind of line end, long names, and angles on and just beside each limit.
- 22,000 damaged or shortened tables, each read from a file and from a pipe. The two always agreed.
- Links to the table and to jobs, odd file names, a full disk, a pipe that stalls for two minutes at either end, and a table that's replaced or rewritten during the run.
- A million positions, 100,000 jobs, 40,000 ignored words, 2 million missing names, and one job of 4.5 GB.

Only one kind of input was slow, and no real job is like it. A KRL line with a million `pos a[`, then `]`, a million spaces and `,b` takes 35 s.

### For the owner to decide
Each of these follows README.md or NOTES.md, or is left open by them, but could hurt a user. They were run with demo/'s table and limits and `-t 2`. There P124 is out of limits, and TRAY, pGone and pPick don't exist. The worst come first.

1. **Mixed line ends hide more than comments do.** With `--language krl`, `PTP HOME_1 ; start<CR>PTP P124<CR><LF>` passes, which is the limit that README.md gives. But `PTP HOME_1<CR>PTP TRAY<CR><LF>` passes too, though it has no comment, and fails without a language. So one LF at the end of a job whose lines end in CR hides every KRL move but the first. Should such a job be refused?
2. **The wrong language can pass a bad job.** With `--language krl`, the RAPID line `MoveL P12,v100; MoveL P124,v100;` passes. With `--language rapid`, `PTP TRAY` passes. Should a job with no move of that language get a warning?
3. **A second `-p` or `-l` silently replaces the first.** Someone who gives two tables has only the last one checked. With `-l demo/limits.csv -l wide.csv`, where wide.csv lets j2 reach 150, `MOVJ P124` passes. Should a repeat be refused?
4. **Some real moves to a missing name pass,** if the name isn't numbered like one in the table.
   - In RAPID: `MoveL ToPoint:=pGone, Speed:=v100;` and `SearchL di,pa,pGone,v1,t;`. So do `TriggL pGone,…` and `MoveLDO pGone,…`, unless they're given to `--move`.
   - In KRL: `LIN P12:TRAY`.
   - With no language: `MOVC P12, TRAY` and `CALL TRAY`.
5. **One declaration hides a missing name in the whole job.** After `PROC a(robtarget pPick)`, a `MoveL pPick` in another routine passes. So does `PTP TRAY` after `STRUC CELL_T E6POS TRAY, INT N`, where TRAY is only a field.
6. **A table that's cut short can pass.** If it ends after HOME_2, a job that has P124 other than as a move's target passes, since no name is numbered like it any more. A table with only its headings is accepted, and so is one that stops in the middle of its last angle.
7. **A joint under another heading isn't checked.** A column `j7` with no limits is refused, but `E1` or `j 7` is ignored, even at 999.
8. **A letter that isn't ASCII ends a name.** `MOVJ P12Ä` passes as a use of P12, and `MoveL pTür` reports `pT` as missing.
9. **Some copies of the table are taken for jobs,** so their positions look used. That happens if a copy has semicolons for commas, or lines that end in CR.
10. **`--ignore` doesn't pass over a name that the table has,** though the ticket says "wherever a job has it". `--ignore P124` still lists and counts `MOVJ P124`, and exits with 1. That's the safe reading, and is the open question in NOTES.md.

## 2027-01-07, a second review, of 47fb7b5

**No bug was found.** The code is the same as above, so this review looked where that one didn't.

### What was tried
- The 16 cases of the two earlier tickets, odd options and tolerances, and the program piped into itself.
- 12,000 damaged limits files, and 12,000 jobs that resemble a table's headings, each against a model written for this review. One answer differed, and the program's was fair: it takes a cell with just a byte-order mark for blank.
- 1,500 large tables, damaged where they're divided among the cores, each read from a file and from a pipe. The two always agreed.
- 45 runs of 255 to 1,025 jobs, each compared with its jobs audited one at a time. The reports were also the same on one core, without AVX-512, and from `stet release`.
- Failed reads, signals, named pipes filled out of order, pipes that don't block, a job replaced during the run, and several refused jobs racing to be reported.
- About 40 extreme shapes of job and table, such as a million nested `Offs(`, 16,000 columns, and 400,000 long names that are all flagged. Each took under a second.
- Lines as RAPID, KRL and other robot languages really have them, and text in Shift-JIS.

### For the owner to decide
These add to the ten above, and were run in the same way. Each follows README.md or NOTES.md, or is left open by them. The worst come first.

11. **A job that's cut short can pass,** though an empty one is refused. `MOVJ P124` that has lost its last digit is a use of P12, and passes. That also happens if the job is still being written during the run. With `--language rapid`, a module that stops at `MoveL P12`, with no `;` or ENDMODULE, passes too. Should a job that ends in the middle of a line or a move get a warning?
12. **A run that finds no reference at all passes.** `1:J P[124] 100% FINE ;`, which is how FANUC writes a move, gives `PASSED: checked 5 positions, and 0 references in 1 job`, and calls every position unused. So does the limits file, given as the only job. Should that fail, or get a warning?
13. **KUKA's inline forms put an X before a point's name.** They write `;FOLD PTP P124`, and then `PTP XP124`. With `--language krl` and a table that has P124, XP124 is missing and P124 is unused. The tempting cure, `--ignore 'XP*'`, passes the job though P124 is out of limits. Should README.md say that the table has to have XP124?
14. **Without a language, a name in another case can hide a bad pose.** If the table has PICK out of limits, `CALL pick` passes and PICK is called unused. Should a word that differs from a table's name only in case be missing, as it is when the name has a number?
15. **More ways to use a missing name pass,** besides those in 4.
    - In RAPID: `VAR robtarget p; p:=Offs(pGone,0,0,5); MoveL p,v1;`, `MoveJ CalcRobT(jGone,tool0),v1;` and `MoveL pGone{3},v1;`.
    - With no language: `IF x THEN MOVJ TRAY`, `*L1: MOVJ TRAY`, and `movej(` with TRAY on the next line.
16. **A job's own angles aren't compared with the table's.** With `--language rapid`, `CONST jointtarget P12:=[[0,999,0,0,0,0],…];` and then `MoveAbsJ P12,v1;` passes, since the table's P12 is within its limits. So an export that's out of date goes unnoticed.
17. **One line at the top turns a stray file into a job,** as in 9. An old report under a title, or a copy of the table under `sep=,`, gives `Unused positions: 0`.
18. **Shift-JIS can hide a name,** since a character's second byte may be ASCII. `CALL 位置P124` passes in Shift-JIS, and fails in UTF-8. So does `MOVJ TRAY` after a full-width space.
