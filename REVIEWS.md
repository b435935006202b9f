# Reviews

## 2027-01-07, of 6938549

**No bug was found.**

### What was tried
- The 23 given cases, and 42,000 generated runs that were compared, report and exit code, with a model written for this review. They mixed all three ways of reading a job, `--move`, `--ignore`, each kind of line end, long names, and angles on and just beside each limit.
- 22,000 damaged or shortened tables, each read from a file and from a pipe. The two always agreed.
- Links to the table and to jobs, odd file names, a full disk, a pipe that stalls for two minutes at either end, and a table that's replaced or rewritten during the run.
- A million positions, 100,000 jobs, 40,000 ignored words, 2 million missing names, and one job of 4.5 GB.

Only one kind of input was slow, and no real job is like it. A KRL line with a million `pos a[`, then `]`, a million spaces and `,b` takes 35 s.

### For the owner to decide
Each of these follows README.md or NOTES.md, or is left open by them, but could hurt a user. They were run with demo/'s table and limits and `-t 2`. There P124 is out of limits, and TRAY, pGone and pPick don't exist. The worst come first.

1. **Mixed line ends hide more than comments do.** With `--language krl`, `PTP HOME_1 ; start<CR>PTP P124<CR><LF>` passes, which is the limit that README.md gives. But `PTP HOME_1<CR>PTP TRAY<CR><LF>` passes too, though it has no comment, and fails without a language. So one LF at the end of a job whose lines end in CR hides every KRL move but the first. Should such a job be refused?
2. **The wrong language can pass a bad job.** With `--language krl`, the RAPID line `MoveL P12,v100; MoveL P124,v100;` passes. With `--language rapid`, `PTP TRAY` passes. Should a job with no move of that language get a warning?
3. **A second `-p` or `-l` silently replaces the first.** Someone who gives two tables has only the last one checked. With `-l demo/limits.csv -l wide.csv`, where wide.csv lets j2 reach 150, `MOVJ P124` passes. Should a repeat be refused?
4. **Some real moves to a missing name pass,** if the name isn't numbered like one in the table.
   - In RAPID: `MoveL ToPoint:=pGone, Speed:=v100;` and `SearchL di,pa,pGone,v1,t;`. So do `TriggL pGone,…` and `MoveLDO pGone,…`, unless they're given to `--move`.
   - In KRL: `LIN P12:TRAY`.
   - With no language: `MOVC P12, TRAY` and `CALL TRAY`.
5. **One declaration hides a missing name in the whole job.** After `PROC a(robtarget pPick)`, a `MoveL pPick` in another routine passes. So does `PTP TRAY` after `STRUC CELL_T E6POS TRAY, INT N`, where TRAY is only a field.
6. **A table that's cut short can pass.** If it ends after HOME_2, a job that has P124 other than as a move's target passes, since no name is numbered like it any more. A table with only its headings is accepted, and so is one that stops in the middle of its last angle.
7. **A joint under another heading isn't checked.** A column `j7` with no limits is refused, but `E1` or `j 7` is ignored, even at 999.
8. **A letter that isn't ASCII ends a name.** `MOVJ P12Ä` passes as a use of P12, and `MoveL pTür` reports `pT` as missing.
9. **Some copies of the table are taken for jobs,** so their positions look used. That happens if a copy has semicolons for commas, or lines that end in CR.
10. **`--ignore` doesn't pass over a name that the table has,** though the ticket says "wherever a job has it". `--ignore P124` still lists and counts `MOVJ P124`, and exits with 1. That's the safe reading, and is the open question in NOTES.md.
