# Notes

## Open questions about the spec
- **What does a job look like?** The spec names no robot language, so a job is read as plain text. A name counts wherever it stands, even in a comment or a string.
- **How is a name that doesn't exist told from any other word?** By two rules, which README.md gives: it's numbered like a name in the table, or a move goes to it. A misspelled name that meets neither isn't found, and the audit passes.
- **Should a move's later words be checked?** Only the first is. So HOEM is missed in `MOVC P1, HOEM`, `MoveL Offs(HOEM, …)` and `MoveL \Conc, HOEM`, while `MOVE TO HOME` and `MOVE P, HOME` fail for TO and P. Doing better takes each language's grammar.
- **Can a name have letters that aren't ASCII?** Not in the table. In a job they end a word, so that a name is found inside Japanese text. But then `MOVJ HOMEÄ` passes as a use of HOME.
- **Are unused poses checked?** The spec checks "each referenced pose", but its "if and only if" and "exactly when" speak of any pose. So every pose is checked and listed, and only those that a job uses change the exit code.
- **Does case matter in a name?** Some controllers ignore it. Here it matters, so `p12` is reported as missing and isn't taken for `P12`.
- **Does joint 5 wrap?** No. The spec's rule is on its absolute value, so 180 and 360 aren't flagged, though many wrists are singular there too.

## Rules that must always hold
1. A reference counts only as a whole name: P12 is never found inside P123.
2. No reference is overlooked: a position that a job names is never called unused, and each job and line that uses a flagged pose is listed.
3. A name is reported as missing only if the table doesn't have it.
4. A pose is out of limits if and only if some joint lies outside its inclusive range.
5. A pose is near a singularity exactly when the absolute value of joint 5 is at most the tolerance.
6. Input that can't be read or understood never passes for a clean audit.
7. If there's a report, each line of the table after its headings, unless it's an empty row, was checked as one position, with that line's own name and angles.
8. There's never a report if a job is empty, or begins as a position table or a report does.

## Other rules
- A file with a NUL byte is refused, since no name would be found in UTF-16 or in a compiled job.
- A folder is refused as a job, and isn't searched.
- A file with a table's headings is refused as a job even if it would be refused as a table too, as for a heading that's repeated or runs over two lines.
- A job is empty only if it has no bytes, so one with just a byte-order mark is audited.
- Of several jobs that are refused, for whatever reasons, the first given is reported.
- A name or a joint that's listed twice, a `min` above its `max`, and a negative tolerance are refused.
- An exponent has to fit in 32 bits.
- A table's headings may come in any order and case. Spaces around a cell's text, and empty rows, are ignored. A space outside a cell's quotes is refused, as bad CSV.
- A quote that's never closed, or a CR alone outside quotes, is refused as bad CSV, and not as a cell of several lines.
- A heading that's repeated is refused only if that column is read.
- Before a move, whatever isn't visible ASCII counts as indentation, such as a no-break space or a byte-order mark.
- A job's lines end in LF or CR LF, or in CR if it has no LF at all.
- Positions are reported in the table's order, missing names as first seen, and jobs in the order given.
- A line that has a name twice is listed once, and counts as two references. A job that's given twice is audited twice.
