# Notes

## Rules that must always hold
1. A reference counts only as a whole name: P12 is never found inside P123.
2. No reference is overlooked: a position that a job names is never called unused, and each job and line that uses a flagged pose is listed.
3. A name is reported as missing only if the table doesn't have it.
4. A pose is out of limits if and only if some joint lies outside its inclusive range.
5. A pose is near a singularity exactly when the absolute value of joint 5 is at most the tolerance.
6. Input that can't be read or understood never passes for a clean audit.
7. If there's a report, each line of the table after its headings, unless it's an empty row, was checked as one position, with that line's own name and angles.
8. There's never a report if a job is empty, or begins as a position table or a report does.

## Other rules
- Case matters in a name, so `p12` is never taken for `P12`.
- Every pose is checked and listed, and only those that a job uses fail the audit.
- Joint 5 doesn't wrap, so 180 and 360 aren't taken for 0.
- A file with a NUL byte is refused, since no name would be found in UTF-16 or in a compiled job.
- A folder is refused as a job, and isn't searched.
- A file with a table's headings is refused as a job even if it would be refused as a table too, as for a heading that's repeated or runs over two lines.
- A job is empty only if it has no bytes, so one with just a byte-order mark is audited.
- Of several jobs that are refused, for whatever reasons, the first given is reported.
- A name or a joint that's listed twice, a `min` above its `max`, and a negative tolerance are refused.
- An exponent has to fit in 32 bits.
- A table's headings may come in any order and case. Spaces around a cell's text, and empty rows, are ignored. A space outside a cell's quotes is refused, as bad CSV.
- A quote that's never closed, or a CR alone outside quotes, is refused as bad CSV, and not as a cell of several lines.
- A heading that's repeated is refused only if that column is read.
- Before a move, whatever isn't visible ASCII counts as indentation, such as a no-break space or a byte-order mark.
- A job's lines end in LF or CR LF, or in CR if it has no LF at all.
- Positions are reported in the table's order, missing names as first seen, and jobs in the order given.
- A line that has a name twice is listed once, and counts as two references. A job that's given twice is audited twice.
