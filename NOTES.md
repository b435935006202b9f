# Notes

## Rules that must always hold
1. A reference counts only as a whole name: P12 is never found inside P123.
2. No reference is overlooked: a position that a job names is never called unused, and each job and line that uses a flagged pose is listed. With a language, a position is used exactly when some job has its whole name, in any case, outside comments and other than where it's declared.
3. A name is reported as missing only if the table doesn't have it and `--ignore` doesn't cover it. With a language, case doesn't matter to either.
4. A pose is out of limits if and only if some joint lies outside its inclusive range.
5. A pose is near a singularity exactly when the absolute value of joint 5 is at most the tolerance, so 180 and 360 aren't taken for 0.
6. Input that can't be read or understood never passes for a clean audit. There's never a report if a job is empty, begins as a position table or a report does, or has mixed line ends when a language is given.
7. Nothing that's given is silently dropped, be it a table, limits, a tolerance, a language or a row. If there's a report, each line of the table after its headings, unless it's an empty row, was checked as one position, with that line's own name and angles.
8. With a language, what a comment says never changes the report. But a NUL byte, a lone CR or a table's headings get a job refused even in a comment.
9. `--ignore` never changes which lines are listed for a word that it doesn't cover, or whether that word is missing or unused.
10. An audit never passes unless it found at least one reference.

## Other rules
The report and the command line:
- Positions are reported in the table's order, missing names as first seen, and jobs in the order given.
- A line that has a name twice is listed once, and counts as two references. A job that's given twice is audited twice.
- A second table, limits, tolerance or language is refused before any file is read, and even if `--help` follows it.
- A negative tolerance is refused, and so is a language that isn't written in lower case.

The table and the limits:
- Headings may come in any order and case, and one that's repeated is refused only if that column is read.
- Empty rows, and spaces around a cell's text, are ignored.
- A space outside a cell's quotes, a quote that's never closed and a CR alone outside quotes are refused as bad CSV.
- A NUL byte, a name or a joint that's listed twice, a `min` above its `max`, and an exponent that doesn't fit in 32 bits are refused.

The jobs:
- A folder is refused, and isn't searched. So is a file with a NUL byte, since no name would be found in UTF-16 or in a compiled job.
- A file with a table's headings is refused as a job even if it would be refused as a table too, as for a heading that's repeated or runs over two lines.
- A job is empty only if it has no bytes, so one with just a byte-order mark is audited.
- Of several jobs that are refused, for whatever reasons, the first given is reported.
- A job's lines end in LF or CR LF, or in CR if it has no LF at all.
- Whatever isn't visible ASCII, such as a no-break space or a byte-order mark, counts as indentation before a move, and with a language as white space.

RAPID and KRL:
- The `:=` or `=` that gives a declared word its value may be on a later line.
- A word in a KRL list has at most one size, so `A[3][2]` ends its list. So does a size whose `]` is in a string, since what follows it isn't code. A `]` in a comment doesn't count.
- A word with a size is the job's own variable even if `=` follows the size. The words in a size are read as any other code is.
- A KRL line's first word is its first outside strings, whatever marks come before it.
- Each move is read by itself, so one that lacks its `;` doesn't hide the next. The last may end with the job.
- In a move, any closing bracket closes the last one that was opened, and is ignored if there's none. An empty argument is a point that names nothing.
- The word that's skipped before a RAPID point's `:=` may be any word, even a number. It doesn't say which argument is the point, so `MoveL Speed:=v100, ToPoint:=pGone` names v100.
- A two-point move that's given to `--move` has two points all the same.
