# Notes

## Open questions about the spec
- **What does a job look like?** The spec names no robot language, so a job is read as plain text. A name counts wherever it stands, even in a comment or a string.
- **How is a name that doesn't exist told from any other word?** By two rules, which README.md gives: it's numbered like a name in the table, or a move goes to it. A misspelled name that meets neither isn't found.
- **Are unused poses checked?** The spec checks "each referenced pose", but its "if and only if" and "exactly when" speak of any pose. So every pose is checked and listed, and only those that a job uses change the exit code.
- **Does case matter in a name?** Some controllers ignore it. Here it matters, so `p12` is reported as missing and isn't taken for `P12`.
- **Does joint 5 wrap?** No. The spec's rule is on its absolute value, so 180 and 360 aren't flagged, though many wrists are singular there too.

## Rules that must always hold
1. A reference counts only as a whole name: P12 is never found inside P123.
2. No reference is overlooked: a position that a job names is never called unused, and each job and line that uses a flagged pose is listed.
3. A name is reported as missing only if the table doesn't have it.
4. A pose is out of limits if and only if some joint lies outside its inclusive range.
5. A pose is near a singularity exactly when the absolute value of joint 5 is at most the tolerance.
6. Input that can't be read or understood never passes for a clean audit.
