#!/bin/sh
# Tests the output and exit codes of the built program.
. "$(dirname "$0")/helpers.sh"

printf 'name,j1,j2,j3,j4,j5,j6\nP12,0,0,0,0,9,0\nP123,0,0,0,0,-1,0\n' > positions.csv
printf 'MOVJ P12\n' > good.job
printf 'MOVJ P12\nMOVL P123\n' > bad.job

audit() { posaudit --positions positions.csv --tolerance 1 "$@"; }

expect_exit 0 audit good.job
expect_text out PASSED

expect_exit 1 audit good.job bad.job
expect_text out 'bad.job:2'

expect_exit 2 audit absent.job
expect_text err 'no such file or folder'

mkdir folder
expect_exit 2 audit folder
expect_text err 'folder'

# The table is refused as a job by any name, and may come through a pipe.
ln positions.csv linked.job
expect_exit 2 audit linked.job
expect_text err 'the position table'

audit_piped_table() { cat positions.csv | posaudit -p /dev/stdin -t 1 "$@"; }
expect_exit 1 audit_piped_table bad.job
expect_text out 'bad.job:2'
expect_exit 2 audit_piped_table /dev/stdin
expect_text err 'the position table'

cp positions.csv positions.bak
expect_exit 2 audit_piped_table positions.bak
expect_text err "positions.bak: it's a position table, not a job"

# A transfer that failed leaves nothing in its pipe.
audit_piped_job() { printf "$1" | audit good.job /dev/stdin; }
expect_exit 2 audit_piped_job ''
expect_text err "/dev/stdin: it's empty"
test ! -s out
expect_exit 0 audit_piped_job '\n'

# A report that couldn't be written doesn't pass.
audit_to_full_disk() { audit "$@" > /dev/full; }
if [ -w /dev/full ]; then expect_exit 2 audit_to_full_disk good.job; fi
