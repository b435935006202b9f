#!/bin/sh
# Tests the output and exit codes of the built program, $PROGRAM. It runs in an empty folder.
set -eu

# Runs a command, saves what it prints in the files out and err, and checks its exit code.
expect_exit() {
  expected_code=$1
  shift
  code=0
  "$@" > out 2> err || code=$?
  if [ "$code" != "$expected_code" ]; then
    echo "$*: expected exit code $expected_code, but got $code: $(cat err)"
    exit 1
  fi
}

expect_text() {
  grep -qF -- "$2" "$1" || { echo "expected '$2' in $1, but got: $(cat "$1")"; exit 1; }
}

printf 'joint,min,max\n1,-9,9\n2,-9,9\n3,-9,9\n4,-9,9\n5,-9,9\n' > limits.csv
printf 'name,j1,j2,j3,j4,j5\nP12,0,0,0,0,9\nP123,0,0,0,0,-1\n' > positions.csv
printf 'MOVJ P12\n' > good.job
printf 'MOVJ P12\nMOVL P123\n' > bad.job

audit() { "$PROGRAM" --positions positions.csv --limits limits.csv --tolerance 1 "$@"; }

expect_exit 0 audit good.job
expect_text out PASSED

expect_exit 1 audit good.job bad.job
expect_text out 'bad.job:2'

expect_exit 2 audit absent.job
expect_text err 'no such file or folder'

mkdir folder
expect_exit 2 audit folder
expect_text err 'folder'

# The table is refused as a job by any name, and may come through a pipe.
ln positions.csv linked.job
expect_exit 2 audit linked.job
expect_text err 'the position table'

audit_piped_table() { cat positions.csv | "$PROGRAM" -p /dev/stdin -l limits.csv -t 1 "$@"; }
expect_exit 1 audit_piped_table bad.job
expect_text out 'bad.job:2'
expect_exit 2 audit_piped_table /dev/stdin
expect_text err 'the position table'

cp positions.csv positions.bak
expect_exit 2 audit_piped_table positions.bak
expect_text err "positions.bak: it's a position table, not a job"

# A transfer that failed leaves nothing in its pipe.
audit_piped_job() { printf "$1" | audit good.job /dev/stdin; }
expect_exit 2 audit_piped_job ''
expect_text err "/dev/stdin: it's empty"
test ! -s out
expect_exit 0 audit_piped_job '\n'

# A report that couldn't be written doesn't pass.
audit_to_full_disk() { audit "$@" > /dev/full; }
if [ -w /dev/full ]; then expect_exit 2 audit_to_full_disk good.job; fi
