#!/bin/sh
# No line stalls the audit, however long it is. Each run takes well under a second, and one that
# read a stretch again for each word before it would take half a minute or more.
set -eu

printf 'joint,min,max\n1,-9,9\n2,-9,9\n3,-9,9\n4,-9,9\n5,-9,9\n' > limits.csv
printf 'name,j1,j2,j3,j4,j5\nHOME,0,0,0,0,9\n' > positions.csv

million() { yes "$1" | head -n 1000000 | tr -d '\n'; }

# Audits the file job with these options, and sets $code.
audit() {
  code=0
  timeout 10 "$PROGRAM" -p positions.csv -l limits.csv -t 1 "$@" job > out || code=$?
}

# The list's last word is the job's own, so HOME is the only reference.
expect_whole_list() {
  audit --language krl
  test "$code" = 0 || { echo "$1: exit code $code"; exit 1; }
  grep -qx 'PASSED: checked 1 position, and 1 reference in 1 job' out
}

{ million 'POS A['; printf '],'; million B; printf '\nCIRC HOME, '; million B; } > job
expect_whole_list 'a long word after many sizes'

{ million 'POS A['; printf ']'; million ' '; printf ',b\nCIRC HOME, b'; } > job
expect_whole_list 'a long gap after many sizes'

# Many declarations or moves that haven't ended, then a mark, then one long stretch that they share.
for stretch in B ' ' ',b' ')' '['; do million "$stretch" > "stretch$stretch"; done

try_lines() {
  options=$1
  shift
  for start in "$@"; do
    million "$start" > start
    for mark in '' ']' '],'; do
      for stretch in stretch*; do
        { cat start; printf '%s' "$mark"; cat "$stretch"; echo ',b'; } > job
        audit $options
        test "$code" -le 1 || { echo "'$start', '$mark', '$stretch': exit code $code"; exit 1; }
      done
    done
  done
}

try_lines '--language krl' 'POS A[' 'POS A, ' 'POS A[],B[' 'CIRC A,('
try_lines '--language rapid' 'robtarget A ' 'MoveC A,(' 'MoveL A:=Offs('
try_lines '' 'MOVJ '
