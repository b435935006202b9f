#!/bin/sh
# No line stalls the audit, however long it is. Each run takes well under a second, and one that
# read a stretch again for each word before it would take half a minute or more.
. "$(dirname "$0")/helpers.sh"
time_limit=10

printf 'name,j1,j2,j3,j4,j5,j6\nHOME,0,0,0,0,9,0\n' > positions.csv

million() { yes "$1" | head -n 1000000 | tr -d '\n'; }

audit() { posaudit -p positions.csv -t 1 "$@"; }

# Takes a KRL job whose list's last word is the job's own, so HOME is the only reference.
expect_whole_list() {
  expect_exit 0 audit --language krl "$1"
  grep -qx 'PASSED: checked 1 position, and 1 reference in 1 job' out
}

{ million 'POS A['; printf '],'; million B; printf '\nCIRC HOME, '; million B; } > long_word
expect_whole_list long_word

{ million 'POS A['; printf ']'; million ' '; printf ',b\nCIRC HOME, b'; } > long_gap
expect_whole_list long_gap

# Each list is inside the last one's size, and all have the same long end. Following each list by
# itself would take hours.
{ million 'POS A['; million '], B['; printf '], LAST\nPTP LAST\nPTP HOME\n'; } > long_end
expect_whole_list long_end

# Many declarations or moves that haven't ended, then a mark, then one long stretch that they share.
for stretch in B ' ' ',b' ')' '['; do million "$stretch" > "stretch$stretch"; done

try_lines() {
  options=$1
  shift
  for start in "$@"; do
    million "$start" > start
    for mark in '' ']' '],'; do
      for stretch in stretch*; do
        job="$start|$mark|$stretch"  # If it fails, its name says which it was.
        { cat start; printf '%s' "$mark"; cat "$stretch"; echo ',b'; } > "$job"
        expect_exit '[01]' audit $options "$job"
        rm "$job"
      done
    done
  done
}

try_lines '--language krl' 'POS A[' 'POS A, ' 'POS A[],B[' 'CIRC A,('
try_lines '--language rapid' 'robtarget A ' 'MoveC A,(' 'MoveL A:=Offs('
try_lines '' 'MOVJ '
