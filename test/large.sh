#!/bin/sh
# Three large audits without a language: of many positions and jobs, with a long report, and with
# many ignored words. Each compares the whole report.
. "$(dirname "$0")/helpers.sh"

# 20,000 positions and 2 million lines of jobs. The generator works out the report as it goes.
awk -v count=20000 -v jobs=400 -v lines=5000 '
function name(n) { return (n % 2 ? "P" : "HOME_") n }
function is_outside(n) { return n % 997 == 0 }
function is_near(n) { return n % 499 == 0 }
function users(n) { return n in places ? places[n] : "    (no job uses it)\n" }

BEGIN {
  for (job = 0; job < jobs; job++) {
    file = sprintf("%03d.job", job)
    for (line = 1; line <= lines; line++) {
      # No job uses the first 10 positions, and the last 5 numbers are not in the table.
      n = 10 + (job * lines + line) * 7919 % (count - 5)
      printf (line % 4 ? "  MOVL %s V=250.0 PL=0 ; weld seam\n" : "  SHIFT XP11, %s, P11_DZ\n"), name(n) > file
      if (n >= count && !(n in places)) missing[missing_count++] = n
      if (n >= count || is_outside(n) || is_near(n)) places[n] = places[n] "    " file ":" line "\n"
    }
    close(file)
  }

  print "name,j1,j2,j3,j4,j5,j6" > "positions.csv"
  for (n = 0; n < count; n++) {
    j2 = is_outside(n) ? "110.001" : "110.000"
    j5 = is_near(n) ? "-1.5" : "-1.501"
    print name(n) ",12.345," j2 ",45.678,-90.125," j5 ",180" > "positions.csv"
    if (is_outside(n)) {
      outside_count++
      outside = outside "  " name(n) ": j2 is 110.001, outside -90 to 110\n" users(n)
    }
    if (is_near(n)) {
      near_count++
      near = near "  " name(n) ": j5 is -1.5\n" users(n)
    }
  }

  print "Missing from the table: " missing_count
  for (i = 0; i < missing_count; i++) printf "  %s\n%s", name(missing[i]), users(missing[i])
  printf "Out of limits: %d\n%s", outside_count, outside
  printf "Near a wrist singularity (|j5| <= 1.5): %d\n%s", near_count, near
  print "Unused positions: 10"
  for (n = 0; n < 10; n++) print "  " name(n)
}' > expected
echo 'FAILED: checked 20,000 positions, and 2,000,000 references in 400 jobs' >> expected

expect_exit 1 posaudit -p positions.csv -t 1.5 [0-9]*.job
diff expected out

# A report of several megabytes is written in pieces.
awk 'BEGIN { for (line = 1; line <= 200000; line++) print "MOVJ TRAY" }' > typos.job
echo 'name,j1,j2,j3,j4,j5,j6' > empty.csv
awk 'BEGIN {
  print "Missing from the table: 1\n  TRAY"
  for (line = 1; line <= 200000; line++) print "    typos.job:" line
  print "Out of limits: 0\nNear a wrist singularity (|j5| <= 1): 0\nUnused positions: 0"
  print "FAILED: checked 0 positions, and 200,000 references in 1 job"
}' > expected

expect_exit 1 posaudit -p empty.csv -t 1 typos.job
cmp expected out

# 10,000 words and 10,000 prefixes are ignored in 2 million lines, and just the last line is left.
awk 'BEGIN {
  for (line = 0; line < 2000000; line++) print "MOVJ " (line % 2 ? "CALC" : "TMP") line % 9973 (line % 2 ? "" : "_UP")
  print "MOVJ CALC10000"
}' > working.job
ignored=$(awk 'BEGIN { for (n = 0; n < 10000; n++) print "--ignore CALC" n " --ignore TMP" n "_*" }')
printf '%s\n' 'Missing from the table: 1' '  CALC10000' '    working.job:2000001' 'Out of limits: 0' \
  'Near a wrist singularity (|j5| <= 1): 0' 'Unused positions: 0' \
  'FAILED: checked 0 positions, and 1 reference in 1 job' > expected

set -f
expect_exit 1 posaudit -p empty.csv -t 1 $ignored working.job
cmp expected out
