#!/bin/sh
# Audits 20,000 positions and one job of 2 million lines in each language, and compares the whole
# report with one that the generator works out as it goes.
. "$(dirname "$0")/helpers.sh"

# Takes the language, and the formats of a declaration and a move.
audit_as() {
  awk -v declaration="$2" -v move="$3" -v count=20000 -v lines=2000000 '
  function name(n) { return n < count ? "Pos" n : "Tray" n }
  function is_near(n) { return n % 499 == 0 }
  function users(n) { return n in places ? places[n] : "    (no job uses it)\n" }

  BEGIN {
    print "name,j1,j2,j3,j4,j5,j6" > "positions.csv"
    for (n = 0; n < count; n++) {
      print name(n) ",0,0,0,0," (is_near(n) ? 0 : 9) ",0" > "positions.csv"
      printf declaration "\n", name(n) > "job"
    }

    # The first 10 positions are only declared or in comments, and the last 5 are not in the table.
    for (line = count + 1; line <= lines; line++) {
      n = 10 + line * 7919 % (count - 5)
      printf move "\n", toupper(name(n)), name(line % 10) > "job"
      if (n >= count && !(n in places)) missing[missing_count++] = n
      if (n >= count || is_near(n)) places[n] = places[n] "    job:" line "\n"
    }

    print "Missing from the table: " missing_count
    for (i = 0; i < missing_count; i++) printf "  %s\n%s", toupper(name(missing[i])), users(missing[i])
    print "Out of limits: 0\nNear a wrist singularity (|j5| <= 1): " int((count - 1) / 499) + 1
    for (n = 0; n < count; n++) if (is_near(n)) printf "  %s: j5 is 0\n%s", name(n), users(n)
    print "Unused positions: 10"
    for (n = 0; n < 10; n++) print "  " name(n)
    print "FAILED: checked 20,000 positions, and 1,980,000 references in 1 job"
  }' > expected

  expect_exit 1 posaudit -p positions.csv -t 1 --language "$1" job
  diff expected out
}

audit_as rapid '  CONST robtarget %s := pZero;' '  MoveL Offs(%s,0,0,5), v100, z10, tool0; ! was %s'
audit_as krl 'DECL E6POS %s={X 500, Y 0, Z 400}' '  CIRC {X 10, Y 20}, %s, CA 90 ; was %s'
