#!/bin/sh
# Runs the built program, $PROGRAM, on records of a child's reading.
set -eu

# A learner's record opens each story on the day that their switched track did.
"$PROGRAM" learner cleo --record > cleo
"$PROGRAM" child cleo | sed -n 's/.*open since day \([0-9]*\)\..*/\1/p' > replayed
"$PROGRAM" learner cleo | awk 'NR >= 5 && NR <= 18 && $(NF - 1) != "-" { print $(NF - 1) }' > opened
test -s replayed
tr -d '*' < opened | cmp - replayed

# The longest record, which has a line for every day. Each seventh day's mistake is put down to p.
awk 'BEGIN {
  for (day = 1; day <= 2000000; day++) {
    print day, (day % 7 ? "right" : "wrong"), "pat"
    if (day == 10) print day, "switch"
  }
}' > longest
"$PROGRAM" child longest > report
grep -qx 'Blamed: p 285713' report
grep -qx '1. Pat Sat: open since day 5. Unmastered: s' report
grep -qx 'Next sitting: day 2000001' report

# The allowance changes every day, under both rules. The first story needs 4, and the last day's
# allowance opens the other thirteen.
awk 'BEGIN {
  for (day = 0; day < 2000000; day++) {
    print day, "allow", day % 5
    if (day == 10000) print day, "switch"
  }
  print day, "allow", 39
}' > changing
"$PROGRAM" child changing > report
grep -qx 'Stories kept open at the handover: 1 of 1.' report
grep -qx '1. Pat Sat: open since day 4. Unmastered: p a t s' report
test "$(grep -c 'open since day 2000000\.' report)" -eq 13
