#!/bin/sh
# Runs the built program, $PROGRAM, with the Python that ships beside it.
set -eu

test "$("$PROGRAM" sounds night)" = 'night: n igh t'

# The same seed gives the same report, and no story is lost at the handover.
"$PROGRAM" compare > first
"$PROGRAM" compare > second
cmp first second
grep -q '^Stories kept open at the handover: \([1-9][0-9]*\) of \1\.$' first
"$PROGRAM" compare --seed 2 > other
test "$(cat first)" != "$(cat other)"

"$PROGRAM" learner cleo > cleo
grep -q '^After the switch' cleo

# A large course: 1,000 stories of 50 words, all of them open from the start.
awk 'BEGIN {
  split("s t p n m d g k r h b f l sh ch th", consonants)
  split("a e i o u ai ee oa", vowels)
  for (n = 0; n < 50000; n++) {
    if (n % 50 == 0) print "# Story " n / 50
    print consonants[n % 16 + 1] vowels[int(n / 16) % 8 + 1] consonants[int(n / 128) % 16 + 1]
  }
}' > large
"$PROGRAM" compare --stories large --allow 39 --days 20 > report
grep -q 'handover: 6000 of 6000' report
