#!/bin/sh
# Runs the built program, $PROGRAM, on whole shelves and on grammars that are too large.
set -eu

. "$(dirname "$0")/helpers.sh"
tab=$(printf '\t')

# 50,000 random numbers and positions, of every length up to 15 digits, and then the largest.
awk 'BEGIN {
  srand(1)
  for (i = 0; i < 50000; i++) {
    number = 1 + int(rand() * 9)
    for (digits = i % 15; digits > 0; digits--) number = number "" int(rand() * 10)
    print number
  }
  print "999999999999999"
}' > numbers

# Each run compiles the language and answers every question. It takes a fraction of a second, and
# the time limit leaves room for a slow machine.
ask() { sed "s/^/$1 /" | timeout 20 "$PROGRAM" "$language" ask; }

for language in "$languages"/*.numerals; do
  ask spell < numbers > names
  ask parse < names | cmp - numbers
  ask find < numbers > positions
  ask find < names | cmp - positions
  ask at < positions > entries
  paste positions numbers names | cmp - entries
done

# The English alphabet is in ASCII order, so the system's sort can judge a shelf of a million.
language=$languages/english.numerals
awk 'BEGIN { for (i = 0; i < 1000000; i++) print i }' > numbers
ask spell < numbers > names
paste numbers names | LC_ALL=C sort -t "$tab" -k 2 > sorted
"$PROGRAM" "$language" list --below 10^6 --count 10^15 | cut -f 2,3 | cmp - sorted
awk 'NR % 20 == 0 { print NR }' sorted > positions
awk -F '\t' 'NR % 20 == 0 { print "find " $2 }' sorted |
  timeout 20 "$PROGRAM" "$language" ask --below 10^6 | cmp - positions

# The name of zero doubles in length 200 times.
awk 'BEGIN {
  print "alphabet a"
  for (i = 0; i < 200; i++) printf "rule r%d\n0 by 2: \"{r%d q}{r%d r}\"\n", i, i + 1, i + 1
  print "rule r200\n0: a"
}' > doubling

expect_exit 3 timeout 60 "$PROGRAM" doubling check --below 1
expect_text err 'outgrows the limit of 1000000 states'

# The deepest nesting that's allowed fits on the stack.
awk 'BEGIN {
  print "alphabet a b c"
  for (i = 1; i < 1000; i++) printf "rule r%d\n0.. by 10^15: \"a{r%d r}[b|c]\"\n", i, i + 1
  print "rule r1000\n0..1: b c"
}' > deep

"$PROGRAM" deep check --below 2 > out
"$PROGRAM" deep find 1 --below 2 | grep -qx 2

# It does in a batch too, on whichever core that runs.
awk 'BEGIN { for (i = 0; i < 20000; i++) print "find 1" }' > questions
"$PROGRAM" deep ask --below 2 < questions > out
[ "$(grep -cx 2 out)" = 20000 ]

# However many cores share the work, mixed questions get the same answers in the same order.
awk '{ print (NR % 3 ? NR % 3 == 1 ? "at" : "find" : "spell"), NR % 1000 ? $1 "000000007" : "x" }' \
  numbers > mixed

for cores in 1 3 8; do
  expect_exit 1 env STET_CORES=$cores "$PROGRAM" "$language" ask < mixed
  expect_text err '1,000 questions had no answer'
  cksum < out > "sum$cores"
  cmp sum1 "sum$cores"
done

# This grammar's sets of states are too large for tables, so even a long job gets the plain searches.
# Each number has a word of its own, and all begin with "a".
awk 'BEGIN {
  print "alphabet a 0 1 2 3 4 5 6 7 8 9\nrule top"
  for (i = 0; i < 17000; i++) printf "%d: a%05d\n", i, i
}' > wide

awk 'BEGIN { for (i = 0; i < 500; i++) printf "%d\t%d\ta%05d\n", i + 1, i, i }' > entries
"$PROGRAM" wide list --below 17000 --count 500 | cmp - entries
cut -f 1 entries | sed 's/^/at /' | "$PROGRAM" wide ask --below 17000 | cmp - entries
