#!/bin/sh
# Runs the built program, $PROGRAM, on selections from large shelves, and on ones that cost too much.
set -eu

. "$(dirname "$0")/helpers.sh"
language=$languages/english.numerals

# Each run takes a second or two at most, and the time limit leaves room for a slow machine.
librarian() { timeout 20 "$PROGRAM" "$language" "$@"; }

librarian list --below 10^6 --count 10^6 > whole

# Takes a condition in awk, on a name and on the `slot` that it fills, and then the same as options.
check_against_awk() {
  awk -F '\t' -v OFS='\t' \
    "{ name = slot = \$3; gsub(/[ -]/, \"\", slot) } $1 { print ++kept, \$2, name }" whole > kept
  shift
  librarian list --below 10^6 --count 10^6 "$@" | cmp - kept
  cut -f 2 kept | sort -n > numbers
  printf '%d\t%s\t%s\n' $(wc -l < kept) "$(head -n 1 numbers)" "$(tail -n 1 numbers)" > counted
  librarian count --below 10^6 "$@" | cmp - counted
}

check_against_awk 'name !~ /e/' --without e
check_against_awk 'name ~ /x/ && name ~ /g/ && name !~ /-/' --with xg --without -
check_against_awk 'length(slot) == 40 && name ~ /-/' --length 40 --with - --ignore ' -'
check_against_awk 'slot ~ /^s.x.*dt.*[ne]$/' --match 's?x*dt*[ne]' --ignore ' -'
check_against_awk 'name ~ /e....$/ && length(name) < 50' --match '*e????' --length '0..<50'

# At full size, 5,000 positions from all over a selection make the round trip, its last is where
# `count` says, and no number that turns up is outside the bounds.
check_round_trips() {
  librarian count "$@" > counted
  read -r count smallest largest < counted
  awk -v count="$count" 'BEGIN {
    for (i = 0; i < 5000; i++) printf "%.0f\n", 1 + int(i / 4999 * (count - 1))
  }' > positions

  sed 's/^/at /' positions | librarian ask "$@" > entries
  cut -f 2 entries | sed 's/^/find /' | librarian ask "$@" | cmp - positions
  cut -f 3 entries | sed 's/^/find /' | librarian ask "$@" | cmp - positions
  tail -n 1 entries > last
  librarian list --from "$count" "$@" | cmp - last
  librarian find "$smallest" "$@" > out
  librarian find "$largest" "$@" > out
  awk -v low="$smallest" -v high="$largest" '$2 < low || $2 > high { exit 1 }' entries
}

for language in "$languages"/*.numerals; do
  check_round_trips --without u
  check_round_trips --match '*[ui]?*i??' --with 'i ' --length 60..90 --ignore ' '
done

expect_refusal() {
  expect_exit 3 librarian "$@"
  expect_text err 'selection is refused: its automaton outgrows the limit of 1000000 states'
}

# Prints a text many times over.
repeat() { awk -v text="$1" -v count="$2" 'BEGIN { while (count--) printf "%s", text }'; }

language=$languages/english.numerals
expect_refusal list --match "*e$(repeat '?' 100)"

# A fair puzzle can be refused too, so the reason says how to get its answer.
expect_refusal count --with abdefghilmnorstuvwxy --length 0..60
expect_text err --max-states
librarian count --with abdefghilmnorstuvwxy --length 0..60 --max-states 10000000 > counted
[ "$(cut -f 1 counted)" = 441478 ]

# These patterns are nearly as long as an argument can be, and the name is longer still.
language=long
printf 'alphabet a b\nrule top\n0..1: b %s\n' "$(repeat a 200000)" > long
expect_refusal count --below 2 --match "*$(repeat '?' 120000)"
librarian find 1 --below 2 --match "$(repeat '*a' 60000)*" | grep -qx 1
