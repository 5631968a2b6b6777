#!/bin/sh
# Tests the output and exit codes of the built program, $PROGRAM. It runs in an empty folder.
set -eu

. "$(dirname "$0")/helpers.sh"

expect_exit 0 "$PROGRAM" "$languages/english.numerals" at 1
expect_text out eight

expect_exit 1 "$PROGRAM" "$languages/english.numerals" parse umpteen
expect_text err 'no number on the shelf'

expect_exit 2 "$PROGRAM" missing at 1
expect_text err 'no such file or folder'

expect_exit 2 "$PROGRAM" "$languages/english.numerals" ask < .
expect_text err 'standard input'

printf 'alphabet a\nrule top\n0..: a\n' > twins
expect_exit 3 "$PROGRAM" twins at 1
expect_text err '0 and 1 are both named "a"'

# Runs the program on English, with its output going to a disk that's full.
on_full_disk() { timeout 60 "$PROGRAM" "$languages/english.numerals" "$@" > /dev/full; }

printf 'spell 8\nparse umpteen\n' > one_unanswered
expect_exit 101 on_full_disk ask < one_unanswered
expect_text err 'standard output'

# Lost output is reported by every command, short or long, however it would otherwise have ended.
for command in 'spell 8' 'parse eight' 'find 8' 'at 1' check count list 'list --count 10^15' \
  'list --count 10^15 --with e'; do
  expect_exit 101 on_full_disk $command
  expect_text err 'standard output'
done

for count in 0 1 20000; do
  for last in 'at 1' 'at 0' ''; do
    { seq "$count" | sed 's/^/at /'; echo "$last"; } > asked
    expect_exit 101 on_full_disk ask < asked
    expect_text err 'standard output'
  done
done

# ask answers each line before it waits for the next, both before and after it has built its tables.
mkfifo questions answers
timeout 60 "$PROGRAM" "$languages/english.numerals" ask < questions > answers &
exec 3> questions 4< answers
for _ in $(seq 1000); do
  echo 'spell 8' >&3
  read -r answer <&4
  [ "$answer" = eight ]
done

exec 3>&-
wait $!
