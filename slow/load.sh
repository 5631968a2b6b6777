#!/bin/bash
# Times builds of the tool on a puzzle setter's search, and checks that they print the same.
#
#     slow/load.sh PROGRAM...
#
# For each sample language, the search is an `ask` of a million shuffled questions about the whole
# shelf, and a `list` of a million entries. Each is repeated for two seconds.
set -euo pipefail

languages=$(dirname "$0")/../languages
work=$(mktemp -d)
trap 'rm -r "$work"' EXIT

# Prints a quarter of a million questions of one kind. Takes the kind and a seed.
questions() {
  awk -v kind="$1" -v seed="$2" 'BEGIN {
    srand(seed)
    for (i = 0; i < 250000; i++) {
      printf "%s %.0f\n", kind, int(rand() * 1e7) * 1e8 + int(rand() * 1e8) + (kind == "at")
    }
  }'
}

milliseconds_for() {
  local start=${EPOCHREALTIME/[.,]/} runs=0 spent=0
  while ((spent < 2000000)); do
    "$@" < "$work/questions" > /dev/null
    runs=$((runs + 1))
    spent=$((${EPOCHREALTIME/[.,]/} - start))
  done

  printf ' %7d.%d ms' $((spent / runs / 1000)) $((spent / runs / 100 % 10))
}

for language in "$languages"/*.numerals; do
  {
    questions spell 1
    questions spell 2 | "$1" "$language" ask | sed 's/^/parse /'
    questions find 3
    questions at 4
  } | shuf > "$work/questions"

  for command in ask 'list --from 10^12 --count 10^6'; do
    printf '%-8s %-4s' "$(basename "$language" .numerals)" "${command%% *}"
    "$1" "$language" $command < "$work/questions" > "$work/expected"
    for program in "${@:2}"; do
      "$program" "$language" $command < "$work/questions" | cmp - "$work/expected"
    done

    rm "$work/expected"
    for program in "$@"; do milliseconds_for "$program" "$language" $command; done
    echo
  done
done
