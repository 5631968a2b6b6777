#!/bin/sh
# Runs long jobs through the built program, $PROGRAM, on grammars that have a great many words.
set -eu

# Each run takes under a second, and the time limit leaves room for a slow machine.
librarian() { timeout 8 "$PROGRAM" "$@"; }

# Prints six-letter words in alphabetical order. Takes how many, and how far apart they are.
words() {
  awk -v count="$1" -v stride="$2" 'function syllable(n) {
    return substr("bdfghklmnprstvz", 1 + int(n / 5) % 15, 1) substr("aeiou", 1 + n % 5, 1)
  } BEGIN {
    for (i = 0; i < count * stride; i += stride) {
      print syllable(int(i / 75 / 75)) syllable(int(i / 75)) syllable(i)
    }
  }'
}

latin='a b c d e f g h i j k l m n o p q r s t u v w x y z'

# Takes the letters, the base, a file of digits and the template that joins them.
positional() {
  printf 'alphabet %s\nrule n\n0..<%s: %s\n%s.. by %s: "%s"\n' \
    "$1" "$2" "$(paste -s -d ' ' "$3")" "$2" "$2" "$4"
}

words 7776 54 > digits
positional "$latin \" \"" 7776 digits '{q} {r}' > dice
printf '%s\t%s\tbabaru bababa babuhu %s\n' \
  50000 470185034565 lezusi 50001 470185034566 libame 50002 470185034567 libega > expected
librarian dice list --from 50000 --count 3 --length 0.. | cmp - expected

# The Hangul syllables, in UTF-8.
LC_ALL=C awk 'BEGIN {
  for (c = 44032; c < 44032 + 11172; c++) {
    printf "%c%c%c\n", 224 + int(c / 4096), 128 + int(c / 64) % 64, 128 + c % 64
  }
}' > digits
positional "$(paste -s -d ' ' digits)" 11172 digits '{q}{r}' > hangul

# A selection that leaves nothing out has the same entries, but doesn't get the fast searches.
for language in dice hangul; do
  librarian "$language" list --count 50000 > expected
  librarian "$language" list --count 50000 --length 0.. | cmp - expected
done

# Here each word is a letter, and all of them start alike.
words 5000 1 > digits
positional "$(paste -s -d ' ' digits)" 5000 digits '{q}{r}' > glyphs
librarian glyphs list --below 10^12 --count 50000 > expected
librarian glyphs list --below 10^12 --count 50000 --length 0.. | cmp - expected

# Each number has a word of its own.
words 200000 2 > names
{ printf 'alphabet %s\nrule n\n' "$latin"; awk '{ print NR - 1 ": " $0 }' names; } > lexicon
awk '{ print NR "\t" NR - 1 "\t" $0 }' names > expected
librarian lexicon list --below 200000 --count 200000 --without q | cmp - expected
cut -f 1 expected > positions
sed 's/^/find /' names | librarian lexicon ask --below 200000 | cmp - positions

# Takes the base. A digit is one more tally mark than its value.
tally() {
  awk -v base="$1" 'BEGIN { while (base--) print marks = marks "i" }' > digits
  positional 'i v' "$1" digits '{q}v{r}'
}

# The rows are in order, and each has the number that its marks add up to.
check_tally() {
  tally "$1" > tally
  librarian tally list --count "$2" > listed
  [ "$(wc -l < listed)" -eq "$2" ]
  cut -f 3 listed | LC_ALL=C sort -c -u
  awk -v base="$1" '{
    count = split($3, digits, "v")
    number = 0
    for (i = 1; i <= count; i++) number = number * base + length(digits[i]) - 1
    if ($1 != NR || $2 != number) exit 1
  }' listed
}

check_tally 300 10000
marks=$(tail -n 1 digits)
printf '299\t298\t%s\n300\t299\t%s\n301\t900\tiiiivi\n' "${marks#i}" "$marks" > expected
librarian tally list --below 1000 --from 299 --count 3 | cmp - expected

# A larger base, with names as long as 5,000 letters, is no slower for each of them.
check_tally 1000 4000
