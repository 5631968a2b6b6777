# The Mad Number Librarian

Spell every number below a quadrillion in an invented language, and shelve the names alphabetically. This tool says what stands at any place on that shelf, where a number sits, how it's spelled and what a spelling means.

Build it, and put it on your path:

    stet build -o out/librarian
    PATH=$PWD/out:$PATH

Then ask:

    $ librarian languages/dunnish.numerals spell 14
    tvaundduz
    $ librarian languages/dunnish.numerals parse 'tvagros bakar'
    301
    $ librarian languages/english.numerals find 15
    113113113113114
    $ librarian languages/english.numerals at 10^12
    1000000000000	808223000880224	eight hundred eight trillion two hundred twenty-three billion eight hundred eighty thousand two hundred twenty-four
    $ librarian languages/english.numerals list --below 100 --count 3
    1	8	eight
    2	18	eighteen
    3	80	eighty
    $ printf 'spell 61\nparse min šar\n' | librarian languages/zigguri.numerals ask
    aš u ĝeš
    7200

## Commands
Each is run as `librarian GRAMMAR COMMAND`.

| Command | Prints |
|-|-|
| `spell NUMBER` | its name |
| `parse NAME` | the number that has this name |
| `find NUMBER` | its position, counting from 1 |
| `at POSITION` | the position, the number and the name, with tabs between them |
| `list [--from POSITION] [--count N]` | a run of such entries, by default the first 20 |
| `ask` | an answer for each `spell`, `parse`, `find` or `at` line on standard input, or `? ` and the reason that there's none |
| `check` | the automata's sizes, and the first and last entries |

`--below N` shelves only the numbers below N, and `--max-states N` changes the state limit from 1000000. Anywhere else that a number goes, here or in a grammar, `1500`, `1,500`, `1_500`, `20^3` and `15*10^2` all work.

The exit code is 1 if a question has no answer, 2 for a bad command line or a file that can't be read, and 3 if the grammar is refused.

## Sample languages
| In languages/ | Base | What's odd about it |
|-|-|-|
| dunnish | 12 | units before dozens, irregular words, and the order of the runes |
| tlachi | 20 and 5 | letters such as tl and tz, and endings that only round numbers have |
| zigguri | 60 and 10 | starts from the small end, with a backward alphabet |
| tweet | 2 | each word is the square of the last, so numbers nest |
| english | 10 | not invented, and here for comparison |

Each compiles in a few milliseconds. With that included, these are the times on four cores:

| Job | Output discarded | Through a pipe | Memory |
|-|-|-|-|
| one question | 4 ms | 4 ms | 3 MB |
| `ask`, a million mixed questions | 75 ms | 110 ms | 7 MB |
| `list`, a million entries | 25 ms | 105 ms | 4.5 MB |

`slow/load.sh PROGRAM...` times builds on the last two, and compares what they print. Set `STET_CORES` to use fewer cores.

## Writing a grammar
```
# Counts in fives, and says the small end first.
alphabet " " a e i o u k l m n ng s t

rule number
  0..4: sio ka lu mi nga
  10: tanga
  5..24 by 5: "[{r} e ]{fives q}"
  25.. by 25: "[{r} ]sola {q} no"

rule fives
  1: lima
  2..4: "{number n}lima"
```
Here 7 is "lu e lima", and 27 is "lu sola ka no".

- **The alphabet** comes first, with its letters in order. Every character of a name counts, including spaces and hyphens. A letter can be several characters, and a name is split from the left into the longest letters that fit, even across the join of two words. A name comes before any longer one that starts with the same letters.
- **Spelling starts at the first rule.** A rule uses the first of its lines whose range has the number, so irregular words go above regular ones.
- **A range** is `7`, `7..9`, `7..<10`, or `7..`, which has no end. After the colon comes one template for the whole range, or one for each number in it. Put quotes around a letter or a template that has a space, is empty or starts with `#`, which otherwise begins a comment.
- **`by 10`** divides the number into a quotient `q` and a remainder `r`. A line without `by` has just the whole number, `n`.
- **`{fives q}`** spells `q` by the rule `fives`, and `{q}` spells it by the line's own rule. A name can say each part once, in either order.
- **`[…]`** is left out when the remainder is zero. In `[a|b]`, `b` is said in its place.

A grammar is refused, with the reason, if a number has no name, two have the same one, or the automaton outgrows the state limit:

    $ printf 'alphabet a b\nrule n\n0..2: b a aa\n3.. by 3: {q}{r}\n' > /tmp/twins
    $ librarian /tmp/twins check --below 9
    librarian: /tmp/twins is refused: 2 and 4 are both named "aa"

## How it works
1. src/plan.stet expands each rule over whole ranges of numbers, which finds any that has no name.
2. src/nfa.stet builds an acyclic automaton with shared states. It has one path for each number, whose weights add up to that number, so it also parses.
3. src/determinize.stet makes it deterministic. Two paths that meet after the same letters are two numbers with one name.
4. src/minimize.stet merges equal states, and src/digraphs.stet regroups characters into letters.
5. src/dfa.stet records how many names lie beyond each state, and skips whole branches by subtracting those counts.

Those are the *plain searches*, which take several microseconds each. They answer single questions, short jobs, and any language whose automaton is too large for tables. For a longer `ask` or `list`, src/bulk.stet first builds tables for the *fast searches*:
- **`at` and `list`:** src/express.stet subtracts the same counts several words at a step, and its path also gives the number (src/tracer.stet).
- **`spell`:** src/phrasebook.stet takes a batch of numbers through the grammar together, with small numbers ready-made.
- **`find`:** src/ranker.stet remembers how many names each of those phrases skips.
- **`parse`:** src/skimmer.stet guesses the name's position, eight bytes at a step, and the entry there is compared with the name.

## What's proved and what's tested
**Proved,** for the plain searches' counting in step 5, whatever automaton it's given: its entries are in dictionary order, with no repeats. Each name that the automaton accepts has a position, no other has one, and the entry at that position is that name. Neither search can crash. Reading a number such as `20^3` can't overflow.

**Checked at every compile:** the automaton has exactly as many names as the shelf has numbers.

**Only tested:** that the automaton's names are the grammar's, and so the round trips from a number through its spelling or its position, and the refusals. Made-up grammars are compared with a plain model that spells everything and sorts, and the numbers in each refusal are checked against it. The samples are listed and sorted on small shelves, and make the round trips on 50,000 numbers each at full size. A million English names are compared with `sort`.

**The fast searches are only tested,** so the proof doesn't cover a long `ask` or `list`. Their answers are compared with the plain searches' on the samples, on the made-up grammars, and on misspelled, malformed and very long lines.
