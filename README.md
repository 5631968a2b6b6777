# The Mad Number Librarian

Spell every number below a quadrillion in an invented language, and shelve the names alphabetically. This tool says what stands at any place on that shelf, where a number or a name sits, how a number is spelled and what a spelling means. It also picks out the names that fit a puzzle.

Build it, and put it on your path:

    stet build -o out/librarian
    PATH=$PWD/out:$PATH

Then ask:

    $ librarian languages/dunnish.numerals spell 14
    tvaundduz
    $ librarian languages/dunnish.numerals parse 'tvagros bakar'
    301
    $ librarian languages/english.numerals find 15
    113113113113114
    $ librarian languages/dunnish.numerals find tvaundduz
    622266074524234
    $ librarian languages/english.numerals at 10^12
    1000000000000	808223000880224	eight hundred eight trillion two hundred twenty-three billion eight hundred eighty thousand two hundred twenty-four
    $ librarian languages/english.numerals list --below 100 --count 3
    1	8	eight
    2	18	eighteen
    3	80	eighty
    $ printf 'spell 61\nparse min šar\n' | librarian languages/zigguri.numerals ask
    aš u ĝeš
    7200

## Commands
Each is run as `librarian GRAMMAR COMMAND`.

| Command | Prints |
|-|-|
| `spell NUMBER` | its name |
| `parse NAME` | the number that has this name |
| `find NUMBER` or `find NAME` | that entry's position, counting from 1 |
| `at POSITION` | the position, the number and the name, with tabs between them |
| `list [--from POSITION] [--count N]` | a run of such entries, by default the first 20 |
| `count` | how many entries there are, the smallest number and the largest, with tabs between them, or just `0` |
| `ask` | an answer for each `spell`, `parse`, `find` or `at` line on standard input, or `? ` and the reason that there's none |
| `check` | the automata's sizes, and the first and last entries, with a warning on standard error for each line of the grammar that earlier ones hide completely |

`--below N` shelves only the numbers below N, and `--max-states N` changes the state limit from 1000000. That limit takes plain digits. Anywhere else that a number goes, here or in a grammar, `1500`, `1,500`, `1_500`, `20^3` and `15*10^2` all work.

Type a name for `parse` or `find` exactly as the grammar spells it, whatever `--ignore` says. Put `--` before one that starts with a hyphen, as in `parse -- -.-`. If an alphabet has digits, a name may read as a number too, and `find` then takes it as that number if that's on the shelf.

The exit code is 1 if a question has no answer, 2 for a bad command line or a file that can't be read, 3 if the grammar or the selection is refused, and 101 if output was lost, as on a full disk. A closed pipe ends it quietly with 141.

## Puzzles
These options make a *selection*, which is the entries that pass all of them. Each can be given once, wherever `--below` can.

| Option | Meaning |
|-|-|
| `--match PATTERN` | The whole name fits. `?` is any one letter, `*` is any run of letters, even none, and `[aei]` is one of the letters inside, where `?` and `*` are ordinary characters. |
| `--with LETTERS` | The name has each of them. |
| `--without LETTERS` | It has none of them. |
| `--length RANGE` | Its number of letters is in the range: `7`, `7..9`, `7..<10` or `7..`. |
| `--ignore LETTERS` | `--match` and `--length` pass over these letters, so a pattern can't name one. |

`count` then covers the selection, and `find`, `at` and `list` count positions from 1 within it, as do those lines of `ask`. `spell`, `parse` and `check` still answer for the whole shelf.

How many numbers have no e, and which is the millionth of them?

    $ librarian languages/english.numerals count --without e
    3199999	2	66066066066066
    $ librarian languages/english.numerals at 10^6 --without e
    1000000	44032000030032	forty-four trillion thirty-two billion thirty thousand thirty-two

What fits a crossword slot of nine squares, with an x in the third and an e in the last?

    $ librarian languages/english.numerals list --match '??x?????e' --ignore ' -'
    1	65	sixty-five
    2	69	sixty-nine

Which is the smallest number that has every vowel? It's 1025:

    $ librarian languages/english.numerals count --with aeiouy
    998681596934980	1025	999999999999999

Letters are the language's own, so in Tlachi "matlak" has five, and no t. Tlachi has ch but no h, so `--without h` is a bad command line. An option's text is split as a name is, longest letter first, and `|` keeps neighbors apart. Here are the short Dunnish names that have an n and a g, but not the letter ng:

    $ librarian languages/dunnish.numerals count --with 'n|g' --without ng --length '0..<12'
    35	10	6687075336192

Selections like these take a few hundredths of a second, and then about 0.1 s for 10,000 entries or questions. One that has too much to remember, such as `*e` followed by a hundred `?`, outgrows the state limit and is refused in a second or so. A fair puzzle can outgrow it too. `count --with abdefghilmnorstuvwxy --length 0..60` does in English, and `--max-states 10000000` answers it.

## Sample languages
| In languages/ | Base | What's odd about it |
|-|-|-|
| dunnish | 12 | units before dozens, irregular words, and the order of the runes |
| tlachi | 20 and 5 | letters such as tl and tz, and endings that only round numbers have |
| zigguri | 60 and 10 | starts from the small end, with a backward alphabet |
| tweet | 2 | each word is the square of the last, so numbers nest |
| english | 10 | not invented, and here for comparison |

Each compiles in a few milliseconds. With that included, these are the times on four cores:

| Job | Output discarded | Through a pipe | Memory |
|-|-|-|-|
| one question | 4 ms | 4 ms | 3 MB |
| `ask`, a million mixed questions | 75 ms | 110 ms | 7 MB |
| `list`, a million entries | 25 ms | 105 ms | 4.5 MB |

`slow/load.sh PROGRAM...` times builds on the last two, and compares what they print. Finding a name is slower than those questions, and an `ask` of 10,000 takes about 40 ms, or 0.15 s on one core. Set `STET_CORES` to use fewer cores.

## Writing a grammar
```
# Counts in fives, and says the small end first.
alphabet " " a e i o u k l m n ng s t

rule number
  0..4: sio ka lu mi nga
  10: tanga
  5..24 by 5: "[{r} e ]{fives q}"
  25.. by 25: "[{r} ]sola {q} no"

rule fives
  1: lima
  2..4: "{number n}lima"
```
Here 7 is "lu e lima", and 27 is "lu sola ka no".

- **The alphabet** comes first, with its letters in order. Every character of a name counts, including spaces and hyphens. A letter can be several characters, and a name is split from the left into the longest letters that fit, even across the join of two words. A name comes before any longer one that starts with the same letters.
- **Spelling starts at the first rule.** A rule uses the first of its lines whose range has the number, so irregular words go above regular ones. If earlier lines of its rule cover a line's whole range, alone or together, `check` warns of it and still exits with 0.
- **A range** is `7`, `7..9`, `7..<10`, or `7..`, which has no end. After the colon comes one template for the whole range, or one for each number in it. Put quotes around a letter or a template that has a space, is empty or starts with `#`, which otherwise begins a comment.
- **`by 10`** divides the number into a quotient `q` and a remainder `r`. A line without `by` has just the whole number, `n`.
- **`{fives q}`** spells `q` by the rule `fives`, and `{q}` spells it by the line's own rule. A name can say each part once, in either order.
- **`[…]`** is left out when the remainder is zero. In `[a|b]`, `b` is said in its place. Either end of a bracket can join two words, as a call does, or can fall inside a letter, as in `[c|t]h`.

A grammar is refused, with the reason, if a number has no name, two have the same one, or the automaton outgrows the state limit:

    $ printf 'alphabet a b\nrule n\n0..2: b a aa\n3.. by 3: {q}{r}\n' > /tmp/twins
    $ librarian /tmp/twins check --below 9
    librarian: /tmp/twins is refused: 2 and 4 are both named "aa"

## How it works
1. src/plan.stet expands each rule over whole ranges of numbers, which finds any that has no name.
2. src/nfa.stet builds an acyclic automaton with shared states. It has one path for each number, whose weights add up to that number.
3. src/determinize.stet makes it deterministic. Two paths that meet after the same letters are two numbers with one name. src/tracer.stet records where each path came from, so a name is parsed by reading it once forward and once back.
4. src/minimize.stet merges equal states, and src/digraphs.stet regroups characters into letters.
5. src/dfa.stet records how many names lie beyond each state, and skips whole branches by subtracting those counts.

A selection is a second automaton with counts of its own. src/selection.stet builds it by pairing each of the shelf's states with what the options still need of the name (src/filter.stet). For `count`, src/extremes.stet walks it in step with the shared automaton, whose weights give the smallest and largest numbers.

Those are the *plain searches*, which take about 50 ns for each letter of the name, however many words the grammar has. That's several microseconds on the samples, and 0.2 ms for a name of 4,000 tally marks. They answer single questions, short jobs, selections, a `find` of a name, and any language whose automaton is too large for tables. Two kinds of grammar are slower:
- **One that blows up as it's made deterministic,** to tens of thousands of states that each stand for many paths, can be too large to trace. Parsing then tries a rule's words one after another, and so do `at`, `list` and a `find` of a name. That only shows if it has thousands of words too, when each thousand adds a few microseconds for each word of the name.
- **One with thousands of letters that start with the same character,** as when whole words are its letters. `find` tries those one after another, and each thousand adds a few microseconds for each letter of the name.

For a longer `ask` or `list`, src/bulk.stet first builds tables for the *fast searches*:
- **`at` and `list`:** src/express.stet subtracts the same counts several words at a step, and its path also gives the number.
- **`spell`:** src/phrasebook.stet takes a batch of numbers through the grammar together, with small numbers ready-made.
- **`find` of a number:** src/ranker.stet remembers how many names each of those phrases skips.
- **`parse`:** src/skimmer.stet guesses the name's position, eight bytes at a step, and the entry there is compared with the name.

## What's proved and what's tested
The proofs hold for every grammar that's accepted and every size of shelf. They start once the grammar, a selection's options and any number in a question have been read, and that reading is only tested. src/grammar_proofs.stet defines the name that a grammar gives a number. Unless a line says otherwise, a proof says that an answer is right, and doesn't rule out a crash or a long wait.

### Proved
**The four questions** (src/library.stet, src/library_proofs.stet):
- Every number on the shelf has a name, `spell` gives it, and no other number has the same one.
- `parse` gives a number back for its name, and gives nothing for any other text.
- The shelf has each number's name once and nothing else, in dictionary order by the language's longest letters.
- `find` gives the position of the number's name, and `at` gives the name and the number there, on the whole shelf or within a selection. So the entry at a number's position is that number.
- If `find`'s text reads as a number on the shelf, it's taken as that number, even if it's also another number's name. Any other text gets a position exactly if it's a selected entry's name, and it gets that entry's position (src/queries.stet).
- A question about an entry on the shelf gets an answer, unless it's a `find` or an `at` outside the selection. The answer's text is right, digits and tabs included (src/queries.stet).
- `find` and `at` can't crash in splitting a name, writing it or counting. That leaves out the parsing and spelling that `find` starts with, and the parsing that `at` ends with.

**A selection** that isn't refused (`Filter.passes` in src/filter.stet says which names pass its options):
- It has exactly the shelf's entries that pass, each once, in the shelf's order (src/library_proofs.stet).
- `count`'s line has how many those are, and the smallest and largest of their numbers, or is just `0` if there are none (`tally` in src/queries.stet).

**The fast searches** give the same answers, if their tables are built:
- A long `list` is written in batches, and each has exactly the rows that `at` gives for its positions, in order (`fill_sheets` in src/bulk.stet).
- In a long `ask`, any answer that they give for a `spell`, `parse`, `find` or `at` line is right (`draft_answers` in src/desk.stet). A line that they don't answer, such as a `find` of a name, goes to the plain searches.
- The search behind `at` and `parse` always ends and can't crash, and nor can adding up an `at`'s number.

**Smaller things:**
- Reading a number such as `20^3` can't overflow or crash.
- Once a rule's ranges have been read, each number goes to the earliest template whose range has it. A template gets no number exactly if earlier ones cover its whole range (`Rule.new` in src/grammar.stet).
- Once its line has been cut into letters, the alphabet keeps them in that order.
- The number of rows that `list` sets out to print is the count asked for, or else all that are left on the shelf or in the selection.

### Checked at run time
The proofs rely on these checks. One that failed would stop the tool, and not give a wrong answer.
- The automaton has exactly as many names as the shelf has numbers. It's proved that no step of compiling adds a name, and this shows that none was lost or shared.
- Minimizing ends at the start state, each state's moves are in alphabetical order, and a template says each part at most once and calls only rules that exist.
- As the fast searches' tables are built, the tracer has a path for each name.

### Only tested
- **Reading a grammar,** including each line's range, and getting from the templates that are hidden to the line numbers in `check`'s warnings.
- **Reading a number:** which text counts as one, and its value. So the proofs alone don't rule out `find` taking other text for a number. A long `ask` has its own reader of numbers, which is tested against the other.
- **Reading a selection's options,** refusing bad ones, and which commands use the selection.
- **Getting from the command line, or from a line that the plain searches answer, to its question,** and the loop over a short `list`'s rows.
- **Time and memory:** that the state limit keeps a costly grammar or selection cheap and that a search's work follows its name's length (src/costs.tests, test/many_words.sh), and that `ask` holds only a few megabytes of answers for each block of questions (src/bulk.tests). Claims say just that building the shared automaton counts each call that it follows, and that regrouping letters stops once its counted work passes the limit.
- **That lost output is reported** (test/run.sh).
- **The reason that's given** when a question has no answer.
- **Refusals:** that a faulty grammar gets its reason and doesn't just stop at a check, that the numbers in the reason show the fault, and that a sound grammar or a modest selection is accepted.
- **The rest of a long job:** cutting the input into lines, putting answers and batches in order, sharing the work among cores, and printing. The proof of a long `ask` also assumes that its working space is only ever used for one language.
- **That the fast searches do answer,** and leave only the finding of names to the plain ones.
- **That nothing else crashes,** which includes building and counting a selection, and the room in the fast searches' buffers.

The tests check those, and the proved parts too:
- Made-up grammars are compared with a plain model that spells everything and sorts, and the numbers in each refusal are checked against it. Some have characters of several bytes, or strand one, at a call or at a bracket.
- `check`'s warnings on made-up rules are compared with trying every number.
- Made-up selections, from those grammars and the samples, are compared with sorting every name and keeping those that fit (src/puzzles.tests). Others are compared with `awk` on a million English names, or make the round trips at full size (test/selections.sh).
- On shelves of up to a quadrillion, for the samples and for made-up grammars, positions are compared with a count that's taken from the rules with no automaton (src/census.tests).
- The samples make the round trips on 50,000 numbers each at full size, and a million English names are compared with `sort`.
- The fast searches' answers are compared with the plain ones', on all of those grammars and on misspelled, malformed and very long lines, and on names that read as numbers.
- A whole `ask` and `list` are run past the limits at which the tables give way (src/bulk.tests, test/full_size.sh). No test reaches the limit of four billion paths in src/express.stet, since a smaller limit is met long before.
