# The Mad Number Librarian

Imagine every number below a quadrillion spelled out in an invented language, and the names shelved alphabetically. This command-line tool is for language inventors and puzzle setters who want to ask about that shelf. You give it a grammar, which is a short file that says how the language builds its numbers. It then tells you what stands at any position, where a number sits, how a number is spelled, what a spelling means, and which names fit a puzzle.

## Try it
From the top of this project, build the tool and put it on your path:

    stet build -o out/librarian
    PATH=$PWD/out:$PATH

Then ask what stands in the trillionth place in English, and which names come first below 100. Each row has the position, the number and the name.

    $ librarian languages/english.numerals at 10^12
    1000000000000	808223000880224	eight hundred eight trillion two hundred twenty-three billion eight hundred eighty thousand two hundred twenty-four
    $ librarian languages/english.numerals list --below 100 --count 3
    1	8	eight
    2	18	eighteen
    3	80	eighty

The invented languages work in the same way:

    $ librarian languages/dunnish.numerals spell 14
    tvaundduz
    $ librarian languages/dunnish.numerals find tvaundduz
    622266074524234
    $ printf 'spell 61\nparse min šar\n' | librarian languages/zigguri.numerals ask
    aš u ĝeš
    7200

| In languages/ | Base | What's odd about it |
|-|-|-|
| dunnish | 12 | units before dozens, irregular words, and the order of the runes |
| tlachi | 20 and 5 | letters such as tl and tz, and endings that only round numbers have |
| zigguri | 60 and 10 | starts from the small end, with a backward alphabet |
| tweet | 2 | each word is the square of the last, so numbers nest |
| english | 10 | not invented, and here for comparison |

## Commands
Each is run as `librarian GRAMMAR COMMAND`.

| Command | Prints |
|-|-|
| `spell NUMBER` | its name |
| `parse NAME` | the number that has this name |
| `find NUMBER` or `find NAME` | that entry's position, counting from 1 |
| `at POSITION` | the position, the number and the name, with tabs between them |
| `list [--from POSITION] [--count N]` | a run of such entries, by default the first 20 |
| `count` | how many entries there are, the smallest number and the largest, with tabs between them, or just `0` |
| `ask` | an answer for each `spell`, `parse`, `find` or `at` line on standard input, or `? ` and the reason that there's none |
| `check` | the automata's sizes, and the first and last entries, with a warning on standard error for each line of the grammar that earlier ones hide completely |

`--below N` shelves only the numbers below N, and `--max-states N` changes the *state limit* from 1000000. That limit caps the time and memory that a grammar or a puzzle may take, and is written in plain digits. Anywhere else that a number goes, here or in a grammar, `1500`, `1,500`, `1_500`, `20^3` and `15*10^2` all work.

Type a name for `parse` or `find` exactly as the grammar spells it, whatever `--ignore` says. Put `--` before one that starts with a hyphen, as in `parse -- -.-`. If an alphabet has digits, `find` may take a name for a number, so `parse` the name and then `find` its number.

The exit code is 1 if a question has no answer, 2 for a bad command line or a file that can't be read, 3 if the grammar or the selection is refused, and 101 if output was lost, as on a full disk. A closed pipe ends it quietly with 141.

## Puzzles
These options make a *selection*, which is the entries that pass all of them. Each can be given once, wherever `--below` can.

| Option | Meaning |
|-|-|
| `--match PATTERN` | The whole name fits. `?` is any one letter, `*` is any run of letters, even none, and `[aei]` is one of the letters inside, where `?` and `*` are ordinary characters. |
| `--with LETTERS` | The name has each of them. |
| `--without LETTERS` | It has none of them. |
| `--length RANGE` | Its number of letters is in the range: `7`, `7..9`, `7..<10` or `7..`. |
| `--ignore LETTERS` | `--match` and `--length` pass over these letters, so a pattern can't name one. |

`count` then covers the selection, and `find`, `at` and `list` count positions from 1 within it, as do those lines of `ask`. `spell`, `parse` and `check` still answer for the whole shelf.

How many numbers have no e, and which is the millionth of them?

    $ librarian languages/english.numerals count --without e
    3199999	2	66066066066066
    $ librarian languages/english.numerals at 10^6 --without e
    1000000	44032000030032	forty-four trillion thirty-two billion thirty thousand thirty-two

What fits a crossword slot of nine squares, with an x in the third and an e in the last?

    $ librarian languages/english.numerals list --match '??x?????e' --ignore ' -'
    1	65	sixty-five
    2	69	sixty-nine

Letters are the language's own, so in Tlachi "matlak" has five, and no t. Tlachi has ch but no h, so `--without h` is a bad command line. An option's text is split as a name is, longest letter first, and `|` keeps neighbors apart. Here are the short Dunnish names that have an n and a g, but not the letter ng:

    $ librarian languages/dunnish.numerals count --with 'n|g' --without ng --length '0..<12'
    35	10	6687075336192

A selection that has too much to remember, such as `*e` followed by a hundred `?`, outgrows the state limit and is refused. A fair puzzle can outgrow it too. `count --with abdefghilmnorstuvwxy --length 0..60` does in English, and `--max-states 10000000` answers it.

## Writing a grammar
```
# Counts in fives, and says the small end first.
alphabet " " a e i o u k l m n ng s t

rule number
  0..4: sio ka lu mi nga
  10: tanga
  5..24 by 5: "[{r} e ]{fives q}"
  25.. by 25: "[{r} ]sola {q} no"

rule fives
  1: lima
  2..4: "{number n}lima"
```
Here 7 is "lu e lima", and 27 is "lu sola ka no".

- **The alphabet** comes first, with its letters in order. Every character of a name counts, including spaces and hyphens. A letter can be several characters, and a name is split from the left into the longest letters that fit, even across the join of two words. A name comes before any longer one that starts with the same letters.
- **Spelling starts at the first rule.** A rule uses the first of its lines whose range has the number, so irregular words go above regular ones. If earlier lines of its rule cover a line's whole range, alone or together, `check` warns of it and still exits with 0.
- **A range** is `7`, `7..9`, `7..<10`, or `7..`, which has no end. After the colon comes one template for the whole range, or one for each number in it. Put quotes around a letter or a template that has a space, is empty or starts with `#`, which otherwise begins a comment.
- **`by 10`** divides the number into a quotient `q` and a remainder `r`. A line without `by` has just the whole number, `n`.
- **`{fives q}`** spells `q` by the rule `fives`, and `{q}` spells it by the line's own rule. A name can say each part once, in either order.
- **`[…]`** is left out when the remainder is zero. In `[a|b]`, `b` is said in its place. Either end of a bracket can join two words, as a call does, or can fall inside a letter, as in `[c|t]h`.

A grammar is refused, with the reason, if a number has no name, two have the same one, or it outgrows the state limit:

    $ printf 'alphabet a b\nrule n\n0..2: b a aa\n3.. by 3: {q}{r}\n' > out/twins
    $ librarian out/twins check --below 9
    librarian: out/twins is refused: 2 and 4 are both named "aa"

## Speed
On the samples, one question takes about 4 ms from start to finish, and a puzzle takes a few hundredths of a second. On four cores, an `ask` of a million questions or a `list` of a million entries takes about 0.1 s, and under 10 MB. Within a selection, or when finding names, 10,000 take up to about that long. Set `STET_CORES` to use fewer cores.

A search's time follows the length of the name, however many words the grammar has. There are two exceptions, where each thousand words or letters adds a few microseconds to each step:
- Parsing is slower in a grammar that has thousands of words and also swells to tens of thousands of states as it's compiled. So are `at`, `list` and a `find` of a name.
- `find` is slower in an alphabet with thousands of letters that start with the same character.

## What you can rely on
**The answers are proved right,** for every grammar that's accepted and every size of shelf:
- Every number has one name, and no other number has it. `spell` gives that name, and `parse` gives the number for it and nothing for any other text.
- The shelf has each name once and nothing else, in the order of the language's alphabet.
- `find` and `at` give an entry's true position and the true entry at a position, so the entry at a number's position is that number.
- `find` takes a number on the shelf as that number. Any other text gets a position exactly if it's a selected entry's name, and gets that entry's.
- A selection that isn't refused has exactly the entries that fit, in the shelf's order, and `count` is right about them.
- A question about an entry gets an answer, with the right digits and tabs, unless it's a `find` or an `at` outside the selection.
- A long `ask` or `list` switches to *fast searches*, and any answer that those give is right too.

**The rest is mostly only tested:** reading what you type, printing the answers in order, the reasons that you're given when there's no answer, and that the tool doesn't crash or take too long.

### Where the proofs stop
The proofs start once the grammar, the options and any number in a question have been read. They say that an answer is right, and don't rule out a crash or a long wait unless this list says so.
- **Reading a grammar** is tested, including each line's range. From there it's proved that the alphabet keeps its order, that each number goes to the earliest template that covers it, and that a template goes unused exactly if earlier ones cover it. The line numbers in `check`'s warnings are only tested.
- **Reading a number** is proved not to overflow or crash, but which text counts as a number, and its value, are only tested. So the proofs alone don't rule out `find` taking other text for a number. A long `ask` has its own reader of numbers, which is tested against the other.
- **Reading a command** is tested. That includes a selection's options, refusing bad ones, which commands use the selection, and which question a line of `ask` is taken for, unless the fast searches answer it.
- **Refusals** are tested: that a faulty grammar gets its reason and doesn't just stop the tool, that the numbers in the reason show the fault, and that a sound grammar or a modest selection is accepted. So is the reason that a question has no answer.
- **Putting the output together** is tested. How many rows `list` sets out to print is proved, and so is each batch of a long one. Going through a short one's rows, cutting input into lines, putting answers and batches in order, sharing work among cores, printing and reporting lost output are not.
- **The fast searches** are tested to answer all that they should, if the language is small enough for them, which is everything but a `find` of a name. Their proof for `ask` assumes that what they remember between batches is never used for a second language.
- **Time and memory** are tested: that the state limit keeps a costly grammar or selection cheap, that a search's time follows its name's length, and that `ask` holds only a few megabytes of answers for each block of questions. The proofs say only that one stage of compiling counts each call that it follows, and that another stops once its counted work passes the limit.
- **Crashes and endless waits** are ruled out in only a few places. `find` and `at` can't crash in splitting a name, writing it or counting, but that leaves out the parsing and spelling that they also do. The fast search behind `at` and `parse` always ends and can't crash, and nor can adding up its number for `at`. Everything else is only tested, including building and counting a selection, and the room in the fast searches' buffers.

The proofs also rely on some checks that the tool makes as it runs. One that failed would stop the tool, and not give a wrong answer:
- The shelf has exactly as many names as numbers. It's proved that compiling adds no name, and this shows that none was lost or shared.
- A template says each part at most once, and calls only rules that exist.
- The compiled shelf starts where it should, and has each state's letters in alphabetical order.
- When the fast searches are set up, every name on the shelf can be followed back to its number.

### How it's tested
Made-up grammars and selections are compared with a plain model that spells every number, sorts and filters, and each refusal is checked against it. On shelves that are too large for that, positions are compared with a separate count from the rules. The fast searches are compared with the plain ones, on malformed input too, and past the sizes at which they give way. No test reaches their limit of four billion paths, since a smaller limit is met long before. The scripts in test/ run the built tool at full size, and compare a million English names with `sort` and `awk`.

## Working on the code
`stet prove --thorough` checks the proofs, `stet test --thorough --scripts` runs the tests, and `slow/load.sh PROGRAM...` compares the speed of builds. NOTES.md has the rules that a change has to keep. Each module in src/ starts by saying what it does, and a grammar goes through them in this order:
1. notation.stet reads it, and plan.stet expands its rules over whole ranges of numbers, which finds any that has no name.
2. nfa.stet builds the *shared automaton*. It has one path for each number, whose weights add up to that number.
3. determinize.stet makes that deterministic, which finds any two numbers with one name. tracer.stet records where each path came from, and parses names by that.
4. minimize.stet merges equal states, and digraphs.stet regroups characters into letters.
5. dfa.stet records how many names lie beyond each state, so that a search can skip whole branches.

library.stet and queries.stet answer from the result by the *plain searches*, and selection.stet narrows it for a puzzle. For a long job, bulk.stet builds tables for the fast searches, which are express.stet for `at` and `list`, phrasebook.stet for `spell`, ranker.stet for `find` and skimmer.stet for `parse`.

The proofs of the users' rules are in library_proofs.stet and queries.stet. They go by the name that grammar_proofs.stet defines for a number, and by `Filter.passes` in filter.stet for what fits a puzzle.
