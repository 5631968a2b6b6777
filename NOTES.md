# Notes

## Rules that must always hold
1. Parsing a number's spelling gives that number back, and text that is no number's spelling is never given a meaning.
2. The entry at a number's position is that number, on the whole shelf or under the same selection.
3. The shelf's order is the one I'd get by spelling every number and sorting the names by the language's own alphabet.
4. A grammar that misses a number or gives two the same name is refused, with numbers that really show the fault. A sound one within the limits is accepted.
5. A grammar or a selection that outgrows the state limit is refused cheaply, with a reason which says that `--max-states` raises it. No grammar, selection or query crashes the tool.
6. Each sample language compiles in seconds at most, and then thousands of queries take a moment.
7. A long `ask` or `list` prints exactly what the same questions would get one at a time, in order, under any selection and on any number of cores.
8. A selection has exactly the entries that I'd get by listing the whole shelf and keeping those that fit, in the same order, and `count` agrees with it.
9. `find` takes text that's a number on the shelf as that number, selected or not, even if it's also a name, since rule 2 needs that. Any other text gets a position only if `list` shows it there as a name, under the same options.
10. `check` warns of exactly the lines that earlier ones hide completely.
11. A selection's options name only letters of the language.

## Other rules
### Letters
- Text is compared character by character, with no case folding or Unicode normalization.
- The characters `{ } [ ] | "` and control characters, including line separators and marks of text direction, can't be in a letter.
- A character that's listed only inside longer letters can't stand alone in a word. If a join strands one, as "n" + "gh" does when "ng" is a letter, it sorts after every listed letter. Such characters are in the order that the alphabet first shows them.
- An option can name such a character only if a join strands it in some name on the shelf. That goes by the whole shelf, and not the selection, so it can depend on `--below`. Otherwise the reason quotes the character and has the word "alphabet".
- A template is accepted if some choice of joins at its brackets' ends leaves every word in listed letters, so one template can have both `n[gh|a]` and `[c|t]h`. The choice doesn't change the name. If there's none, the reason quotes the words from the last sound join on.

### Grammars
- Zero is on the shelf, so a grammar with no word for zero misses a number. An empty name counts as no name.
- Only the numbers on the shelf are checked, so a grammar that's refused at full size may be accepted with `--below`. A line that no number reaches isn't an error.
- Rules can call each other at most 1,000 deep, which keeps the tool inside its stack.
- `check`'s warnings go by a rule's ranges alone. So `--below` doesn't change them, and a line gets none just because nothing calls its rule for those numbers. A line with a template for each number gets one only if all of them are hidden.
- Each warning has "line" and its number, and they're in the file's order. No other command warns, and a refused grammar or a bad option gets just its reason.

### The state limit
- It starts once the grammar has been read, and reading has no limit.
- It applies to each stage of compiling, before equal states are merged, and 64 steps of work count as one state, even where they make none. So a grammar can need a higher limit than the sizes that `check` prints.
- Building a selection is one more stage, and finding its smallest and largest numbers is another. So `count` can need a higher limit than `list`.
- `spell`, `parse` and `check` check a selection's options, but never build it, so they can't refuse it for its size. `ask` always builds it, before it reads a line.

### Commands
- `ask` answers even a blank line, and doesn't trim a name. It answers what it has read without waiting for more. It exits with 1 at the end if any line had no answer.
- Lost output is reported ahead of any other failure, so exit code 1 from `ask` means that every line was still printed.
- `list` stops early where the shelf or the selection ends, but a `--from` that's past that is an error. So an empty selection lists nothing with no `--from`, and is an error with `--from 1`.
- When `find` has no answer, its reason depends on the text:
  - For a number that's off the shelf and isn't a name on it, as in `find 100 --below 100`, it says which numbers the shelf holds.
  - For a name that's outside the selection, it quotes the name and says that it isn't selected.
  - For text that's neither a number nor a name on the shelf, it quotes the text, and has the words "number" and "name".

### A selection's options
- A faulty grammar is reported ahead of faulty text in an option.
- An option takes the next argument even if that starts with a hyphen, since a hyphen can be a letter.
- LETTERS may be empty, and a letter that's in it twice counts once. An empty pattern fits only a name whose letters are all ignored.
- Brackets in a pattern have no ranges or negation, and can't name an ignored letter.
- `--length` has to stay below 10^15, as a grammar's range does.
