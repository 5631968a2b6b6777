# Notes

## Open questions
The ticket on finding a name is silent on these, so each has a working answer.
- **If an alphabet has digits, what does `find` do with text that's both a number and a name?** If that number is on the shelf, the text means the number, selected or not, since rules 2 and 9 need that. Otherwise it means the name. So where names are binary digits, `find 10` is about ten, unless `--below` leaves ten off, and then it's about two. To find an entry whose name is hidden that way, `parse` the name first.
- **Does a number that's off the shelf, as in `find 100 --below 100`, get the new reason?** No. It's still a number, so unless it's also a name, it keeps the reason that says which numbers the shelf holds.

## Rules that must always hold
1. Parsing a number's spelling gives that number back, and text that is no number's spelling is never given a meaning.
2. Asking for the entry at a number's position gives that number back.
3. The shelf's order is the one I'd get by spelling every number and sorting the names by the language's own alphabet.
4. A grammar that misses a number or gives two the same name is refused, with numbers that really show the fault. A sound one within the limits is accepted.
5. A grammar or a selection that outgrows the state limit is refused with a reason, and cheaply. No grammar, selection or query crashes the tool.
6. Each sample language compiles in seconds at most, and then thousands of queries take a moment.
7. A long `ask` or `list` prints exactly what the same questions would get one at a time, in order, on any number of cores.
8. A selection has exactly the entries that I'd get by listing the whole shelf and keeping those that fit, in the same order, and `count` agrees with it.
9. Under the same selection, the entry at a number's position is that number, whether asked alone or in a long `ask` or `list`.
10. A position that's found for a name is the one that `list` shows beside that name, under the same options. Text that's a number on the shelf is taken as that number, and not as a name.
11. Text that's neither a number nor a name on the shelf never gets a position.
12. `check` warns of exactly the lines that earlier ones hide completely.
13. A selection's options name only letters of the language.

## Other rules
- Zero is on the shelf, so a grammar with no word for zero misses a number.
- Reading a grammar has no limit. The state limit starts only once it's read.
- Text is compared character by character, with no case folding or Unicode normalization. A query has to be typed as the grammar writes it.
- The characters `{ } [ ] | "` and control characters, including line separators and marks of text direction, can't be in a letter.
- A character that's listed only inside longer letters can't stand alone in a word. If a join strands one, as "n" + "gh" does when "ng" is a letter, it sorts after every listed letter. Such characters are in the order that the alphabet first shows them.
- Each end of a bracket may be a join or not, and a template is accepted if some choice leaves every word in listed letters. So one template can have both `n[gh|a]` and `[c|t]h`. The choice doesn't change the name. If there's none, the reason quotes the words from the last sound join on.
- An empty name counts as no name.
- Only the numbers on the shelf are checked, so a grammar that's refused at full size may be accepted with `--below`. A line that no number reaches isn't an error.
- `check`'s warnings go by a rule's ranges alone. So `--below` doesn't change them, and a line gets none just because nothing calls its rule for those numbers. A line with a template for each number gets one only if all of them are hidden.
- Each warning has "line" and its number, and they're in the file's order. No other command warns, and a refused grammar or a bad option gets just its reason.
- The state limit applies to each stage of compiling, before equal states are merged, and 64 steps of work count as one state, even where they make none. So a grammar can need a higher limit than the sizes that `check` prints.
- Whenever a grammar or a selection outgrows the state limit, the reason says that `--max-states` raises it.
- Rules can call each other at most 1,000 deep, which keeps the tool inside its stack.
- `ask` prints exactly one line for each line that it reads, even a blank one, and doesn't trim a name. It answers what it has read without waiting for more. It exits with 1 at the end if any had no answer.
- Lost output is reported ahead of any other failure, so exit code 1 from `ask` means that every line was still printed.
- `list` stops early where the shelf or the selection ends, but a `--from` that's past that is an error. So an empty selection lists nothing with no `--from`, and is an error with `--from 1`.
- `find`'s reason for text that's neither a number nor a name on the shelf quotes the text, and has the words "number" and "name". For a name that's outside the selection, it quotes the name and says that it isn't selected.
- `spell`, `parse` and `check` check a selection's options, but never build it, so they can't refuse it for its size. `ask` always builds it, before it reads a line.
- A character that's listed only inside longer letters can't be left alone when an option's text is split, unless a join strands it in some name on the shelf. That goes by the whole shelf, and not the selection, so it can depend on `--below`. The reason quotes the character and has the word "alphabet".
- A faulty grammar is reported ahead of faulty text in an option.
- A selection's option takes the next argument even if that starts with a hyphen, since a hyphen can be a letter.
- LETTERS may be empty, and a letter that's in it twice counts once. An empty pattern fits only a name whose letters are all ignored.
- Brackets in a pattern have no ranges or negation, and can't name an ignored letter either.
- `--length` has to stay below 10^15, as a grammar's range does.
- Building a selection is one more stage under the state limit, and finding its smallest and largest numbers is another. So `count` can need a higher limit than `list`.
