# Notes

## Open questions
The spec is silent on these, so each has a working answer.
- **Is zero on the shelf?** Yes. The shelf holds 0 to 999,999,999,999,999, so a grammar with no word for zero misses a number.
- **Where does counting start?** The first place is 1, so the trillionth is 10^12 and the last is 10^15.
- **Do spaces and hyphens count in the order?** Yes. They are letters, and the grammar's alphabet says where they go.
- **Should reading a grammar have a limit of its own?** It has none, and the state limit starts only once it's read. Splitting words into letters takes quadratic time at worst: about 15 s for 20,000 letters that start alike and a word of 200,000 characters.

## Rules that must always hold
1. Parsing a number's spelling gives that number back, and text that is no number's spelling is never given a meaning.
2. Asking for the entry at a number's position gives that number back.
3. The shelf's order is the one I'd get by spelling every number and sorting the names by the language's own alphabet.
4. A grammar that misses a number or gives two the same name is refused, with numbers that really show the fault. A sound one within the limits is accepted.
5. A grammar that outgrows the state limit is refused with a reason. No grammar or query crashes the tool.
6. Each sample language compiles in seconds at most, and then thousands of queries take a moment.
7. A long `ask` or `list` prints exactly what the same questions would get one at a time, in order, on any number of cores.

## Other rules
- Text is compared character by character, with no case folding or Unicode normalization. A query has to be typed as the grammar writes it.
- The characters `{ } [ ] | "` and control characters, including line separators and marks of text direction, can't be in a letter.
- A character that's listed only inside longer letters can't stand alone in a word. If a join strands one, as "n" + "gh" does when "ng" is a letter, it sorts after every listed letter. Such characters are in the order that the alphabet first shows them.
- An empty name counts as no name.
- Only the numbers on the shelf are checked, so a grammar that's refused at full size may be accepted with `--below`. A line that no number reaches isn't an error.
- The state limit applies to each stage of compiling, before equal states are merged, and 64 steps of work count as one state, even where they make none. So a grammar can need a higher limit than the sizes that `check` prints.
- Rules can call each other at most 1,000 deep, which keeps the tool inside its stack.
- `ask` prints exactly one line for each line that it reads, even a blank one, and doesn't trim a name. It answers what it has read without waiting for more. It exits with 1 at the end if any had no answer.
- Lost output is reported ahead of any other failure, so exit code 1 from `ask` means that every line was still printed.
- `list` stops early where the shelf ends, but a `--from` that's off the shelf is an error.
