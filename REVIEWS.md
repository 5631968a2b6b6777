# Reviews

## 2027-01-07, at 2426dbf
I saw no wrong answer beyond the documented cases below, and no crash. There's one bug, which is about speed, and doesn't show on the samples.

### Bug: some grammars with many words take minutes where seconds would do
Both grammars here are unusual, but they're accepted within the default limit, in under half a second. README.md says that the plain searches "take several microseconds each", also for selections, names and languages that are too large for tables. Here they take 0.4 to 4 ms each. Times are on four cores.

**Base 300, with tally marks for digits:**

    python3 -c "
    print('alphabet i v\nrule n\n0..299:', *('i' * k for k in range(1, 301)))
    print('300.. by 300: {q}v{r}')" > tally
    librarian tally list --count 100000 | wc

It should take seconds, since the same grammar in base 200 takes 0.5 s, for two thirds as much output. It took **374 s**.

**A list of 200,000 words, one for each number:**

    python3 -c "
    import itertools as t
    print('alphabet', *'abcdefghijklmnopqrstuvwxyz'); print('rule n')
    w = [''.join(x) for x in t.product('bdfghklmnprstvz', 'aeiou', repeat=3)]
    for i in range(200000): print(f'{i}: {w[2*i]}')" > words
    librarian words list --below 200000 --count 200000 --without q

No name has a q, so this prints just what it does with no `--without`, which takes 0.3 s. It took **81 s**. And an `ask` with a `find NAME` line for each word took **20 s**, where the two runs that the ticket set out to replace (`parse`, then `find NUMBER`) take 0.4 s together. The answers were right.

### For the owner to decide
README.md or NOTES.md gives each of these, so they aren't counted as bugs.
1. **A name that reads as a number gets another entry's position, with no warning.** Take `alphabet 0 1`, `rule n`, `0..1: 0 1` and `2.. by 2: {q}{r}`, on four lines. `list` shows the name "10" at position 3, but `find 10` prints 281474976710660, which is ten's, and exits with 0. With `--below 16 --length 2`, `list` shows "10" first, and `find 10` says "10 isn't selected". The ticket promises a position for "any name that `parse` accepts", and the spec needs `find 10` to be about ten, so one has to give way. Should `find` at least warn when the text could be either?
2. **An option takes a character that's only part of longer letters, with no warning.** Tlachi has ch, but no c or h. `count --without h` selects the whole shelf, "kaxtolchalli" included, and `count --with c` prints 0. `--with q` is refused as not in the alphabet. Should these be too?
3. **A fair puzzle can outgrow the default limit.** In English, `count --with abdefghilmnorstuvwxy --length 0..60` asks for short names that have every letter in use, and is refused. With `--max-states 10000000`, it finds 441478 of them in 1.3 s. Should the reason mention that option?
4. **A name that looks right can be refused.** In Dunnish, `find nöþ` with the ö typed as o and a combining mark says that "nöþ" isn't a name. Only NOTES.md says that text isn't normalized.

### What I tried
- **About 3,900 made-up grammars against a separate model,** with digraphs, digits, hyphens and characters of several bytes. About 1,500 small shelves were compared with spelling and sorting, under made-up selections, through `list`, `count`, `find` and `ask`. About 500 large ones, up to a quadrillion, made the round trips by number and by name, on 1, 2 or 4 cores. The rest were refused, and each missing or shared name in a reason was checked.
- **Grammars written by hand:** Roman, factorial and Fibonacci numerals, bases from 2 to 70,000, 1,000 irregular words, a word of 300,000 letters, and rules nested 990 deep.
- **Finding a name:** empty, padded, miscapitalized and non-UTF-8 text, names and numbers off the shelf or outside a selection, and `--`. 10,000 names take under 0.2 s on each sample, on one core.
- **Input and output:** an `ask` that's fed one line at a time, CRLF, a byte order mark, a line of 200 MB, `list` piped into `ask`, a full disk, and closed input or output. Also a grammar that's cut short at each byte, doubled, linked or piped in.
