# Reviews

## 2027-01-07, at 2426dbf
I saw no wrong answer beyond the documented cases below, and no crash. There's one bug, which is about speed, and doesn't show on the samples.

### Bug: some grammars with many words take minutes where seconds would do
Both grammars here are unusual, but they're accepted within the default limit, in under half a second. README.md says that the plain searches "take several microseconds each", also for selections, names and languages that are too large for tables. Here they take 0.4 to 4 ms each. Times are on four cores.

**Base 300, with tally marks for digits:**

    python3 -c "
    print('alphabet i v\nrule n\n0..299:', *('i' * k for k in range(1, 301)))
    print('300.. by 300: {q}v{r}')" > tally
    librarian tally list --count 100000 | wc

It should take seconds, since the same grammar in base 200 takes 0.5 s, for two thirds as much output. It took **374 s**.

**A list of 200,000 words, one for each number:**

    python3 -c "
    import itertools as t
    print('alphabet', *'abcdefghijklmnopqrstuvwxyz'); print('rule n')
    w = [''.join(x) for x in t.product('bdfghklmnprstvz', 'aeiou', repeat=3)]
    for i in range(200000): print(f'{i}: {w[2*i]}')" > words
    librarian words list --below 200000 --count 200000 --without q

No name has a q, so this prints just what it does with no `--without`, which takes 0.3 s. It took **81 s**. And an `ask` with a `find NAME` line for each word took **20 s**, where the two runs that the ticket set out to replace (`parse`, then `find NUMBER`) take 0.4 s together. The answers were right.

### For the owner to decide
README.md or NOTES.md gives each of these, so they aren't counted as bugs.
1. **A name that reads as a number gets another entry's position, with no warning.** Take `alphabet 0 1`, `rule n`, `0..1: 0 1` and `2.. by 2: {q}{r}`, on four lines. `list` shows the name "10" at position 3, but `find 10` prints 281474976710660, which is ten's, and exits with 0. With `--below 16 --length 2`, `list` shows "10" first, and `find 10` says "10 isn't selected". The ticket promises a position for "any name that `parse` accepts", and the spec needs `find 10` to be about ten, so one has to give way. Should `find` at least warn when the text could be either?
2. **An option takes a character that's only part of longer letters, with no warning.** Tlachi has ch, but no c or h. `count --without h` selects the whole shelf, "kaxtolchalli" included, and `count --with c` prints 0. `--with q` is refused as not in the alphabet. Should these be too?
3. **A fair puzzle can outgrow the default limit.** In English, `count --with abdefghilmnorstuvwxy --length 0..60` asks for short names that have every letter in use, and is refused. With `--max-states 10000000`, it finds 441478 of them in 1.3 s. Should the reason mention that option?
4. **A name that looks right can be refused.** In Dunnish, `find nöþ` with the ö typed as o and a combining mark says that "nöþ" isn't a name. Only NOTES.md says that text isn't normalized.

### What I tried
- **About 3,900 made-up grammars against a separate model,** with digraphs, digits, hyphens and characters of several bytes. About 1,500 small shelves were compared with spelling and sorting, under made-up selections, through `list`, `count`, `find` and `ask`. About 500 large ones, up to a quadrillion, made the round trips by number and by name, on 1, 2 or 4 cores. The rest were refused, and each missing or shared name in a reason was checked.
- **Grammars written by hand:** Roman, factorial and Fibonacci numerals, bases from 2 to 70,000, 1,000 irregular words, a word of 300,000 letters, and rules nested 990 deep.
- **Finding a name:** empty, padded, miscapitalized and non-UTF-8 text, names and numbers off the shelf or outside a selection, and `--`. 10,000 names take under 0.2 s on each sample, on one core.
- **Input and output:** an `ask` that's fed one line at a time, CRLF, a byte order mark, a line of 200 MB, `list` piped into `ask`, a full disk, and closed input or output. Also a grammar that's cut short at each byte, doubled, linked or piped in.

## 2027-01-07, at 1e074cf
A second look at the same code, where the review above didn't go. **I found no new bug.**

The slowness that's reported above is still there, and shows more mildly on likelier grammars. Where each digit is one of 7,776 words, as in a dice passphrase, `list --count 50000` takes 0.1 s, and 14 s with `--length 0..`, which leaves no name out. With the 11,172 Hangul syllables for digits, it's 0.1 s and 17 s.

### For the owner to decide
README.md or NOTES.md gives or allows each of these, so they aren't counted as bugs.
1. **An irregular word below the regular line is dropped with no warning.** In Dunnish, move `13: bakar` to the end of its rule. `check` passes, `spell 13` prints "enundduz", and `parse bakar` finds nothing. It's an easy slip, and it shifts other entries' positions too. Should `check` mention a line that earlier ones hide completely?
2. **The order inside a pattern's brackets can change the answer.** In Dunnish with `--below 144`, `count --match '[gn]*'` finds 14 names and `count --match '[ng]*'` finds none, since ng is one letter. `[n|g]` is the way to write it. That follows from how text is split, but someone who's used to the shell's brackets won't expect it.
3. **One word ahead of a leading remainder can outgrow the default limit.** Take base 10 with a word for each of 14 powers, said from the small end. With `"[{r} sy ]{q} zato"` and the like, it needs 1,541 shared states. With `"[ka {r} sy ]{q} zato"` it's refused, and needs 1,646,095, though the shelf has only 3,806. A higher `--max-states` compiles it in half a second, but neither the reason nor README.md says what to change.
4. **A join at a bracket is refused where the same join at a call is accepted.** Take `alphabet n g ng gh a`, `rule n`, `0..1: a g` and `2.. by 2: {q}n[gh|a]`, on four lines. The reason is `"ngh" has "h", which isn't in the alphabet`, though the file has no "ngh". If another rule says the "gh" and the "a", it's accepted, and 3 is "gngh". NOTES.md allows a join of "n" and "gh", and doesn't say whether a bracket makes one.
5. **Reading a grammar can be slow, whatever the limit.** An alphabet of 200,000 whole words, with a line for each (4 MB), takes 7.5 s to be refused, even with `--max-states 1`.

### What I tried
- **Grammars like real ones, at full size:** French, Chinese with its inner zeros, lakhs and crores, a Malagasy-like one in nine word orders, durations, digits with commas, and word lists said from either end. Two of the word orders outgrew the limit. The other 20 grammars each made the round trips on 50,000 numbers, and a long `list` matched the plain searches'.
- **The fast searches' buffers:** 500 made-up grammars, with words around 8, 16, 32, 64 and 192 bytes, bases around 256, and shelves that end beside a power. The 407 that were accepted each got a long `ask` and `list` on 1, 2, 4 or 9 cores, often with just one kind of question. The answers matched a separate speller and the plain searches.
- **1,000 puzzles on the samples at full size,** each made to fit a known number. None was refused, no `count` took over half a second, and each found its number. The smallest and largest numbers were confirmed with `--below`.
- **Costly grammars and patterns:** up to 100,000 scattered irregular numbers, 100,000 rules, 3,400 divisors, an automaton that blows up when it's made deterministic, and patterns of 60,000 characters. Apart from huge alphabets, each was answered or refused within 1.5 s and 330 MB. Each sample also compiled under 300 random values of `--below`.
- **The command line:** options before the grammar and on both sides of the command, `--with=x`, names and patterns such as `-`, `--` and `--help`, files named like commands, and odd numbers such as `0^0` and `1e3`.
- **A grammar's text:** no-break and zero-width characters, joined emoji, `#`, `:`, `?` and `*` in letters, bare carriage returns, UTF-16 and Latin-1.
- **The process:** signals during a long job, a reader or a writer that pauses for two minutes, terminals, sockets, non-blocking pipes, a limit on file size, an endless job on a full disk, and `STET_CORES` from 0 to 300.
- **The last ticket:** a long `ask` of numbers prints the same as it did at 1541ecd, and is as fast. README.md's 14 example commands print what it shows.
