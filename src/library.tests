import ./helpers { english, hard_to_determinize, outgrows, tiny, verdict }
import ./numbers { quadrillion }

fn verdict_on_compiling(source: Str, size: ShelfSize, max_states: StateLimit = 100_000) -> Text {
  verdict(() => compile(source, size, max_states))
}

test "the ends of the English shelf" {
  library = compile(english)
  expect library.entry_at(1) == Entry { position: 1, number: 8, name: "eight" }
  expect library.entry_at(2)?.name == "eight billion"
  expect library.entry_at(quadrillion - 1)?.name == "two trillion two thousand two hundred two"
  expect library.entry_at(quadrillion)?.name == "zero"
  expect library.position_of(0) == quadrillion
}

test "a position that can be worked out by hand" {
  // A name starts with e if its first group is 8, 11, 18, 80 to 89 or 800 to 899. Each of those 113
  // groups can be followed by up to four more, and the next name is "fifteen".
  expect compile(english).position_of(15) == 113 * 1_001_001_001_001 + 1
}

test "nothing lies off the shelf" {
  library = compile(english, 100)
  expect library.entry_at(0) is none and library.entry_at(101) is none
  expect library.spell(-1) is none and library.spell(100) is none
  expect library.position_of(100) is none
  expect library.parse("one hundred") is none and library.parse("One") is none
}

test "two numbers with one name are refused" {
  expect verdict_on_compiling(tiny("0..2: a b a"), 3) == `0 and 2 are both named "a"`
  expect verdict_on_compiling(tiny("0..2: a b a"), 2) == "accepted"
}

test "so are two whose different words run together into one name" {
  expect verdict_on_compiling(tiny(`0..2: a ab ba; 3.. by 3: {q}{r}`), 9) == "accepted"
  expect verdict_on_compiling(tiny(`0..2: b a aa; 3.. by 3: {q}{r}`), 9)
    == `2 and 4 are both named "aa"`
}

test "so is a line that leaves out a part" {
  expect verdict_on_compiling(tiny(`0..1: a b; 2..3 by 2: c{r}`), 4) == "accepted"
  expect verdict_on_compiling(tiny(`0..1: a b; 2..5 by 2: c{r}`), 6)
    == `2 and 4 are both named "ca"`
  expect verdict_on_compiling(tiny(`0..1: a b; 2..3 by 2: c{q}`), 4)
    == `2 and 3 are both named "cb"`
  expect verdict_on_compiling(tiny("0..: a"), quadrillion) == `0 and 1 are both named "a"`
}

test "a single clash among a quadrillion names is found" {
  source = english.replace("  0: zero", "  0: zero\n  765,432,109,876,543: \"nine billion six\"")
  expect verdict_on_compiling(source, quadrillion)
    == `9000000006 and 765432109876543 are both named "nine billion six"`
}

test "an empty name is no name" {
  expect verdict_on_compiling(tiny(`0..1: a ""`), 2)
    == "1 has no name, because it's spelled with no letters"
}

test "a small automaton can outgrow the state limit as it's made deterministic" {
  source = hard_to_determinize(10)
  language = notation.parse(source)
  expect nfa.build(plan.make(language, 1 << 22, 2000), language.alphabet, 2000).states.size < 2000
  expect verdict_on_compiling(source, 1 << 22, 2000) == outgrows(2000)
  expect verdict_on_compiling(source, 1 << 22) == "accepted"
}

fn shelf_of(source: Str, size: ShelfSize) -> List<Text> {
  library = compile(source, size)
  List.filled_by(size, i => {
    entry = library.entry_at(i + 1) else panic("it's on the shelf")
    expect library.position_of(entry.number) == i + 1
    entry.name
  })
}

test "a digraph sorts as one letter" {
  expect shelf_of("alphabet a c h z ch\nrule top\n0..4: cha cz ca za c", 5)
    == ["c", "ca", "cz", "za", "cha"]
}

test "even where it's made by joining two words" {
  source = "alphabet ng a g n\nrule top\n0..2: a g an\n3.. by 3: \{q}\{r}"
  expect shelf_of(source, 9) == ["a", "ang", "an", "ana", "anan", "g", "ga", "gan", "gg"]
}

test "very long letters count toward the state limit" {
  rules = "rule top\n0: {"a".repeat(900)}"
  expect verdict_on_compiling("alphabet a b\n{rules}", 1, 1000) == "accepted"
  expect verdict_on_compiling("alphabet a b {"a".repeat(300)}b\n{rules}", 1, 1000) == outgrows(1000)
}
