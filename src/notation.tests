import ./helpers { english, tiny, verdict }
import ./numbers

fn verdict_on_reading(source: Str) -> Text { verdict(() => parse(source)) }

test "English is read and spelled" {
  language = parse(english)
  expect language.spell(0) == "zero"
  expect language.spell(40) == "forty"
  expect language.spell(1_000_013) == "one million thirteen"
  expect language.spell(999_000_000_120_042)
    == "nine hundred ninety-nine trillion one hundred twenty thousand forty-two"
}

test "each kind of range" {
  rule = parse(tiny("1: a; 3..4: b; 6..<8: c; 10^2..: d")).rules[0]
  expect rule.spans.map(span => (Int(span.low), Int(span.high)))
    == [(1, 2), (3, 5), (6, 8), (100, numbers.quadrillion)]
}

test "an irregular word goes above the regular line" {
  language = parse(tiny("3: dd; 0..1: a b; 0.. by 2: \{q}c\{r}"))
  expect List.filled_by(5, n => language.spell(n)) == ["a", "b", "bca", "dd", "bcaca"]
}

test "comments, quotes, CR LF and a byte-order mark" {
  source =
    "\u{feff}# hi\r\nalphabet \"#\" : # two\r\n\r\nrule top # one\r\n\t0..1: \"#:\" :# # x\r\n"
  language = parse(source)
  expect language.spell(0) == "#:" and language.spell(1) == ":#"
}

test "a mistake in the outline has its line and its reason" {
  expect verdict_on_reading(each("", "alphabet a"))
    == "a grammar needs an alphabet and at least one rule"
  expect verdict_on_reading(each("\nrule top", "\nalphabet"))
    == "line 2: a grammar starts with `alphabet` and its letters, in order"
  expect verdict_on_reading("alphabet a a") == `line 1: the letter "a" is listed twice`
  expect verdict_on_reading(`alphabet a ""`) == "line 1: a letter can't be empty"
  expect verdict_on_reading("alphabet a|b")
    == "line 1: | has a meaning in templates, so it can't be in a letter"
  expect verdict_on_reading("alphabet \"a\tb\"")
    == "line 1: a letter can't have a tab or another control character"
  expect verdict_on_reading("alphabet a\n0: a")
    == "line 2: expected `rule NAME`, or below one, a line such as `1..2: one two`"
  expect verdict_on_reading(tiny("rule top")) == `line 3: there's already a rule "top"`
}

test "so has a mistake in a rule" {
  expect verdict_on_reading(tiny("0 a")) == "line 3: the line needs a colon"
  expect verdict_on_reading(tiny("0:")) == `line 3: there's no template (to say nothing, use "")`
  expect verdict_on_reading(tiny("0..2: a b")) == "line 3: there are 2 templates for 3 numbers"
  expect verdict_on_reading(tiny("0 1: a"))
    == "line 3: expected a range before the colon, as in `20..99 by 10`"
  expect verdict_on_reading(tiny("0.. by 1: a")) == "line 3: a line has to divide by 2 or more"
  expect verdict_on_reading(tiny("3..2: a")) == "line 3: the range 3..2 is empty"
  expect verdict_on_reading(tiny("0..10^15: a")) == "line 3: a range has to stay below 10^15"
  expect verdict_on_reading(tiny("0..x: a")) == `line 3: "x" isn't a number from 0 to 10^15`
  expect verdict_on_reading(tiny(`0: "a`)) == "line 3: a quote is never closed"
  expect verdict_on_reading(tiny(`0..1: "a"b`)) == "line 3: a closing quote needs a space after it"
  expect verdict_on_reading(tiny("0: a; 1: axe"))
    == `line 4: "axe" has "x", which isn't in the alphabet`
  expect verdict_on_reading(tiny("0: a]")) == "line 3: there's a stray ]"
}
