const letters = Alphabet([" ", "a", "b", "c", "d", "e", "n", "s", "t", "u", "ng", "gh"])

fn read(text: Str, divides: Bool = true) -> Template {
  rule_ids = Map<Text, Size>.of_pairs([("own", 0), ("tens", 1)])
  parse(text, Context { rule: 0, rule_ids, divides, letters })
}

fn mistake(text: Str, divides: Bool = true) -> Text {
  _ = read(text, divides) catch e { return e.message }
  "accepted"
}

test "brackets are left out for a round number" {
  expect read(`[{r}und]{tens q}`) == Template {
    round: [:call(1, :quotient)],
    other: [:call(0, :remainder), :word("und"), :call(1, :quotient)],
  }
}

test "what follows a bar is said only for a round number" {
  expect read(`{q} cent[ {r}|s]`) == Template {
    round: [:call(0, :quotient), :word(" cents")],
    other: [:call(0, :quotient), :word(" cent "), :call(0, :remainder)],
  }
}

test "a line that doesn't divide passes on its whole number" {
  expect read(`{tens n}`, divides: false).round == [:call(1, :quotient)]
  expect read("", divides: false).round.is_empty()
}

test "each mistake has its reason" {
  expect mistake("[a[b]]") == "brackets can't be nested"
  expect mistake("[a]", divides: false) == "brackets need a `by` before the colon"
  expect mistake("[a") == "a [ is never closed"
  expect mistake("a]") == "there's a stray ]"
  expect mistake("[a|b|c]") == "there's a stray |"
  expect mistake(`{tens`) == `a { is never closed (a template with a space needs quotes)`
  expect mistake(`{}`) == `braces hold a rule and a part, as in {tens q}`
  expect mistake(`{ones q}`) == `there's no rule "ones"`
  expect mistake(`{n}`) == "a line with `by` can say q or r, but not \"n\""
  expect mistake(`{r}`, divides: false) == "a line without `by` can say n, but not \"r\""
  expect mistake(`{q}[{tens q}]`) == "a template can say each of n, q and r only once"
}

test "a stranded character is blamed on its own word, and not on a sound join before it" {
  expect mistake("n[gh|a]{"[a]".repeat(each(0, 20_000))}") == "accepted"
  expect mistake("n[gh|a]{"[a]".repeat(each(0, 20_000))}ah")
    == `"ah" has "h", which isn't in the alphabet`
}
