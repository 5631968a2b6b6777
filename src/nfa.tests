import ./helpers { english, tiny }
import ./notation
import ./numbers { Amount, quadrillion }

fn nfa_of(source: Str, below: Amount, max_states: Int = 100_000) -> Nfa {
  language = notation.parse(source)
  build(plan.make(language, below, max_states), language.alphabet, max_states)
}

const english_grammar = notation.parse(english)
const english_nfa = nfa_of(english, quadrillion)

fn meaning(name: Str) -> Int? {
  english_nfa.parse_by_backtracking(try english_grammar.alphabet.characters(name))
}

test "parsing a spelling gives the number back" (number: Amount) {
  expect meaning(english_grammar.spell(number % quadrillion)) == number % quadrillion
}

test "what isn't a spelling has no meaning" {
  expect meaning(each("", "twent", "twenty-", "twenty-zero", "ten hundred", "one ", " one")) is none
  expect meaning("one thousand one million") is none
}

test "shared states keep a quadrillion names small" { expect english_nfa.states.size < 5000 }

test "a rule that recurs on its quotient doesn't double at each digit" {
  automaton = nfa_of(tiny(`0..1: a b; 2.. by 2: {q}c[{r}]`), quadrillion)
  expect automaton.states.size < 5000
  expect automaton.parse_by_backtracking([1, 2, 2, 1]) == 5
}

test "nor does one that recurs on its remainder first" {
  places = List.filled_by(48, i => "2^{i + 1}..<2^{i + 2} by 2^{i + 1}: [\{r}d]{"c".repeat(i + 1)}")
  automaton = nfa_of(tiny("0..1: a b; {places.join(";")}"), 1 << 49)
  expect automaton.states.size < 5000
  expect automaton.parse_by_backtracking([1, 3, 2, 2]) == 5
}

test "an automaton can outgrow the state limit" {
  size = english_nfa.states.size
  expect nfa_of(english, quadrillion, max_states: size).states.size == size
  expect nfa_of(english, quadrillion, max_states: size - 1) fails :too_many_states(_)
}
