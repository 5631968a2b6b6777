import ./agreement { check_spelling }
import ./helpers { sample_numbers, samples, tiny }
import ./library { compile }

test "the samples are spelled as their grammars spell them" {
  check_spelling(compile(each(samples)), sample_numbers())
}

test "a name that's too long to keep is still spelled" {
  shelved = compile(tiny("0..2: {"a".repeat(65)} b {"c".repeat(64)}; 3.. by 3: \{q}d\{r}"), 40)
  check_spelling(shelved, List.filled_by(40, n => n))
}

test "rules that no number reaches may be empty, endless, deep or huge" {
  var lines =
    `0..1: a b; 2.. by 2: {q}c{r}; rule empty; rule ring; 0..: {n}a; rule gap; 1: "{empty n}"`
  for i in 0..200 {
    lines += "; rule r{i}; 0 by 2: \"\{r{i + 1} q}\{r{i + 1} r}\""
  }

  shelved = compile(tiny("{lines}; rule r200; 0: \"{each("", "a")}\""), 9)
  check_spelling(shelved, List.filled_by(9, n => n))
}

test "dividing by multiplying is exact, even next to a multiple" (
  divisor: Divisor,
  number: Amount,
) {
  for near in [number, numbers.quadrillion] {
    multiple = near - near % divisor
    for n in [near, multiple, max(multiple - 1, 0)] {
      expect Divider(divisor).quotient(n) == n / divisor
    }
  }
}
