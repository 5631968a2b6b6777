import ./agreement { check_rows }
import ./helpers { sample_numbers, samples, tiny }
import ./library { compile }
import ./numbers { quadrillion }

test "rows from anywhere on a shelf are the plain search's" {
  shelved = compile(each(samples))
  automaton = Express.of(shelved, each(0, 5000)) else panic("a sample is small")
  for number in sample_numbers() { check_rows(shelved, automaton, quadrillion - number, 3) }
  check_rows(shelved, automaton, 1, 200)
  check_rows(shelved, automaton, 10.pow(12), 2000)
}

test "names may be far longer than a block" {
  shelved = compile(tiny("0..2: {"a".repeat(700)} b {"ab".repeat(40)}c; 3.. by 3: \{q}d\{r}"), 40)
  check_rows(shelved, Express.of(shelved, 5000) else panic("it's small"), 1, 40)
}
