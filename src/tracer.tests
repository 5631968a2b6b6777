import ./helpers { samples, sample_numbers, tiny }
import ./library { compile }

test "tracing a name backward gives its number" {
  shelved = compile(each(samples))
  traced = shelved.tracer else panic("a sample is small enough to trace")
  for number in sample_numbers() {
    characters = shelved.grammar.alphabet.characters(shelved.grammar.spell(number))
      else panic("a name uses the alphabet")

    expect traced.number_of(characters, proof_only(shelved.shared)) == number
  }
}

test "words that go on side by side share a run" {
  marks = List.filled_by(400, i => "a".repeat(i + 1))
  shelved = compile(tiny("0..399: {marks.join(" ")}; 400.. by 400: \{q}b\{r}"))
  traced = shelved.tracer else panic("its runs are few")
  expect traced.sets.sum(set => Int(set.members)) > 1_000_000 and traced.runs.size < 30_000
}
