import ./helpers { sample_numbers, samples }
import ./library { Library, compile }

fn check_indexes(shelved: Library, numbers: [Int]) {
  source = ByteAutomaton.of(shelved) else panic("the language is small")
  reader = Skimmer.of(source) else panic("the language is small")
  for number in numbers {
    name = shelved.grammar.spell(number)
    index = reader.indexes("{name} and more", [Extent { start: 0, end: name.size }])[0]
    expect shelved.position_of(number) == Int(index) + 1
  }
}

test "a name's index is the plain search's" {
  check_indexes(compile(each(samples)), sample_numbers())
}

test "even if it ends where a longer letter that sorts earlier could go on" {
  shelved = compile("alphabet ng a g n\nrule top\n0..2: a g an\n3.. by 3: \{q}\{r}", each(1..=9))
  check_indexes(shelved, List.filled_by(shelved.size, n => n))
}
