import ./helpers { samples, sample_numbers }
import ./library { compile }

fn Tracer.number_of(self, characters: [Letter]) -> Int? {
  var turns = List<Turn>(), set: Size = 0
  for character in characters {
    turn = @turn(set, character)
    turns.push(turn)
    set = turn.target
  }

  var link = try @sets[set].ending
  for turn in reverse turns { link = link.then(@links_of(turn)[link.member()]) }
  link.weight()
}

test "tracing a name backward gives its number" {
  shelved = compile(each(samples))
  traced = shelved.tracer else panic("a sample is small enough to trace")
  for number in sample_numbers() {
    characters = shelved.grammar.alphabet.characters(shelved.grammar.spell(number))
      else panic("a name uses the alphabet")

    expect traced.number_of(characters) == number
  }
}
