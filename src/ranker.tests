import ./helpers { sample_numbers, samples, tiny }
import ./library { Library, compile }
import ./numbers { Amount }

// Goes through the numbers twice, so that the second time is from memory.
fn check_ranks(shelved: Library, asked: [Int], room: Int) {
  automaton = ByteAutomaton.of(shelved) else panic("the language is small")
  book = Phrasebook(shelved.grammar, shelved.size)
  var listener = Ranker { automaton, memory: Memory(room) }, items = List<Item>()
  for batch in asked.repeat(2).chunks(100) {
    listener.lanes.fill(Progress {})
    book.recite(batch.map(number => Amount(number)), edit items, edit listener)
    for lane, number in batch {
      expect shelved.position_of(number) == listener.index(lane) + 1
    }
  }
}

test "an index is the plain search's, however little can be remembered" {
  shelved = compile(each(samples))
  for room in [0, 5000, 1 << 18] { check_ranks(shelved, sample_numbers(), room) }
}

test "and where there are more states than an outcome can name" {
  shelved = compile(tiny("0..2: {"a".repeat(17_000)} b c; 3.. by 3: \{r}d\{q}"), 9)
  expect shelved.shelf.states.size > 1 << state_bits
  check_ranks(shelved, List.filled_by(9, n => n), 1 << 18)
}
