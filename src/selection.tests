import ./filter { Wording }
import ./helpers { english, filter_of }
import ./library { compile }

fn names_below(size: Int, wording: Wording) -> List<Text> {
  shelved = compile(english, size)
  letters = shelved.grammar.alphabet
  wanted = filter_of(wording, letters, shelved.shelf)
  kept = narrow(shelved.shelf, wanted, 1000)
  List.filled_by(kept.count(), index => letters.write(kept.name_at(index)))
}

test "the names that pass are kept, in the shelf's order" {
  expect names_below(31, Wording { forbidden: "e" }) == ["four", "six", "thirty", "two"]
  expect names_below(61, Wording { shape: "six*" }) == ["six", "sixteen", "sixty"]
  expect names_below(100, Wording { required: "xw" }) == ["sixty-two", "twenty-six"]
  expect names_below(100, Wording { required: "k" }) == []
}

test "a length that every name has, or that none has, costs no states" {
  shelved = compile(english)
  (lengths, count) = each(("1..10^9", shelved.size), ("10^9..", 0))
  wanted = filter_of(Wording { lengths }, shelved.grammar.alphabet, shelved.shelf)
  expect narrow(shelved.shelf, wanted, shelved.shelf.states.size).count() == count
}
