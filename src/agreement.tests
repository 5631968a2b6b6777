// Compares the fast searches with the plain ones.
import ./express { Express }
import ./library { Library }
import ./listing
import ./phrasebook { Phrasebook }
import ./queries
import ./sheet { Sheet }

pub fn check_rows(shelved: Library, automaton: Express, from: Int, count: Int) {
  var expected = "", out = Sheet {}
  queries.list(shelved, from, count, row => expected.add("{row}\n"))
  listing.write_rows(automaton, from, min(count, shelved.size + 1 - from), edit out)
  expect out.written().utf8() == expected
}

pub fn check_spelling(shelved: Library, numbers: [Int]) {
  book = Phrasebook(shelved.grammar, shelved.size)
  for number in numbers {
    expected = shelved.grammar.spell(number)
    var out = Sheet {}
    out.make_room(expected.size)
    out.size = book.spell(number, edit out.bytes, 0)
    expect out.written().utf8() == expected
  }
}
