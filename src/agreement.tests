// Compares the fast searches with the plain ones.
import ./express { Express }
import ./library { Library }
import ./listing
import ./queries
import ./sheet { Sheet }

pub fn check_rows(shelved: Library, automaton: Express, from: Int, count: Int) {
  var expected = "", out = Sheet {}
  queries.list(shelved, from, count, row => expected.add("{row}\n"))
  listing.write_rows(automaton, from, min(count, shelved.size + 1 - from), edit out)
  expect out.written().utf8() == expected
}
