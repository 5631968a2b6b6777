// The commands that can print a great deal. A small job is done by the plain searches, since the
// fast ones have tables to build first.

import ./express { Express }
import ./library { Library }
import ./listing
import ./numbers { Amount }
import ./queries
import ./sheet { Sheet }

// A list takes few steps for each row, so saving one is worth little.
const list_step_worth = 1000
const rows_per_write = 512

// About as many plain searches as take the time of building the tables.
fn small_job(shelved: Library) -> Int { shelved.shelf.states.size / 4 }

pub fn list(shelved: Library, from: Amount, wanted: Amount) {
  count = queries.row_count(shelved, from, wanted)
  tables = if count > small_job(shelved) { Express.of(shelved, list_step_worth) } else { none }
  automaton = tables else return queries.list(shelved, from, count, row => Console.print(row))
  var out = Sheet {}
  for done in 0..count by rows_per_write {
    out.size = 0
    listing.write_rows(automaton, from + done, min(rows_per_write, count - done), edit out)
    Stdout.write(out.written())
  }
}
