// What `ask` prints for some lines, and how many of them had no answer.

import ./library { Library }
import ./queries
import ./sheet { Sheet }

pub data Replies { text: Sheet = Sheet {}, unanswered: Int = 0 }

// Answers by the plain searches.
pub fn Replies.add_all_plainly(edit self, shelved: Library, input: Sheet) {
  for line in input.written().lines() { @add_plainly(shelved, line) }
}

pub fn Replies.add_plainly(edit self, shelved: Library, line: [u8]) {
  reply = queries.answer_line(shelved, line) catch e {
    @unanswered += 1
    "? {e.reason}"
  }

  @text.add(reply)
  @text.add("\n")
}
