// Why what a ranker remembers is what it would have worked out.

part of ranker

// What one page's notes are about.
spec data Lesson { automaton: ByteAutomaton, book: Phrasebook, page: Int, is_trusted: Bool }

pub spec fn Ranker.is_true(self, book: Phrasebook, texts: [List<u8>]) -> Bool {
  texts.size == max_lanes
    and if @is_trusted {
      @automaton.is_sound()
        and @memory.is_for(@automaton, book)
        and have_read(@automaton, @lanes, texts)
    }
}

// All that it remembers is true of this language. That's so of a new memory.
pub spec fn Memory.is_for(self, automaton: ByteAutomaton, book: Phrasebook) -> Bool {
  every page, notes in @pages { notes.is_true(automaton, book, page) }
}

pub spec fn have_read(automaton: ByteAutomaton, lanes: [Progress], texts: [List<u8>]) -> Bool {
  lanes.size == texts.size and every i, lane in lanes {
    automaton.has_read(lane.state, Prefix { text: texts[i], skipped: lane.index })
  }
}

spec fn size_of(book: Phrasebook, page: Int) -> Int { book.pages.get(page)?.size else 0 }

spec fn Notes.is_true(self, automaton: ByteAutomaton, book: Phrasebook, page: Int) -> Bool {
  opaque

  size = size_of(book, page)
  @has_rows_apart(size) and every state, start in @row_starts {
    every phrase in 0..size {
      outcome = @outcomes[start + phrase]
      outcome == unknown
        or (start > 0 and is_outcome(outcome, automaton, state, book.phrase_text(page, phrase)))
    }
  }
}

spec fn Notes.has_rows_apart(self, size: Int) -> Bool {
  (every i in 0..min(size, @outcomes.size) { @outcomes[i] == unknown })
    and every state, start in @row_starts {
      (start == 0 or start >= size)
        and start + size <= @outcomes.size
        and every other, rival in @row_starts {
          other == state or start == 0 or start + size <= rival or rival + size <= start
        }
    }
}

spec fn is_outcome(outcome: u64, automaton: ByteAutomaton, from: Int, text: [u8]) -> Bool {
  automaton.leads(from, text, outcome >> state_bits, outcome % (1 << state_bits) - 1)
}

spec fn Notes.has_one_more_row(self, earlier: Notes, state: Int, size: Int) -> Bool {
  row = max(earlier.outcomes.size, size)
  @outcomes.size == row + size
    and (every i, outcome in @outcomes { outcome == (earlier.outcomes.get(i) else unknown) })
    and every i, start in @row_starts {
      start == if i == state { row } else { Int(earlier.row_starts.get(i) else 0) }
    }
}

proof fn an_outcome_is_noted(
  before: Notes,
  after: Notes,
  automaton: ByteAutomaton,
  book: Phrasebook,
  page: Int,
  state: Int,
  phrase: Int,
  outcome: u64,
) {
  require before.is_true(automaton, book, page),
    book.has_phrase(page, phrase),
    0 <= state < before.row_starts.size

  spec at = before.row_starts[state] + phrase

  require before.row_starts[state] > 0,
    at < before.outcomes.size,
    is_outcome(outcome, automaton, state, book.phrase_text(page, phrase))
  require after.row_starts == before.row_starts,
    after.outcomes == before.outcomes.with_item_at(at, outcome)

  claim after.is_true(automaton, book, page)
}

proof fn an_outcome_is_true(
  notes: Notes,
  automaton: ByteAutomaton,
  book: Phrasebook,
  page: Int,
  state: Int,
  phrase: Int,
) {
  require notes.is_true(automaton, book, page),
    book.has_phrase(page, phrase),
    0 <= state < notes.row_starts.size

  spec outcome = notes.outcomes[notes.row_starts[state] + phrase]
  claim outcome == unknown or is_outcome(outcome, automaton, state, book.phrase_text(page, phrase))
}

proof fn hearings_join(
  book: Phrasebook,
  heard: [List<u8>],
  page: Int,
  word: Int?,
  first: [Item],
  second: [Item],
) {
  claim book.after_hearing(heard, page, word, first + second)
    == book.after_hearing(book.after_hearing(heard, page, word, first), page, word, second)
  decreases second.size

  if second.size > 0 {
    hearings_join(book, heard, page, word, first, second[..second.size - 1])
  }
}
