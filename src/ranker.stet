// Finds the index of each name that a phrasebook recites, without writing it down.
//
// From a given state, a phrase always skips the same names and leads to the same state. So each is
// taken through the automaton once, the first time that it's heard there, and then remembered.

part ranker_proofs

import ./byte_automaton { ByteAutomaton, Prefix }
import ./phrasebook { Item, Listener, Phrasebook, word_page }
import ./searches { max_lanes }
import ./sheet { Phrase }

// Where a name has got to, and how many names it has skipped.
pub data Progress { index: Int = 0, state: u32 = 0 }

// What's known about one page. Each state at which it's heard has a row of outcomes, with one for
// each phrase. Other states have the first row, which stays unknown.
type Notes { row_starts: List<u32> = [], outcomes: List<u64> = [] }

// An outcome has the skipped names in its high bits, and one more than the next state in these.
const state_bits = 14
const unknown = 0

// `room` is how many more entries may be made. What doesn't fit is worked out each time.
pub type Memory { pages: List<Notes> = [], room: Int }

pub fn Memory.new(room: Int = 1 << 18) -> Memory { Memory { room } }

pub data Ranker {
  automaton: read ByteAutomaton,
  memory: Memory,
  lanes: [Progress; max_lanes] = [Progress {}; max_lanes],
  texts: ProofOnly<List<List<u8>>> = proof_only(phrasebook.silence()),

  // Nothing is claimed of a ranker that was given another language's memory.
  is_trusted: ProofOnly<Bool> = proof_only(false),
}

// The lane's whole name has to have been heard.
pub fn Ranker.index(self, lane: Size) -> Int {
  claim if @is_trusted and @automaton.is_sound() and have_read(@automaton, @lanes, @texts) {
    0 <= result < @automaton.source.size and @automaton.source.text_at(result) == @texts[lane]
  }

  ending = @automaton.states[@lanes[lane].state].ending else panic("every name is on the shelf")
  proof if @automaton.is_sound() and have_read(@automaton, @lanes, @texts) {
    byte_automaton.reading_ends(
      @automaton,
      @lanes[lane].state,
      Prefix { text: @texts[lane], skipped: @lanes[lane].index },
      ending,
    )
  }

  @lanes[lane].index + ending
}

pub Ranker is Listener {
  spec fn heard(self) -> [List<u8>] { @texts }

  spec fn is_faithful(self, book: Phrasebook) -> Bool { @is_true(book, @texts) }

  fn hear_word(edit self, book: Phrasebook, word: Size, items: [Item]) {
    @hear(book, word_page, word, items)
  }

  fn hear_phrases(edit self, book: Phrasebook, page: Size, items: [Item]) {
    @hear(book, page, none, items)
  }
}

// Each item says `word`, or else the phrase for its value.
inline fn Ranker.hear(edit self, book: Phrasebook, page: Size, word: Size?, items: [Item]) {
  proved require @is_true(book, @texts)
    and every item in items { book.has_phrase(page, word else item.value()) }
  claim @is_true(book, @texts) and @texts == book.after_hearing(old @texts, page, word, items)

  if @memory.pages.is_empty() { @memory.pages.grow_to(book.pages.size, Notes {}) }

  var done: Size = 0
  loop {
    invariant done <= items.size
      and @is_true(book, @texts)
      and @texts == book.after_hearing(old @texts, page, word, items[..done])

    spec lesson = Lesson { automaton: @automaton, book, page, is_trusted: @is_trusted }
    count =
      recall(@memory.pages[page], word, items[done..], edit @lanes, proof_only(lesson), @texts)
    proof hearings_join(book, old @texts, page, word, items[..done], items[done..][..count])
    done += count
    @texts = proof_only(book.after_hearing(old @texts, page, word, items[..done]))
    item = items.get(done) else return
    @work_out(book, page, word else item.value(), item.lane())
    done += 1
  }
}

// Advances the items' lanes until an outcome is unknown, and returns how many it has done.
inline fn recall(
  notes: Notes,
  word: Size?,
  items: [Item],
  edit lanes: [Progress; max_lanes],
  lesson: ProofOnly<Lesson>,
  texts: ProofOnly<List<List<u8>>>,
) -> Size {
  spec book = lesson.book
  proved require texts.size == max_lanes
    and every item in items { book.has_phrase(lesson.page, word else item.value()) }
  proved require if lesson.is_trusted {
    notes.is_true(lesson.automaton, book, lesson.page) and have_read(lesson.automaton, lanes, texts)
  }

  claim result <= items.size
    and if lesson.is_trusted {
      have_read(
        lesson.automaton,
        lanes,
        book.after_hearing(texts, lesson.page, word, items[..result]),
      )
    }

  for done, item in items {
    spec before = lanes
    edit lane = lanes[item.lane()]
    row = notes.row_starts.get(lane.state) else return done
    phrase = word else item.value()
    outcome = notes.outcomes[Int(row) + phrase]
    if outcome == unknown { return done }
    lane.index += skipped_by(outcome)
    lane.state = state_after(outcome)
    proof if lesson.is_trusted {
      an_outcome_is_true(
        notes,
        lesson.automaton,
        book,
        lesson.page,
        before[item.lane()].state,
        phrase,
      )
    }
  }

  items.size
}

inline fn skipped_by(outcome: u64) -> Int { Int(outcome >> state_bits) }
inline fn state_after(outcome: u64) -> u32 { u32(outcome % (1 << state_bits)) - 1 }

fn Ranker.work_out(edit self, book: Phrasebook, page: Size, phrase: Size, lane: searches.Lane) {
  spec said = book.phrase_text(page, phrase)
  proved require @is_true(book, @texts)
  claim @is_true(book, @texts)
    and @texts == (old @texts).with_item_at(lane, old @texts[lane] + said)

  from = @lanes[lane].state
  Phrase { start, size } = book.pages[page][phrase]
  (state, skipped) = @automaton.read(from, book.text[start..][..size])
  @lanes[lane] = Progress { index: @lanes[lane].index + skipped, state }

  @texts = proof_only(@texts.with_item_at(lane, @texts[lane] + said))
  if state + 1 >= 1 << state_bits { return }

  edit notes = @memory.pages[page]
  row = notes.row_for(from, @automaton.states.size, book.pages[page].size, edit @memory.room)
    else return
  spec ready = notes
  outcome = (u64(skipped) << state_bits) | (state + 1)
  prove outcome % (1 << state_bits) == state + 1 and outcome >> state_bits == skipped
  notes.outcomes[row + phrase] = outcome
  proof if @is_trusted {
    an_outcome_is_noted(ready, notes, @automaton, book, page, from, phrase, outcome)
  }
}

// Returns where the state's row starts, or none if it has none and there's no room for one.
fn Notes.row_for(
  edit self,
  state: Size,
  state_count: Size,
  page_size: Size,
  edit room: Int,
) -> Size? {
  claim if result is some(row) {
    @row_starts.get(state) == row
      and row >= min(page_size, 1)
      and (self == old self or @has_one_more_row(old self, state, page_size))
  } else {
    self == old self
  }

  if @row_starts.get(state) is some(start) and start > 0 { return Int(start) }

  needed = if @row_starts.is_empty() { state_count + 2 * page_size } else { page_size }
  if needed > room { return none }
  room -= needed
  row = max(@outcomes.size, page_size)
  @row_starts.grow_to(state_count, 0)
  @row_starts[state] = u32(row)
  @outcomes.grow_to(row + page_size, unknown)
  row
}
