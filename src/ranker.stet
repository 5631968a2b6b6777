// Finds the index of each name that a phrasebook recites, without writing it down.
//
// From a given state, a phrase always skips the same names and leads to the same state. So each is
// taken through the automaton once, the first time that it's heard there, and then remembered.

import ./byte_automaton { ByteAutomaton }
import ./phrasebook { Item, Listener, Phrasebook, word_page }
import ./searches { max_lanes }
import ./sheet { Phrase }

// Where a name has got to, and how many names it has skipped.
pub data Progress { index: Int = 0, state: u32 = 0 }

// What's known about one page. Each state at which it's heard has a row of outcomes, with one for
// each phrase. Other states have the first row, which stays unknown.
type Notes { row_starts: List<u32> = [], outcomes: List<u64> = [] }

// An outcome has the skipped names in its high bits, and one more than the next state in these.
const state_bits = 14
const unknown = 0

// `room` is how many more entries may be made. What doesn't fit is worked out each time.
pub type Memory { pages: List<Notes> = [], room: Int }

pub fn Memory.new(room: Int = 1 << 18) -> Memory { Memory { room } }

pub data Ranker {
  automaton: read ByteAutomaton,
  memory: Memory,
  lanes: [Progress; max_lanes] = [Progress {}; max_lanes],
  texts: ProofOnly<List<List<u8>>> = proof_only(phrasebook.silence()),
}

// The lane's whole name has to have been heard.
pub fn Ranker.index(self, lane: Size) -> Int {
  ending = @automaton.states[@lanes[lane].state].ending else panic("every name is on the shelf")
  @lanes[lane].index + ending
}

pub Ranker is Listener {
  spec fn heard(self) -> [List<u8>] { @texts }
  spec fn is_faithful(self, book: Phrasebook) -> Bool { true }

  fn hear_word(edit self, book: Phrasebook, word: Size, items: [Item]) {
    @hear(book, word_page, items, _ => word)
    @texts = proof_only(book.after_hearing(@texts, word_page, word, items))
  }

  fn hear_phrases(edit self, book: Phrasebook, page: Size, items: [Item]) {
    @hear(book, page, items, item => item.value())
    @texts = proof_only(book.after_hearing(@texts, page, none, items))
  }
}

inline fn Ranker.hear(
  edit self,
  book: Phrasebook,
  page: Size,
  items: [Item],
  phrase_of: fn(Item) -> Size,
) {
  if @memory.pages.is_empty() { @memory.pages.grow_to(book.pages.size, Notes {}) }
  var done: Size = 0
  loop {
    done += recall(@memory.pages[page], items[done..], edit @lanes, phrase_of)
    item = items.get(done) else return
    @work_out(book, page, phrase_of(item), item.lane())
    done += 1
  }
}

// Advances the items' lanes until an outcome is unknown, and returns how many it has done.
inline fn recall(
  notes: Notes,
  items: [Item],
  edit lanes: [Progress; max_lanes],
  phrase_of: fn(Item) -> Size,
) -> Size {
  for done, item in items {
    edit lane = lanes[item.lane()]
    row = notes.row_starts.get(lane.state) else return done
    outcome = notes.outcomes[Int(row) + phrase_of(item)]
    if outcome == unknown { return done }
    lane.index += Int(outcome >> state_bits)
    lane.state = u32(outcome % (1 << state_bits)) - 1
  }

  items.size
}

fn Ranker.work_out(edit self, book: Phrasebook, page: Size, phrase: Size, lane: searches.Lane) {
  from = @lanes[lane].state
  Phrase { start, size } = book.pages[page][phrase]
  var state = from, skipped = 0
  for byte in book.text[start..][..size] {
    edge = @automaton.edge_for(state, byte)
    (state, skipped) = (edge.target, skipped + edge.skipped)
  }

  @lanes[lane] = Progress { index: @lanes[lane].index + skipped, state }
  if state + 1 >= 1 << state_bits { return }
  row = @memory.row_for(page, from, @automaton.states.size, book.pages[page].size) else return
  @memory.pages[page].outcomes[row + phrase] = (u64(skipped) << state_bits) | (state + 1)
}

// Returns where the state's row starts, or none if it has none and there's no room for one.
fn Memory.row_for(edit self, page: Size, state: Size, state_count: Size, page_size: Size) -> Size? {
  edit notes = @pages[page]
  if notes.row_starts.get(state) is some(start) and start > 0 { return Int(start) }

  needed = if notes.row_starts.is_empty() { state_count + 2 * page_size } else { page_size }
  if needed > @room { return none }
  @room -= needed
  row = max(notes.outcomes.size, page_size)
  notes.row_starts.grow_to(state_count, 0)
  notes.row_starts[state] = u32(row)
  notes.outcomes.grow_to(row + page_size, unknown)
  row
}
