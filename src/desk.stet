// Answers lines of questions in batches.
//
// A batch is sorted by the kind of question, each kind is answered together, and the answers are
// then put back in order. A line that gets no answer that way goes to `queries.answer_line`, which
// says why.

import masks
import parallel
import ./byte_automaton { ByteAutomaton }
import ./express { Express }
import ./library { Library }
import ./numbers { Amount }
import ./phrasebook { Item, Phrasebook }
import ./queries { Question }
import ./ranker { Memory, Ranker }
import ./scribe { Scribe }
import ./searches { Searches, max_lanes }
import ./sheet { Extent, Phrase, Sheet, max_digits, put_long, put_number, short_size }
import ./skimmer { Skimmer }

// `longest` is the size in bytes of the longest name.
pub type Tables {
  size: Amount,
  longest: Size,
  book: Phrasebook,
  automaton: Express,
  by_bytes: ByteAutomaton,
  reader: Skimmer,
}
  claim @automaton.is_sound() and @size == @automaton.source.size
  claim @book.is_sound()
    and @book.glossary.size == @size
    and identical(@book.glossary.language, @automaton.source.grammar)

// Returns none for a language whose tables would be too large to help.
pub fn Tables.of(shelved: Library, step_worth: Int) -> Tables? {
  (automaton, (skimming, book)) = parallel.both_complete(
    () => Express.of(shelved, step_worth),
    () => parallel.both_complete(
      () => skimmer_of(shelved),
      () => Phrasebook(shelved.grammar, shelved.size),
    ),
  )

  (by_bytes, reader) = try skimming
  Tables {
    size: shelved.size,
    longest: shelved.longest_name(),
    book,
    automaton: try automaton,
    by_bytes,
    reader,
  }
}

fn skimmer_of(shelved: Library) -> (ByteAutomaton, Skimmer)? {
  by_bytes = try ByteAutomaton.of(shelved)
  reader = try Skimmer.of(by_bytes)
  (by_bytes, reader)
}

pub data Replies { text: Sheet = Sheet {}, unanswered: Int = 0 }

// Answers by the plain searches.
pub fn Replies.add_all_plainly(edit self, shelved: Library, input: Sheet) {
  for line in input.written().lines() { @add_plainly(shelved, line) }
}

fn Replies.add_plainly(edit self, shelved: Library, line: [u8]) {
  reply = queries.answer_line(shelved, line) catch e {
    @unanswered += 1
    "? {e.reason}"
  }

  @text.add(reply)
  @text.add("\n")
}

// A batch ends sooner if one kind of question fills the lanes.
const max_lines = 700
type Line = u16

// What follows a question's first word, and which of the batch's lines it's on.
data Subject { start: Size = 0, end: Size = 0, line: Line = 0 }

// Space to work in, which is kept from one batch to the next. A desk is for just one language.
pub type Desk {
  line_starts: List<Size> = [],
  items: List<Item> = [],
  memory: Memory = Memory(),
  searches: Searches = Searches(),

  // The questions of one kind that can be answered: the number or name in each, and its line.
  names: List<Extent> = [],
  values: List<Amount> = [],
  lines: List<Line> = [],

  // Each line's answer is a part of the drafts, and is empty if it has none.
  drafts: Sheet = Sheet {},
  answers: List<Phrase> = [],
}

pub fn Desk.new() -> Desk { Desk {} }

// A batch is smaller if its names could take more than this.
const max_draft_bytes = 1 << 20

// The input has to be whole lines, each with its line feed.
pub fn Desk.answer(
  edit self,
  shelved: Library,
  tables: Tables,
  input: Sheet,
  edit replies: Replies,
) {
  line_count = find_lines(input, edit @line_starts)
  batch_size = (max_draft_bytes / tables.longest).clamp(1, max_lines)
  var piles = [[Subject {}; max_lanes]; 4]
  var first: Size = 0
  while first < line_count {
    starts = @line_starts[first..min(first + batch_size, line_count) + 1]
    (sorted, counts) = sort_questions(input.bytes, starts, edit piles)
    end = first + sorted
    @drafts.size = 0
    @answers.clear()
    @answers.grow_to(sorted, Phrase {})
    for question in Question.all {
      subjects = piles[Int(question)][..counts[Int(question)]]
      match question {
        :spell => @answer_spell(tables, input.bytes, subjects)
        :at => @answer_at(tables, input.bytes, subjects)
        :parse => @answer_parse(tables, input.bytes, subjects)
        :find => @answer_find(tables, input.bytes, subjects)
      }
    }

    @collect(shelved, input.bytes, @line_starts[first..end + 1], edit replies)
    first = end
  }
}

// Returns the number of lines. `starts` gets where each one starts, and then where the last ends.
simd fn find_lines(input: Sheet, edit starts: List<Size>) -> Size {
  var count: Size = 0
  for at in 0..input.size by 64 {
    block = input.bytes[at..at + 64]
    var feeds = masks.bitmask_x64(k => block[k] == '\n')
    if input.size - at < 64 { feeds &= (u64(1) << (input.size - at)) - 1 }
    if starts.size < count + 65 { starts.grow_by(1024, 0) }

    // Few blocks have over four lines, so writing four at a time leaves no branch to mispredict.
    var next: Size = count + 1
    count += feeds.count_ones()
    loop {
      edit four = starts[next..next + 4]
      for k in 0..4 {
        four[k] = at + feeds.trailing_zeros() + 1
        feeds = masks.clear_first_set_bit(feeds)
      }

      if feeds == 0 { break }
      next += 4
    }
  }

  count
}

// A question's first word and its space, as the first bytes of a little-endian word.
data Opening { bytes: u64, mask: u64, size: u8, question: Question }

// The only opening that could start with each letter, by the letter's low five bits.
const openings: List<Opening> = List.filled_by(32, code => {
  question = Question.all.first_where(each => each.name[0] % 32 == code) else :spell
  text = "{question.name} "
  mask = (u64(1) << (8 * text.size)) - 1
  Opening { bytes: text.bytes.load_le64_padded(), mask, size: u8(text.size), question }
})

// Returns how many lines it took, and the size of each pile. A line that isn't a question is left
// out.
fn sort_questions(
  text: [u8],
  starts: [Size],
  edit piles: [[Subject; max_lanes]; 4],
) -> (Size, [Size; 4]) {
  var counts: [Size; 4] = [0; 4]
  for line in 0..starts.size - 1 {
    (start, feed) = (starts[line], starts[line + 1] - 1)
    first_bytes = text.load_le64(start)
    opening = openings[Int(first_bytes % 32)]
    if first_bytes & opening.mask != opening.bytes { continue }
    pile = Int(opening.question)
    end = feed - Int(text[feed - 1] == '\r')
    piles[pile][counts[pile]] = Subject { start: start + opening.size, end, line: Line(line) }
    counts[pile] += 1
    if counts[pile] == max_lanes { return (line + 1, counts) }
  }

  (starts.size - 1, counts)
}

// Keeps the subjects that are among the `size` numbers from `first` on, less `first`.
fn Desk.read_numbers(edit self, text: [u8], subjects: [Subject], first: Amount, size: Amount) {
  claim every value in @values { value < size }

  @values.clear()
  @lines.clear()
  for subject in subjects {
    written = text[subject.start..subject.end]
    number = written.parse_digits(10) else numbers.parse(written.utf8() else continue) else continue
    if first <= number < first + size {
      @values.push(number - first)
      @lines.push(subject.line)
    }
  }
}

// Takes the drafts from their size up to `end` as a line's answer, with its line feed.
inline fn Desk.finish(edit self, line: Line, end: Size) {
  @answers[line] = Phrase { start: u32(@drafts.size), size: u32(end - @drafts.size) }
  @drafts.size = end
}

fn Desk.answer_spell(edit self, tables: Tables, text: [u8], subjects: [Subject]) {
  @read_numbers(text, subjects, 0, tables.size)
  (first, room) = (@drafts.size, scribe.room_for(tables.longest))
  @drafts.make_room(@values.size * room)
  var writer = Scribe(@drafts.bytes.take(), first, tables.longest)
  tables.book.recite(@values, edit @items, edit writer)
  @drafts.bytes = take writer.out
  for lane in 0..@values.size {
    @drafts.bytes[writer.cursors[lane]] = '\n'
    @finish(@lines[lane], writer.cursors[lane] + 1)
    @drafts.size = first + (lane + 1) * room
  }
}

// The skimmer guesses the name's place, and the entry there says whether it's right.
simd fn Desk.answer_parse(edit self, tables: Tables, text: [u8], subjects: [Subject]) {
  @names.clear()
  for subject in subjects {
    @names.push(Extent { start: subject.start, end: subject.end })
  }

  guesses = tables.reader.indexes(text, @names)
  @values.clear()
  for guess in guesses[..subjects.size] {
    @values.push(if guess < u64(tables.size) { Int(guess) } else { 0 })
  }

  @searches.run(tables.automaton, @values)
  meanings = @searches.compare_names(tables.automaton, text, @names)
  for lane, subject in subjects {
    if meanings[lane].number_if_from(subject.start) is some(number) {
      @answer_with_number(subject.line, number)
    }
  }
}

simd fn Desk.answer_find(edit self, tables: Tables, text: [u8], subjects: [Subject]) {
  @read_numbers(text, subjects, 0, tables.size)
  var listener = Ranker { automaton: tables.by_bytes, memory: replace(edit @memory, Memory()) }
  tables.book.recite(@values, edit @items, edit listener)
  for lane in 0..@values.size { @answer_with_number(@lines[lane], listener.index(lane) + 1) }

  @memory = take listener.memory
}

inline fn Desk.answer_with_number(edit self, line: Line, number: Amount) {
  @drafts.make_room(max_digits + 1)
  end = put_number(edit @drafts.bytes, @drafts.size, number, '\n')
  @finish(line, end)
}

simd fn Desk.answer_at(edit self, tables: Tables, text: [u8], subjects: [Subject]) {
  @read_numbers(text, subjects, 1, tables.size)
  @searches.run(tables.automaton, @values)
  totals = @searches.totals(tables.automaton)
  var cursors: [Size; max_lanes] = [0; max_lanes]
  spec found = @searches
  for lane in 0..@values.size {
    invariant every i in 0..lane {
      found.room_end(tables.automaton, cursors, i) <= min(@drafts.size, @drafts.bytes.size)
    }

    invariant every j in 0..lane {
      every i in 0..j { found.room_end(tables.automaton, cursors, i) <= cursors[j] }
    }

    total = totals[lane]
    @drafts.make_room(2 * (max_digits + 1) + total.name_size + 1 + short_size)
    after_position = put_number(edit @drafts.bytes, @drafts.size, @values[lane] + 1, '\t')
    cursors[lane] = put_number(edit @drafts.bytes, after_position, total.link.weight(), '\t')
    @finish(@lines[lane], cursors[lane] + total.name_size + 1)
    @drafts.size += short_size
  }

  @searches.write_names(tables.automaton, edit cursors, edit @drafts.bytes)
  for end in cursors[..@values.size] { @drafts.bytes[end] = '\n' }
}

simd fn Desk.collect(self, shelved: Library, text: [u8], starts: [Size], edit replies: Replies) {
  for line, answer in @answers[..starts.size - 1] {
    if answer.size == 0 {
      replies.add_plainly(shelved, without_ending(text[starts[line]..starts[line + 1]]))
    } else {
      edit out = replies.text
      out.make_room(answer.size)
      out.size = put_long(edit out.bytes, out.size, @drafts.bytes, answer.start, answer.size)
    }
  }
}

fn without_ending(line: [u8]) -> [u8] {
  line.strip_suffix("\r\n") else line.strip_suffix("\n") else line
}
