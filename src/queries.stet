// Questions as they're typed, and answers as they're printed.

import printf
import ./bounds { Bounds }
import ./library { Library, StateLimit }
import ./numbers { Amount }
import ./refusal { Refusal }

pub type Question = spell | parse | find | at

// Why a question has no answer.
pub data Unanswered { reason: Text }

// The right answer to a question about this number or position, or to `parse` about this name.
pub spec fn is_answer(
  shelved: Library,
  question: Question,
  number: Int,
  name: [u8],
  reply: [u8],
) -> Bool {
  opaque

  match question {
    :spell => shelved.is_named(number, reply)
    :parse => any meaning: Int {
      shelved.is_named(meaning, name) and reply == signed_decimal(meaning)
    }
    :find => any index in 0..shelved.count() {
      shelved.is_named(number, shelved.text_at(shelved.shelf_index(index + 1)))
        and reply == signed_decimal(index + 1)
    }
    :at => 1 <= number <= shelved.count() and reply == row_text(shelved, number)
  }
}

// `find` takes the subject to mean this number. `written` is its value, if it reads as a number.
spec fn stands_for(shelved: Library, subject: [u8], written: Amount?, number: Int) -> Bool {
  if written is some(value) and value < shelved.size { return number == value }
  shelved.is_named(number, subject)
}

// Returns one line, without its line break.
pub fn answer(shelved: Library, question: Question, subject: Str) -> Text fails Unanswered {
  claim if succeeds and question != :find {
    is_answer(
      shelved,
      question,
      if question == :parse { 0 } else { Int(numbers.parse(subject) else 0) },
      subject,
      result,
    )
  }

  claim if succeeds and question == :find {
    any number: Int {
      stands_for(shelved, subject, numbers.parse(subject), number)
        and is_answer(shelved, :find, number, subject, result)
    }
  }

  claim succeeds == match (question, numbers.parse(subject)) {
    (:parse, _) => any number: Int { shelved.is_named(number, subject) }
    (:find, written) => any number: Int {
      stands_for(shelved, subject, written, number) and shelved.is_selected(number)
    }
    (_, none) => false
    (:at, some(position)) => 1 <= position <= shelved.count()
    (:spell, some(number)) => number < shelved.size
  }

  match question {
    :spell => shelved.spell(read_number(subject)) else fail off_the_shelf(shelved)
    :find => "{find(shelved, subject)}"
    :parse => {
      number = shelved.parse(subject)
        else fail Unanswered { reason: "no number on the shelf is named {quoted(subject)}" }

      "{number}"
    }
    :at => row_at(shelved, read_number(subject)) else fail no_such_position(shelved)
  }
}

// Unless the text is a number on the shelf, it gets a position only if `list` shows that very text
// there. So no name gets another's position, and text that's no name gets none.
pub proof fn a_found_name_is_listed_there(shelved: Library, text: Str) {
  require if numbers.parse(text) is some(number) { number >= shelved.size }
  claim if answer(shelved, :find, text) returns reply {
    any position in 1..shelved.count() + 1 {
      reply.bytes == signed_decimal(position)
        and shelved.text_at(shelved.shelf_index(position)) == text.bytes
    }
  }
}

// An alphabet can have digits, so a name can read as a number too. A number on the shelf comes
// first, or else `at` might not give it back from its position.
fn find(shelved: Library, subject: Str) -> Int fails Unanswered {
  written = numbers.parse(subject)
  if written is some(number) and number < shelved.size {
    return shelved.position_of(number) else fail not_selected(shelved, number)
  }

  if shelved.parse(subject) is some(meaning) {
    return shelved.position_of(meaning)
      else fail Unanswered { reason: "{quoted(subject)} isn't selected" }
  }

  if written is some(number) { fail not_selected(shelved, number) }
  fail Unanswered {
    reason: "{quoted(subject)} is neither a number from 0 to 10^15 nor a name on the shelf",
  }
}

// Answers a line such as "at 10^12". All that follows the first space is the subject, untrimmed,
// since a space can be a letter.
pub fn answer_line(shelved: Library, line: [u8]) -> Text fails Unanswered {
  text = line.utf8() else fail Unanswered { reason: "the question isn't UTF-8" }
  (word, subject) = text.cut(' ')
  if Question.from_name(word) is some(question) and subject is some(given) {
    return answer(shelved, question, given)
  }

  fail Unanswered { reason: "expected spell NUMBER, parse NAME, find NUMBER or at POSITION" }
}

// Passes on `count` rows, or fewer if the selection ends first.
pub fn list<E>(shelved: Library, from: Amount, count: Amount, print: fn(Str) fails E) {
  for position in from..from + row_count(shelved, from, count) {
    print(row_at(shelved, position) else panic("the position was checked"))
  }
}

pub fn row_count(shelved: Library, from: Amount, wanted: Amount) -> Amount fails Unanswered {
  claim succeeds == (1 <= from <= shelved.count())

  // A list never runs off the selection, and is cut short only if it has got to the last entry.
  claim if succeeds {
    last = from + result - 1
    result <= wanted and last <= shelved.count() and (result == wanted or last == shelved.count())
  }

  if not 1 <= from <= shelved.count() { fail no_such_position(shelved) }
  min(wanted, shelved.count() + 1 - from)
}

// What `count` prints.
pub fn tally(shelved: Library, max_states: StateLimit) -> Text fails Refusal {
  claim if succeeds and shelved.count() == 0 { result == "0" }
  claim if succeeds and shelved.count() > 0 {
    any found: Bounds {
      shelved.are_extremes(found.least, found.most)
        and result.bytes
          == signed_decimal(shelved.count())
            + "\t"
            + signed_decimal(found.least)
            + "\t"
            + signed_decimal(found.most)
    }
  }

  found = shelved.number_bounds(max_states) else return "0"
  "{shelved.count()}\t{found.least}\t{found.most}"
}

pub fn summary(shelved: Library) -> Text {
  require shelved.selection is none

  first = shelved.entry_at(1) else panic("a shelf is never empty")
  last = shelved.entry_at(shelved.size) else panic("a shelf is never empty")
  states = shelved.state_counts()
  """
    Every number below {shelved.size.with_commas()} has a name of its own.
    states  {states.shared} shared, {states.deterministic} deterministic
    first   {first.name} ({first.number.with_commas()})
    last    {last.name} ({last.number.with_commas()})
    """
}

// What `at` answers, and what `list` prints on a line.
pub spec fn row_text(shelved: Library, position: Int) -> [u8] {
  opaque

  signed_decimal(position)
    + "\t"
    + signed_decimal(shelved.number_for(shelved.shelf_index(position)))
    + "\t"
    + shelved.text_at(shelved.shelf_index(position))
}

// The lines for the positions up to `end`.
pub spec fn rows_text(shelved: Library, from: Int, end: Int) -> [u8] {
  decreases end - from

  if end <= from {
    []
  } else {
    rows_text(shelved, from, end - 1) + row_text(shelved, end - 1) + "\n"
  }
}

fn row_at(shelved: Library, position: Int) -> Text? {
  claim (result is not none) == (1 <= position <= shelved.count())
  claim if result is some(row) { row.bytes == row_text(shelved, position) }

  entry = try shelved.entry_at(position)
  proof library.a_position_is_on_the_shelf(shelved, position)
  proof library.an_entry_has_one_number(shelved, shelved.shelf_index(position), entry.number)
  "{entry.position}\t{entry.number}\t{entry.name}"
}

fn read_number(text: Str) -> Int {
  numbers.parse(text)
    else fail Unanswered { reason: "{quoted(text)} isn't a number from 0 to 10^15" }
}

fn off_the_shelf(shelved: Library) -> Unanswered {
  Unanswered { reason: "the shelf holds the numbers from 0 to {shelved.size - 1}" }
}

fn not_selected(shelved: Library, number: Int) -> Unanswered {
  if shelved.selection is none { return off_the_shelf(shelved) }
  why = if number < shelved.size { "" } else { ", since {off_the_shelf(shelved).reason}" }
  Unanswered { reason: "{number} isn't selected{why}" }
}

fn no_such_position(shelved: Library) -> Unanswered {
  if shelved.count() == 0 { return Unanswered { reason: "no entry is selected" } }
  Unanswered { reason: "positions run from 1 to {shelved.count()}" }
}

fn quoted(text: Str) -> Text { "\"{printf.replace_control_chars(text)}\"" }
