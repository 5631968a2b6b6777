// Compares the fast searches with the plain ones.
import ./desk { Desk }
import ./express { Express }
import ./library { Entry, Library }
import ./listing
import ./numbers { Amount }
import ./phrasebook { Item, Phrasebook }
import ./queries
import ./replies { Replies }
import ./scribe { Scribe }
import ./sheet { Sheet }
import ./tables { Tables }

pub fn check_rows(shelved: Library, automaton: Express, from: Int, count: Int) {
  var expected = "", out = Sheet {}
  queries.list(shelved, from, count, row => expected.add("{row}\n"))
  listing.write_rows(automaton, from, min(count, shelved.size + 1 - from), edit out)
  expect out.written().utf8() == expected
}

pub fn check_spelling(shelved: Library, numbers: [Int]) {
  book = Phrasebook(shelved.grammar, shelved.size)
  var items = List<Item>()
  for batch in numbers.chunks(100) {
    expected = batch.map(number => shelved.grammar.spell(number))
    longest = expected.map(name => name.size).max() else 0
    room = scribe.room_for(longest)
    var writer = Scribe(List.filled(batch.size * room, 0), 0, longest)
    book.recite(batch.map(number => Amount(number)), edit items, edit writer)
    for lane, name in expected {
      expect writer.out[lane * room..writer.cursors[lane]].utf8() == name
    }
  }
}

// What `find` prints for the text, or none if it has no answer.
pub fn found(shelved: Library, text: Str) -> Text? {
  queries.answer(shelved, :find, text) catch _ { return none }
}

// Every kind of question about each number, and some text that's nearly its name.
pub fn questions_about(shelved: Library, numbers: [Int]) -> List<u8> {
  var input = List<u8>()
  for number in numbers {
    name = shelved.grammar.spell(number).into_bytes()
    var misspelled = copy name
    misspelled[number % name.size] ^= 3
    input.extend("spell {number}\nfind {number}\nat {number + 1}\n")
    for text in [name[..], misspelled[..], name[1..], name[..name.size - 1]] {
      input.append(concat(["parse ", text, "\nfind ", text, "\n"]))
    }

    input.append(concat(["parse ", name, "a\n"]))
  }

  input
}

pub fn check_answers(shelved: Library, step_worth: Int, lines: [u8]) {
  tables = Tables.of(shelved, step_worth) else panic("the language is small")
  var expected = Replies {}, replies = Replies {}, input = Sheet {}, clerk = Desk()
  input.add(lines)
  expected.add_all_plainly(shelved, input)
  clerk.answer(shelved, tables, input, edit replies)
  expect replies.text.written().utf8() == expected.text.written().utf8()
  expect replies.unanswered == expected.unanswered

  // The plain searches mustn't be what answered, so try again with a library that can't. Finding a
  // name is the one question that's left to them.
  var unaided = Replies {}
  clerk.answer(library.compile("alphabet %\nrule top\n0: %", 1), tables, input, edit unaided)
  names_found = input.written().lines().filter(line => finds_a_name(shelved, line)).size
  expect unaided.unanswered == expected.unanswered + names_found
}

fn finds_a_name(shelved: Library, line: [u8]) -> Bool {
  subject = line.utf8()?.strip_prefix("find ") else return false
  if numbers.parse(subject) is some(number) and number < shelved.size { return false }
  shelved.parse(subject) is not none
}

// Both kinds of search have to answer all four questions about each entry as it's given here.
pub fn check_entries(shelved: Library, step_worth: Int, entries: [Entry]) {
  automaton = Express.of(shelved, step_worth) else panic("the language is small")
  var input = Sheet {}, expected = "", replies = Replies {}
  for entry in entries {
    Entry { position, number, name } = entry
    input.add("spell {number}\nparse {name}\nfind {number}\nfind {name}\nat {position}\n")
    expected += "{name}\n{number}\n{position}\n{position}\n{position}\t{number}\t{name}\n"
    check_rows(shelved, automaton, position, 2)
  }

  replies.add_all_plainly(shelved, input)
  expect replies.text.written().utf8() == expected
  check_answers(shelved, step_worth, input.written())
}
