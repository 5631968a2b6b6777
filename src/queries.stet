// Questions as they're typed, and answers as they're printed.

import printf
import ./library { Entry, Library }
import ./numbers

pub type Question = spell | parse | find | at

// Why a question has no answer.
pub data Unanswered { reason: Text }

// Returns one line, without its line break.
pub fn answer(shelved: Library, question: Question, subject: Str) -> Text fails Unanswered {
  match question {
    :spell => shelved.spell(read_number(subject)) else fail off_the_shelf(shelved)
    :find => "{shelved.position_of(read_number(subject)) else fail off_the_shelf(shelved)}"
    :parse => {
      number = shelved.parse(subject)
        else fail Unanswered { reason: "no number on the shelf is named {quoted(subject)}" }

      "{number}"
    }
    :at => row(shelved.entry_at(read_number(subject)) else fail no_such_position(shelved))
  }
}

fn row(entry: Entry) -> Text { "{entry.position}\t{entry.number}\t{entry.name}" }

fn read_number(text: Str) -> Int {
  numbers.parse(text)
    else fail Unanswered { reason: "{quoted(text)} isn't a number from 0 to 10^15" }
}

fn off_the_shelf(shelved: Library) -> Unanswered {
  Unanswered { reason: "the shelf holds the numbers from 0 to {shelved.size - 1}" }
}

fn no_such_position(shelved: Library) -> Unanswered {
  Unanswered { reason: "positions run from 1 to {shelved.size}" }
}

fn quoted(text: Str) -> Text { "\"{printf.replace_control_chars(text)}\"" }
