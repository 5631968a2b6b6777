// Why each draft is the right answer to its own line.

part of desk

// It's new, or has only been used with these tables.
pub spec fn Desk.is_for(self, tables: Tables) -> Bool {
  @memory.is_for(tables.by_bytes, tables.book)
}

// Some lines of a text. Nothing is claimed of their answers unless the desk was for these tables.
spec data Batch { shelved: Library, text: List<u8>, starts: List<Size>, is_trusted: Bool }

// Each line has no draft, or its answer and a line feed.
spec fn Batch.are_drafts(self, answers: [Phrase], drafts: Sheet) -> Bool {
  drafts.size <= drafts.bytes.size
    and every line, answer in answers { answer.size == 0 or @is_draft(line, answer, drafts) }
}

spec fn Batch.is_draft(self, line: Int, answer: Phrase, drafts: Sheet) -> Bool {
  feed = answer.start + answer.size - 1
  answer.start <= feed < drafts.size <= drafts.bytes.size
    and drafts.bytes[feed] == '\n'
    and @is_reply(line, drafts.bytes[answer.start..feed])
}

spec fn Batch.is_reply(self, line: Int, reply: [u8]) -> Bool {
  opaque

  not @is_trusted or any subject: Subject {
    any question: Question {
      subject.line == line
        and subject.is_asked(@text, @starts, question)
        and @answers(subject, question, reply)
    }
  }
}

spec fn Batch.answers(self, subject: Subject, question: Question, reply: [u8]) -> Bool {
  if not subject.start <= subject.end <= @text.size { return true }
  if question == :parse {
    return is_answer(@shelved, question, 0, @text[subject.start..subject.end], reply)
  }

  any number: Int {
    reads_as(subject, @text, number) and is_answer(@shelved, question, number, [], reply)
  }
}

spec fn reads_as(subject: Subject, text: [u8], number: Int) -> Bool {
  subject.start <= subject.end <= text.size <= Size.max_items()
    and read_number(text[subject.start..subject.end]) == number
}

spec fn is_read(text: [u8], subjects: [Subject], line: Line, number: Int) -> Bool {
  any subject in subjects { subject.line == line and reads_as(subject, text, number) }
}

spec fn Batch.asks(self, text: [u8], subjects: [Subject], question: Question) -> Bool {
  text == @text and every subject in subjects { subject.is_asked(@text, @starts, question) }
}

spec fn Desk.is_ready(self, tables: Tables, batch: Batch) -> Bool {
  identical(batch.shelved, tables.source())
    and batch.are_drafts(@answers, @drafts)
    and if batch.is_trusted { @is_for(tables) }
}

spec fn numerals(shelved: Library, index: Int) -> [u8] {
  signed_decimal(index + 1) + "\t" + signed_decimal(shelved.number_for(index)) + "\t"
}

spec fn row_of(shelved: Library, index: Int) -> [u8] { queries.row_text(shelved, index + 1) }

// The first `count` rows follow each other from `first` on, each with its numerals and a gap.
spec fn are_begun(
  found: Searches,
  automaton: Express,
  count: Int,
  starts: [Size; max_lanes],
  cursors: [Size; max_lanes],
  first: Int,
  out: Sheet,
) -> Bool {
  count <= min(found.indexes.size, max_lanes) and every lane in 0..count {
    first <= starts[lane]
      and found.room_end(automaton, cursors, lane) <= out.size
      and scribe.has_text(
        out.bytes,
        starts[lane],
        cursors[lane],
        numerals(automaton.source, found.indexes[lane]),
      )
      and every earlier in 0..lane { found.room_end(automaton, cursors, earlier) <= starts[lane] }
  }
}

proof fn drafts_stay(batch: Batch, answers: [Phrase], before: Sheet, after: Sheet) {
  require batch.are_drafts(answers, before), before.size <= after.size <= after.bytes.size
  require every i in 0..before.size { after.bytes[i] == before.bytes[i] }
  claim batch.are_drafts(answers, after)
}

proof fn a_number_is_answered(
  batch: Batch,
  subjects: [Subject],
  question: Question,
  line: Line,
  number: Int,
  reply: [u8],
) {
  require batch.asks(batch.text, subjects, question), is_read(batch.text, subjects, line, number)
  require question != :parse, is_answer(batch.shelved, question, number, [], reply)
  claim batch.is_reply(line, reply)
}

proof fn a_name_is_answered(batch: Batch, subject: Subject, number: Amount) {
  require subject.is_asked(batch.text, batch.starts, :parse)
  require if subject.start <= subject.end <= batch.text.size {
    batch.shelved.is_named(number, batch.text[subject.start..subject.end])
  }

  claim batch.is_reply(subject.line, signed_decimal(number))
}
