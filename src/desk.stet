// Answers lines of questions in batches.
//
// A batch is sorted by the kind of question, each kind is answered together, and the answers are
// then put back in order. A line that gets no answer that way goes to `queries.answer_line`, which
// says why.

part desk_answers, desk_proofs

import ./byte_automaton
import ./express { Express }
import ./library { Library }
import ./line_breaks { find_lines, without_ending }
import ./numbers { Amount }
import ./phrasebook { Item }
import ./piles { Line, Piles, Subject, sort_questions }
import ./queries { Question, is_answer }
import ./ranker { Memory, Ranker }
import ./replies { Replies }
import ./scribe { Scribe }
import ./searches { Searches, max_lanes }
import ./sheet { Extent, Phrase, Sheet, max_digits, put_long, put_number, short_size }
import ./tables { Tables }

// A batch ends sooner if one kind of question fills the lanes.
const max_lines = 700

// Space to work in, which is kept from one batch to the next. A desk is for just one language.
pub type Desk {
  line_starts: List<Size> = [],
  items: List<Item> = [],
  memory: Memory = Memory(),
  searches: Searches = Searches(),

  // The questions of one kind that can be answered: the number or name in each, and its line.
  names: List<Extent> = [],
  values: List<Amount> = [],
  lines: List<Line> = [],

  // Each line's answer is a part of the drafts, and is empty if it has none.
  drafts: Sheet = Sheet {},
  answers: List<Phrase> = [],
}

pub fn Desk.new() -> Desk {
  claim every tables: Tables { result.is_for(tables) }

  Desk {}
}

// A batch is smaller if its names could take more than this.
const max_draft_bytes = 1 << 20

// The input has to be whole lines, each with its line feed.
pub fn Desk.answer(
  edit self,
  shelved: Library,
  tables: Tables,
  input: Sheet,
  edit replies: Replies,
) {
  claim if (old self).is_for(tables) { @is_for(tables) }

  var line_starts = @line_starts.take()
  line_count = find_lines(input, edit line_starts)
  batch_size = (max_draft_bytes / tables.longest).clamp(1, max_lines)
  var piles = [[Subject {}; max_lanes]; 4]
  var first: Size = 0
  while first < line_count {
    starts = line_starts[first..min(first + batch_size, line_count) + 1]
    end = first + @draft_answers(tables, input.bytes, starts, edit piles)
    @collect(shelved, input.bytes, line_starts[first..end + 1], edit replies)
    first = end
  }

  @line_starts = line_starts
}

// Drafts answers for as many of the lines as make a batch, and returns how many that is.
fn Desk.draft_answers(
  edit self,
  tables: Tables,
  text: [u8],
  starts: [Size],
  edit piles: Piles,
) -> Size {
  spec batch = Batch {
    shelved: tables.source(),
    text,
    starts,
    is_trusted: (old self).is_for(tables),
  }

  claim @answers.size == result and batch.are_drafts(@answers, @drafts)
  claim if batch.is_trusted { @is_for(tables) }

  (sorted, counts) = sort_questions(text, starts, edit piles)
  @drafts.size = 0
  @answers.clear()
  @answers.grow_to(sorted, Phrase {})
  for question in Question.all {
    subjects = piles[Int(question)][..counts[Int(question)]]
    match question {
      :spell => @answer_spell(tables, text, subjects, proof_only(batch))
      :at => @answer_at(tables, text, subjects, proof_only(batch))
      :parse => @answer_parse(tables, text, subjects, proof_only(batch))
      :find => @answer_find(tables, text, subjects, proof_only(batch))
    }
  }

  sorted
}

simd fn Desk.collect(self, shelved: Library, text: [u8], starts: [Size], edit replies: Replies) {
  for line, answer in @answers[..starts.size - 1] {
    if answer.size == 0 {
      replies.add_plainly(shelved, without_ending(text[starts[line]..starts[line + 1]]))
    } else {
      edit out = replies.text
      out.make_room(answer.size)
      out.size = put_long(edit out.bytes, out.size, @drafts.bytes, answer.start, answer.size)
    }
  }
}
