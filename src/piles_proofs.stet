// Why each subject is in the pile for the question that its line asks.

part of piles

// Its line is the question's word, a space, the subject and a line ending.
pub spec fn Subject.is_asked(self, text: [u8], starts: [Size], question: Question) -> Bool {
  opaque

  start = starts.get(@line) else return false
  next = starts.get(@line + 1) else return false
  @start == start + question.name.size + 1
    and appears_at(text, question.name + " ", start)
    and @end == if text.get(next - 2) == '\r' { next - 2 } else { next - 1 }
}

pub spec fn are_sorted(text: [u8], starts: [Size], piles: Piles, counts: [Size; 4]) -> Bool {
  every question: Question {
    counts[Int(question)] <= max_lanes and every i in 0..counts[Int(question)] {
      piles[Int(question)][i].is_asked(text, starts, question)
    }
  }
}

proof fn an_opening_is_a_word(text: [u8], start: Size, opening: Opening) {
  require start + 8 <= text.size <= Size.max_items(),
    openings.has(opening),
    text.load_le64(start) & opening.mask == opening.bytes
  claim opening.size == opening.question.name.size + 1
    and appears_at(text, opening.question.name + " ", start)
}
