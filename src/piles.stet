// Sorts a batch of lines into a pile for each kind of question.

part piles_proofs

import ./queries { Question }
import ./searches { max_lanes }

pub type Line = u16

// What follows a question's first word, and which of the batch's lines it's on.
pub data Subject { start: Size = 0, end: Size = 0, line: Line = 0 }

pub type Piles = [[Subject; max_lanes]; 4]

// A question's first word and its space, as the first bytes of a little-endian word.
data Opening { bytes: u64, mask: u64, size: u8, question: Question }

// The only opening that could start with each letter, by the letter's low five bits.
const openings: List<Opening> = List.filled_by(32, code => {
  question = Question.all.first_where(each => each.name[0] % 32 == code) else :spell
  text = "{question.name} "
  mask = (u64(1) << (8 * text.size)) - 1
  Opening { bytes: text.bytes.load_le64_padded(), mask, size: u8(text.size), question }
})

// Returns how many lines it took, and the size of each pile. A line that isn't a question is left
// out.
pub fn sort_questions(text: [u8], starts: [Size], edit piles: Piles) -> (Size, [Size; 4]) {
  claim are_sorted(text, starts, piles, result.1)

  var counts: [Size; 4] = [0; 4]
  for line in 0..starts.size - 1 {
    invariant are_sorted(text, starts, piles, counts)

    (start, feed) = (starts[line], starts[line + 1] - 1)
    first_bytes = text.load_le64(start)
    opening = openings[Int(first_bytes % 32)]
    if first_bytes & opening.mask != opening.bytes { continue }
    pile = Int(opening.question)
    end = feed - Int(text[feed - 1] == '\r')
    piles[pile][counts[pile]] = Subject { start: start + opening.size, end, line: Line(line) }
    proof an_opening_is_a_word(text, start, opening)
    counts[pile] += 1
    if counts[pile] == max_lanes { return (line + 1, counts) }
  }

  (starts.size - 1, counts)
}
