// Reads a range of numbers, which a grammar's line and --length write in the same way.

import ./mistake { Mistake }
import ./numbers { Amount }

// From `low` up to but not including `high`.
pub data Range { low: Amount, high: Amount }

// Reads 7, 7..9, 7..<10 or 7.. (which has no end).
pub fn parse(text: Str) -> Range {
  (start, end) = text.cut_text("..")
  low = parse_number(start)
  high = match end {
    none => low + 1
    some("") => numbers.quadrillion
    some(last) if last.starts_with("<") => parse_number(last[1..])
    some(last) => parse_number(last) + 1
  }

  if high <= low { fail Mistake { message: "the range {text} is empty" } }
  if high > numbers.quadrillion { fail Mistake { message: "a range has to stay below 10^15" } }
  Range { low, high }
}

pub fn parse_number(text: Str) -> Amount {
  numbers.parse(text) else fail Mistake { message: "\"{text}\" isn't a number from 0 to 10^15" }
}
