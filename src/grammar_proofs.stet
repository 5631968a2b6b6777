// What it means for a grammar to give a number a name. Every claim about names comes back to this.

part of grammar

// Rules can call each other without end, so a name is one that's reached at some depth.
pub spec data Depth { calls: Int }

pub spec fn Grammar.names(self, rule: Int, number: Int, text: [u8]) -> Bool {
  opaque

  any depth: Depth { @name_within(depth.calls, rule, number) == some(text) }
}

pub spec fn Grammar.has_name(self, number: Int) -> Bool {
  any depth: Depth { @name_within(depth.calls, 0, number) is not none }
}

// Whether some pieces of a template say this text.
pub spec fn Grammar.says(self, pieces: [Piece], quotient: Int, remainder: Int, text: [u8]) -> Bool {
  opaque

  any depth: Depth {
    @text_within(depth.calls, pieces, quotient, remainder) == some(text)
  }
}

pub spec fn Grammar.name_within(self, depth: Int, rule: Int, number: Int) -> List<u8>? {
  decreases (depth, 0)

  if depth <= 0 or not 0 <= rule < @rules.size { return none }
  clause = try @rules[rule].clause_for(number)
  (quotient, remainder) = (number / clause.divisor, number % clause.divisor)
  pieces = if remainder == 0 { clause.template.round } else { clause.template.other }
  @text_within(depth - 1, pieces, quotient, remainder)
}

spec fn Grammar.text_within(
  self,
  depth: Int,
  pieces: [Piece],
  quotient: Int,
  remainder: Int,
) -> List<u8>? {
  decreases (depth, pieces.size + 1)

  if depth < 0 { return none }
  last = pieces.last() else return some([])
  start = try @text_within(depth, pieces[..pieces.size - 1], quotient, remainder)
  match last {
    :word(word) => start + word.bytes
    :call(rule, :quotient) => start + try @name_within(depth, rule, quotient)
    :call(rule, :remainder) => start + try @name_within(depth, rule, remainder)
  }
}

pub spec fn Rule.clause_for(self, number: Int) -> Clause? {
  @clauses.get((try @spans.first_where(span => span.low <= number < span.high)).clause)
}

spec fn Span.has(self, number: Int) -> Bool { @low <= number < @high }

// The clause's range has the number, and no earlier one does.
spec fn wins(ranges: [Span], clause: Int, number: Int) -> Bool {
  0 <= clause < ranges.size
    and ranges[clause].has(number)
    and every earlier in 0..clause { not ranges[earlier].has(number) }
}

spec fn is_hidden(ranges: [Span], clause: Int) -> Bool {
  range = ranges.get(clause) else return false
  every number in Int(range.low)..range.high {
    any earlier in 0..clause { ranges[earlier].has(number) }
  }
}

// Each span has some numbers, and its clause wins them all.
spec fn are_winners(spans: [Span], ranges: [Span]) -> Bool {
  every span in spans {
    span.low < span.high
      and every number in Int(span.low)..span.high { wins(ranges, span.clause, number) }
  }
}

spec fn cover_below(spans: [Span], ranges: [Span], end: Int) -> Bool {
  every range in ranges {
    every number in Int(range.low)..min(Int(range.high), end) {
      any span in spans { span.has(number) }
    }
  }
}

// The heap has only ranges that have started, and all of those that go on past `low`.
spec fn are_begun(heap: [Span], started: [Span], low: Int) -> Bool {
  is_heap(heap, is_earlier)
    and (every range in heap { started.has(range) })
    and every range in started { range.low <= low and (range.high <= low or heap.has(range)) }
}

spec fn are_apart(spans: [Span]) -> Bool {
  (every span in spans { span.low <= span.high }) and every j in 0..spans.size {
    every i in 0..j { spans[i].high <= spans[j].low }
  }
}

proof fn deeper_names_agree(language: Grammar, depth: Int, deeper: Int, rule: Int, number: Int) {
  require depth <= deeper, language.name_within(depth, rule, number) is not none
  claim language.name_within(deeper, rule, number) == language.name_within(depth, rule, number)
  decreases (depth, 0)

  if language.rules[rule].clause_for(number) is some(clause) {
    (quotient, remainder) = (number / clause.divisor, number % clause.divisor)
    pieces = if remainder == 0 { clause.template.round } else { clause.template.other }
    deeper_texts_agree(language, depth - 1, deeper - 1, pieces, quotient, remainder)
  }
}

proof fn deeper_texts_agree(
  language: Grammar,
  depth: Int,
  deeper: Int,
  pieces: [Piece],
  quotient: Int,
  remainder: Int,
) {
  require depth <= deeper, language.text_within(depth, pieces, quotient, remainder) is not none
  claim language.text_within(deeper, pieces, quotient, remainder)
    == language.text_within(depth, pieces, quotient, remainder)
  decreases (depth, pieces.size + 1)

  if pieces.last() is some(last) {
    deeper_texts_agree(language, depth, deeper, pieces[..pieces.size - 1], quotient, remainder)
  }
}

pub proof fn a_number_has_one_name(language: Grammar, number: Int, a: [u8], b: [u8]) {
  require language.names(0, number, a), language.names(0, number, b)
  claim a == b and language.has_name(number)

  prove every x: Depth {
    every y: Depth {
      if language.name_within(x.calls, 0, number) == some(a)
          and language.name_within(y.calls, 0, number) == some(b) {
        a == b
      }
    }
  } by {
    deeper_names_agree(language, min(x.calls, y.calls), max(x.calls, y.calls), 0, number)
  }
}

pub proof fn no_pieces_say_nothing(language: Grammar, quotient: Int, remainder: Int) {
  claim language.says([], quotient, remainder, [])
}

pub proof fn says_a_word(
  language: Grammar,
  pieces: [Piece],
  q: Int,
  r: Int,
  start: [u8],
  word: Text,
) {
  require language.says(pieces, q, r, start)
  claim language.says(pieces + [:word(word)], q, r, start + word.bytes)
}

pub proof fn says_a_call(
  language: Grammar,
  pieces: [Piece],
  q: Int,
  r: Int,
  start: [u8],
  rule: Size,
  part: Part,
  more: [u8],
) {
  spec value = if part == :quotient { q } else { r }
  spec longer = pieces + [:call(rule, part)]

  require language.says(pieces, q, r, start), language.names(rule, value, more)

  claim language.says(longer, q, r, start + more)

  prove every x: Depth {
    every y: Depth {
      if language.text_within(x.calls, pieces, q, r) == some(start)
          and language.name_within(y.calls, rule, value) == some(more) {
        language.says(longer, q, r, start + more)
      }
    }
  } by {
    both = Depth { calls: max(x.calls, y.calls) }
    deeper_texts_agree(language, x.calls, both.calls, pieces, q, r)
    deeper_names_agree(language, y.calls, both.calls, rule, value)
  }
}

pub spec fn leaves_out(pieces: [Piece], part: Part) -> Bool {
  every piece in pieces { not (piece is :call(_, said) and said == part) }
}

// A part that isn't said can have any value.
pub proof fn silent_parts_are_free(
  language: Grammar,
  pieces: [Piece],
  q: Int,
  r: Int,
  other_q: Int,
  other_r: Int,
  text: [u8],
) {
  require language.says(pieces, q, r, text)
  require q == other_q or leaves_out(pieces, :quotient),
    r == other_r or leaves_out(pieces, :remainder)
  claim language.says(pieces, other_q, other_r, text)

  prove every depth: Depth {
    language.text_within(depth.calls, pieces, q, r)
      == language.text_within(depth.calls, pieces, other_q, other_r)
  } by {
    same_text(language, depth.calls, pieces, q, r, other_q, other_r)
  }
}

proof fn same_text(
  language: Grammar,
  depth: Int,
  pieces: [Piece],
  q: Int,
  r: Int,
  other_q: Int,
  other_r: Int,
) {
  require q == other_q or leaves_out(pieces, :quotient),
    r == other_r or leaves_out(pieces, :remainder)
  claim language.text_within(depth, pieces, q, r)
    == language.text_within(depth, pieces, other_q, other_r)
  decreases pieces.size

  if pieces.size > 0 {
    same_text(language, depth, pieces[..pieces.size - 1], q, r, other_q, other_r)
  }
}

pub spec fn Grammar.clause_says(self, clause: Clause, number: Int, text: [u8]) -> Bool {
  pieces = if number % clause.divisor == 0 { clause.template.round } else { clause.template.other }
  @says(pieces, number / clause.divisor, number % clause.divisor, text)
}

pub proof fn clauses_give_names(
  language: Grammar,
  rule: Int,
  clause: Clause,
  number: Int,
  text: [u8],
) {
  require 0 <= rule < language.rules.size, language.rules[rule].clause_for(number) == clause
  require language.clause_says(clause, number, text)
  claim language.names(rule, number, text)

  pieces = if number % clause.divisor == 0 { clause.template.round } else { clause.template.other }
  prove every depth: Depth {
    if language.text_within(depth.calls, pieces, number / clause.divisor, number % clause.divisor)
        == some(text) {
      language.names(rule, number, text)
    }
  } by {
    outer = Depth { calls: depth.calls + 1 }
    prove language.name_within(outer.calls, rule, number) == some(text)
  }
}

pub proof fn one_piece_says_its_text(language: Grammar, piece: Piece, q: Int, r: Int, text: [u8]) {
  require match piece {
    :word(word) => text == word.bytes
    :call(rule, part) => language.names(rule, if part == :quotient { q } else { r }, text)
  }

  claim language.says([piece], q, r, text)

  match piece {
    :word(word) => says_a_word(language, [], q, r, [], word)
    :call(rule, part) => says_a_call(language, [], q, r, [], rule, part, text)
  }
}

pub proof fn pieces_join(
  language: Grammar,
  first: [Piece],
  second: [Piece],
  q: Int,
  r: Int,
  start: [u8],
  more: [u8],
) {
  require language.says(first, q, r, start), language.says(second, q, r, more)
  claim language.says(first + second, q, r, start + more)

  prove every x: Depth {
    every y: Depth {
      if language.text_within(x.calls, first, q, r) == some(start)
          and language.text_within(y.calls, second, q, r) == some(more) {
        language.says(first + second, q, r, start + more)
      }
    }
  } by {
    both = Depth { calls: max(x.calls, y.calls) }
    deeper_texts_agree(language, x.calls, both.calls, first, q, r)
    deeper_texts_agree(language, y.calls, both.calls, second, q, r)
    texts_join(language, both.calls, first, second, q, r)
  }
}

proof fn texts_join(
  language: Grammar,
  depth: Int,
  first: [Piece],
  second: [Piece],
  q: Int,
  r: Int,
) {
  claim if language.text_within(depth, first, q, r) is some(start)
      and language.text_within(depth, second, q, r) is some(more) {
    language.text_within(depth, first + second, q, r) == some(start + more)
  }

  decreases second.size

  if second.size > 0 {
    texts_join(language, depth, first, second[..second.size - 1], q, r)
  }
}
