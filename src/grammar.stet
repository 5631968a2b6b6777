// A numeral grammar, and the spelling of a number by it.
//
// A rule is a set of clauses that each spell a range of numbers. A clause divides its number into a
// quotient and a remainder, and says words of its own around what other rules say for those two.
// Each template in the file makes one clause, so a line such as `1..2: one two` makes two.

part grammar_proofs

import ./alphabet { Alphabet }
import ./numbers { Amount }

pub data Grammar {
  alphabet: Alphabet,
  rules: List<Rule>,  // Spelling starts at the first.

  // The numbers of the file's lines that earlier ones in their rule hide completely.
  hidden_lines: List<Int> = [],
}

pub type Rule {
  pub readonly name: Text,
  pub readonly clauses: List<Clause>,
  pub readonly spans: List<Span>,
}
  claim are_apart(@spans)

// The numbers from `low` up to but not including `high`, and the clause that spells them.
pub data Span { low: Amount, high: Amount, clause: Size }

pub type Divisor = Int where 1 <= it <= numbers.quadrillion

// A clause that doesn't divide its number has the divisor 1, which makes the number its own
// quotient.
pub data Clause { divisor: Divisor, template: Template }

// What to say when the remainder is zero, and what to say when it isn't. Each list has at most one
// call for each Part, which is what lets the automaton choose the two parts independently.
pub data Template { round: List<Piece>, other: List<Piece> }

pub type Piece = word(Text) | call(rule: Size, part: Part)
pub type Part = quotient | remainder

pub fn Piece.says(self, part: Part) -> Bool { self is :call(_, said) and said == part }

// Makes a rule from clauses and their ranges. Where ranges overlap, the earliest clause wins.
pub fn Rule.new(name: Str, take clauses: List<Clause>, ranges: [Span]) -> Rule {
  require every clause, range in ranges { range.clause == clause }
  claim are_winners(result.spans, ranges) and cover_below(result.spans, ranges, numbers.quadrillion)

  // So a clause is left with no span exactly if earlier ones cover its whole range.
  claim every clause in 0..ranges.size {
    is_hidden(ranges, clause) == every span in result.spans { span.clause != clause }
  }

  starts = ranges.sorted_by(range => range.low)
  var edges = ranges.map(range => range.low) + ranges.map(range => range.high)
  edges.sort()
  edges.dedup()
  prove every range in ranges { edges.has(range.low) and edges.has(range.high) }

  // Sweep upward, keeping the ranges that have begun in a heap with the earliest clause on top.
  var spans = List<Span>(), begun = Heap<Span>(), next = 0
  for i in 1..edges.size {
    invariant are_apart(spans) and every span in spans { span.high <= edges[i - 1] }
    invariant are_winners(spans, ranges) and cover_below(spans, ranges, edges.get(i - 1) else 0)

    (low, high) = (edges[i - 1], edges[i])
    prove every range in ranges { not low < range.low < high and not low < range.high < high }
    while next < starts.size and starts[next].low <= low {
      begun.push(starts[next], is_earlier)
      next += 1
    }

    while begun.peek() is some(range) and range.high <= low {
      invariant are_begun(begun.items(), starts[..next], low)

      begun.pop(is_earlier)
    }

    prove every range in ranges {
      if range.has(low) { begun.items().has(range) }
    }

    winner = begun.peek() else continue
    proof heap_root_is_minimum(begun.items(), is_earlier)

    // No range starts or ends between two edges, so the same clause wins all the way to the next.
    prove every number in Int(low)..high { wins(ranges, winner.clause, number) }
    prove if spans.last() is some(last) and last.clause == winner.clause { last.high == low } by {
      if spans.last() is some(last) and last.clause == winner.clause {
        prove wins(ranges, last.clause, last.low)
        prove ranges[last.clause].has(last.high)
      }
    }

    if edit spans.last() is some(last) and last.clause == winner.clause {
      last.high = high
    } else {
      spans.push(Span { low, high, clause: winner.clause })
    }
  }

  prove every clause in 0..ranges.size {
    is_hidden(ranges, clause) == every span in spans { span.clause != clause }
  } by {
    prove every span in spans { wins(ranges, span.clause, span.low) }
  }

  Rule { name, clauses, spans }
}

fn is_earlier(a: Span, b: Span) -> Bool { a.clause < b.clause }

pub fn Rule.span_of(self, number: Int) -> Span? {
  claim if result is some(span) {
    span.low <= number < span.high
      and every each in Int(span.low)..span.high { @clause_for(each) == @clauses.get(span.clause) }
  }

  span = try @spans.get(@spans.partition_point(each => each.high <= number))
  if span.low <= number { span } else { none }
}

// The grammar must be known to name this number.
pub fn Grammar.spell(self, number: Amount) -> Text {
  claim if @has_name(number) { @names(0, number, result) }

  var name = ""
  @say(0, number, edit name)
  name
}

fn Grammar.say(self, rule_id: Size, number: Amount, edit name: Text) {
  claim every depth: Depth {
    if @name_within(depth.calls, rule_id, number) is some(text) {
      name.bytes == (old name).bytes + text
    }
  }

  rule = @rules[rule_id]
  span = rule.span_of(number) else panic("only numbers that have a name are spelled")
  clause = rule.clauses[span.clause]
  (quotient, remainder) = (number / clause.divisor, number % clause.divisor)
  pieces = clause.template.pieces(is_round: remainder == 0)
  for piece in pieces {
    match piece {
      :word(word) => name.add(word)
      :call(callee, :quotient) => @say(callee, quotient, edit name)
      :call(callee, :remainder) => @say(callee, remainder, edit name)
    }
  }

  prove every depth: Depth {
    if @name_within(depth.calls, rule_id, number) is some(text) {
      name.bytes == (old name).bytes + text
    }
  } by {
    inner = Depth { calls: depth.calls - 1 }
    prove if @text_within(inner.calls, pieces, quotient, remainder) is some(said) {
      name.bytes == (old name).bytes + said
    }
  }
}

pub fn Template.pieces(self, is_round: Bool) -> [Piece] {
  if is_round { @round } else { @other }
}
